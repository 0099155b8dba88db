import ./analysis { Analysis }
import ./fraction { Fraction }
import ./readings
import ./transform { Transformation }

pub fn exact(text: Str) -> Fraction { Fraction.parse(text) else panic("{text} isn't a number") }

pub const zero_order = "0,1.00,0.01\n10,0.80,0.01\n20,0.60,0.01\n30,0.40,0.01"
pub const first_order = "t (s),c (M),u\n0,0.80,0.01\n10,0.40,0.01\n20,0.20,0.01\n30,0.10,0.01"
pub const second_order = "t (s),c (M),u\n0,1.00,0.01\n10,0.50,0.01\n30,0.25,0.01\n40,0.20,0.01"
pub const short_run = "0,1.00,0.03\n10,0.90,0.03\n20,0.81,0.03\n30,0.729,0.03"

// A first-order decay whose third reading should be 0.4.
pub const one_outlier =
  "t (s),c (M),u\n0,1.6,0.01\n10,0.8,0.01\n20,0.6,0.01\n30,0.2,0.01\n40,0.1,0.01"

pub fn analyzed(text: Str, requested: Transformation? = none) -> Analysis {
  analysis.analyze(readings.parse(text), requested)
}
