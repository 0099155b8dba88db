import big { Integer }
import ./amounts { Final }
import ./analysis { Analysis }
import ./fraction { Fraction }
import ./lines { Bar }
import ./omission { NoSuchReading }
import ./readings { Table }
import ./transform { Transformation }

pub fn exact(text: Str) -> Fraction { Fraction.parse(text) else panic("{text} isn't a number") }

pub fn bar(x: Int, bottom: Int?, top: Int?) -> Bar {
  Bar {
    x: Integer.from_int(x),
    bottom: bottom.map(y => Integer.from_int(y)),
    top: top.map(y => Integer.from_int(y)),
  }
}

pub const zero_order = "0,1.00,0.01\n10,0.80,0.01\n20,0.60,0.01\n30,0.40,0.01"
pub const first_order = "t (s),c (M),u\n0,0.80,0.01\n10,0.40,0.01\n20,0.20,0.01\n30,0.10,0.01"
pub const second_order = "t (s),c (M),u\n0,1.00,0.01\n10,0.50,0.01\n30,0.25,0.01\n40,0.20,0.01"
pub const short_run = "0,1.00,0.03\n10,0.90,0.03\n20,0.81,0.03\n30,0.729,0.03"

// A first-order decay whose third reading should be 0.4.
pub const one_outlier =
  "t (s),c (M),u\n0,1.6,0.01\n10,0.8,0.01\n20,0.6,0.01\n30,0.2,0.01\n40,0.1,0.01"

// Reads a table as the command does when nothing is to be set aside.
pub fn table_of(input: [u8]) -> Table {
  omission.read_table(input, []) catch NoSuchReading(_) { panic("no number was given") }
}

// Returns each reading's x, value and uncertainty.
pub fn numbers(text: Str) -> List<(F64?, F64?, F64?)> {
  table_of(text).readings.map(r => (r.x.to_float(), r.value.to_float(), r.uncertainty.to_float()))
}

pub fn numbers_unless_refused(text: Str) -> List<(F64?, F64?, F64?)>? {
  numbers(text) catch _ { return none }
}

// Returns the message that a table is refused with, or "none".
pub fn complaint(input: [u8]) -> Text {
  _ = table_of(input) catch e { return e.message() }
  "none"
}

pub fn analyzed(text: Str, requested: Transformation? = none) -> Analysis {
  analysis.analyze(table_of(text), requested)
}

pub fn omitting(text: Str, numbers: [Int], requested: Transformation? = none) -> Analysis {
  analysis.analyze(omission.read_table(text, numbers), requested)
}

pub fn reaction(text: Str, final: Str? = none) -> Analysis {
  end = final.map(typed => Final.read(typed) else panic("{typed} isn't a final value"))
  analysis.analyze(amounts.of(table_of(text), end), none)
}

// Reads a number such as −1.20 × 10⁻⁵, or the first of a pair with ±. It also returns what its last
// digit stands for.
pub fn printed(words: Str) -> (Fraction, Fraction) {
  var text = words.replace("−", "-").replace("⁻", "-").replace("(", "").replace(")", "")
  for digit, raised in "⁰¹²³⁴⁵⁶⁷⁸⁹".char_list() { text = text.replace("{raised}", "{digit}") }

  digits = text.cut(' ').0
  exponent = (text.cut_text(" × 10").1 else "0").to_int() else panic("no exponent in {text}")
  (exact("{digits}e{exponent}"), exact("1e{exponent - (digits.cut('.').1 else "").size}"))
}

// Returns true if e^(y / scale) is surely below the value, so that y / scale is below its
// logarithm.
pub fn is_below_ln(y: Integer, scale: Integer, value: Fraction) -> Bool {
  exp_range(y, scale).1.is_less(value)
}

pub fn is_above_ln(y: Integer, scale: Integer, value: Fraction) -> Bool {
  value.is_less(exp_range(y, scale).0)
}

// Brackets e^t for t = y / scale. It shares nothing with the program's series: for a huge power of
// two n, it squares its way to (1 + t/n)^n <= e^t <= (1 - t/n)^-n, and rounds outward at each step.
fn exp_range(y: Integer, scale: Integer) -> (Fraction, Fraction) {
  squarings = scale.magnitude.bit_length() + 64
  one = Integer.from_int(1).shl(2 * squarings)
  (t, n) = (y.abs(), scale.shl(squarings))
  var low = Fraction { numerator: n.add(t).mul(one), denominator: n }.round(:floor)
  var high = Fraction { numerator: n.mul(one), denominator: n.sub(t) }.round(:ceiling)
  for _ in 0..squarings {
    low = low.mul(low).shr(2 * squarings)
    high = high.mul(high).shr(2 * squarings).add_int(1)
  }

  if y.sign() < 0 {
    (Fraction { numerator: one, denominator: high }, Fraction { numerator: one, denominator: low })
  } else {
    (Fraction { numerator: low, denominator: one }, Fraction { numerator: high, denominator: one })
  }
}
