import ./fraction { Fraction }

pub fn exact(text: Str) -> Fraction { Fraction.parse(text) else panic("{text} isn't a number") }
