// Facts about powers of ten, and about comparing fractions.
part of fraction

proof fn powers_agree(n: Int) { claim big.power(10, n) == 10.power(n) }

proof fn digits_bound(n: Int) {
  require n > 0
  claim decimal(n).size > 0 and 10.power(decimal(n).size - 1) <= n < 10.power(decimal(n).size)

  if n >= 10 { digits_bound(n / 10) }
}

// The quotient a / b is below 10^exponent, if a has `exponent - 1` more digits than b.
proof fn quotient_is_below(a: Int, b: Int, exponent: Int) {
  require a > 0, b > 0, exponent == decimal(a).size - decimal(b).size + 1
  claim a * 10.power(max(-exponent, 0)) < b * 10.power(max(exponent, 0))

  digits_bound(a)  // This bounds a from above,
  digits_bound(b)  // and this bounds b from below.
  if exponent >= 0 {
    power_of_sum(10, decimal(b).size - 1, exponent)
  } else {
    power_of_sum(10, decimal(a).size, -exponent)
  }
}

// Two fractions that equal a third are equal.
pub proof fn equality_carries_over(a: Ratio, b: Ratio, third: Ratio) {
  require third.denominator > 0
  claim if a.minus(third).numerator == 0 and b.minus(third).numerator == 0 {
    a.minus(b).numerator == 0
  }

  prove a.minus(b).numerator * third.denominator
    == a.minus(third).numerator * b.denominator - b.minus(third).numerator * a.denominator
}

pub proof fn order_carries_over(a: Ratio, b: Ratio, c: Ratio) {
  require a.denominator > 0, b.denominator > 0, c.denominator > 0
  claim if a.is_at_most(b) and b.is_at_most(c) { a.is_at_most(c) }
}

// If a <= b and c <= d, then a - d <= b - c.
pub proof fn differences_keep_order(a: Ratio, b: Ratio, c: Ratio, d: Ratio) {
  require a.denominator > 0, b.denominator > 0, c.denominator > 0, d.denominator > 0
  require a.is_at_most(b), c.is_at_most(d)
  claim a.minus(d).is_at_most(b.minus(c))
}

// The ends of (a ± u) - (b ± v) are those of (a - b) ± (u + v).
pub proof fn errors_add_up(a: Ratio, u: Ratio, b: Ratio, v: Ratio) {
  claim a.minus(b).minus(u.plus(v)) == a.minus(u).minus(b.plus(v))
  claim a.minus(b).plus(u.plus(v)) == a.plus(u).minus(b.minus(v))
}

// If a <= b and 0 < c <= d, then a * c <= b * d, so long as b isn't negative or c is d.
pub proof fn products_keep_order(a: Ratio, b: Ratio, c: Ratio, d: Ratio) {
  require a.denominator > 0, b.denominator > 0, c.denominator > 0, d.denominator > 0
  require a.is_at_most(b), c.is_at_most(d), c.numerator > 0, b.numerator >= 0 or c == d
  claim a.mul(c).is_at_most(b.mul(d))
}
