import ./helpers { bar }

type Time = Int where 0 <= it <= 12
type Arm = Int where 0 <= it <= 25

// Every extreme is at a line that grazes two ends, so this tries all such lines.
fn corner_lines(bars: [Bar]) -> List<Line> {
  points = ends(bars, :bottom) + ends(bars, :top)
  points
    .flat_map(a => points.filter(b => lines.is_less(a.x, b.x)).map(b => Line.joining(a, b)))
    .filter(line => line.worst_miss(bars, :bottom) is none and line.worst_miss(bars, :top) is none)
}

fn expect_range(range: (Fraction, Fraction), values: [Fraction]) {
  expect values.all(value => not value.is_less(range.0) and not range.1.is_less(value))
  expect values.any(value => not range.0.is_less(value))
  expect values.any(value => not value.is_less(range.1))
}

test "the ranges of the intercepts and of the roots are just those of the lines that fit" (
  start: Time,
  rows: [(Time, Arm, Arm); 7],
) {
  // The line 50 - 5x touches every bar, and the last bars reach below zero.
  bars = [bar(start, 45, 70), bar(start + 12, -30, 1)]
    + rows.map(((x, down, up)) => { bar(start + x, 50 - 5 * x - down, max(50 - 5 * x + up, 1)) })

  :lines(least, greatest) = lines.limits(bars) else panic("a line fits")
  corners = corner_lines(bars)
  expect_range(intercepts(bars, least, greatest), corners.map(line => line.intercept()))
  expect_range(roots(bars, least, greatest), corners.map(line => line.root()))
}

test "the first line to reach zero needn't be the steepest" {
  bars = [bar(0, 80, 120), bar(10, 47, 57), bar(16, 15, 25), bar(20, -4, 4)]
  :lines(least, greatest) = lines.limits(bars) else panic("a line fits")
  expect first_to_zero(bars, least).slope().to_float() == -5.1
  expect roots(bars, least, greatest).0.is_less(least.root())
}
