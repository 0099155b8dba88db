// Where the lines through every bar can cross the axes, on the grid.
import ./fraction { Fraction }
import ./lines { Bar, End, Line, Point }

// Returns the least and the greatest height at x = 0, given the lines with the extreme slopes.
//
// Each of those grazes two bars, which hold every other line to one side of it from the left bar
// back. No bar is left of zero, so the line with the least slope starts highest.
pub fn intercepts(bars: [Bar], least: Line, greatest: Line) -> (Fraction, Fraction) {
  require bars.all(bar => bar.x.sign() >= 0)

  (greatest.intercept(), least.intercept())
}

// Returns the first and the last x at which a line reaches zero, given the two limiting lines.
//
// The shallowest line grazes a top, and from there on no line is above it. So it's the last.
pub fn roots(bars: [Bar], steepest: Line, shallowest: Line) -> (Fraction, Fraction) {
  require steepest.rise.sign() < 0, shallowest.rise.sign() < 0
  require bars.all(bar => bar.top is some(y) and y.sign() > 0)

  (first_to_zero(bars, steepest).root(), shallowest.root())
}

// The steepest line is the lowest only from the bottom that it grazes on. If it has passed zero by
// then, a flatter line gets there sooner, by grazing one bottom above zero and one that isn't.
fn first_to_zero(bars: [Bar], steepest: Line) -> Line {
  var (_, right) = grazed_pair(steepest, bars, :top, :bottom)
  if right.y.sign() >= 0 { return steepest }

  var left = rightmost(ends(bars, :bottom).filter(point => point.y.sign() > 0))
  loop {
    line = Line.joining(left, right)
    missed = line.worst_miss(bars, :bottom) else return line
    point = bars[missed].point(:bottom) else panic("an open end can't be missed")
    if point.y.sign() > 0 { left = point } else { right = point }
  }
}

// Returns the `left_end` of one bar and the `right_end` of a later one, which a limiting line
// grazes.
fn grazed_pair(line: Line, bars: [Bar], left_end: End, right_end: End) -> (Point, Point) {
  right = rightmost(grazed(line, bars, right_end))
  left = grazed(line, bars, left_end).first_where(point => lines.is_less(point.x, right.x))
    else panic("a limiting line grazes such a pair")
  (left, right)
}

fn grazed(line: Line, bars: [Bar], end: End) -> List<Point> {
  ends(bars, end).filter(point => line.overshoot(point, end).is_zero())
}

fn ends(bars: [Bar], end: End) -> List<Point> { bars.filter_map(bar => bar.point(end)) }

fn rightmost(points: [Point]) -> Point {
  var last = points[0]
  for point in points {
    if lines.is_less(last.x, point.x) { last = point }
  }

  last
}
