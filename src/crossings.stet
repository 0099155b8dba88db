// Where the lines through every bar can cross the axes, on the grid.
part proofs/crossings

import ./fraction { Fraction, Ratio }
import ./lines { Bar, End, Line, Point, clearance, touches_all }

pub spec fn intercept_of(line: Line) -> Ratio {
  Ratio { numerator: line.offset.value(), denominator: line.run.value() }
}

// Where a falling line reaches zero.
pub spec fn root_of(line: Line) -> Ratio {
  Ratio { numerator: line.offset.value(), denominator: -line.rise.value() }
}

// Returns the least and the greatest height at x = 0, given the lines with the extreme slopes.
//
// Each of those grazes two bars, which hold every other line to one side of it from the left bar
// back. No bar is left of zero, so the line with the least slope starts highest.
pub fn intercepts(bars: [Bar], least: Line, greatest: Line) -> (Fraction, Fraction) {
  claim result.0.ratio() == intercept_of(greatest) and result.1.ratio() == intercept_of(least)
  claim every line: Line {
    if touches_all(line, bars) {
      result.0.ratio().is_at_most(intercept_of(line))
        and intercept_of(line).is_at_most(result.1.ratio())
    }
  }

  (high, later_low) = grazed_pair(least, bars, :top, :bottom)
  (low, later_high) = grazed_pair(greatest, bars, :bottom, :top)
  if high.x.sign() < 0 or low.x.sign() < 0 { panic("no bar is left of zero") }

  proof bounds_intercepts(least, bars, high, :top, later_low, :bottom)
  proof bounds_intercepts(greatest, bars, low, :bottom, later_high, :top)
  (greatest.intercept(), least.intercept())
}

// Returns the first and the last x at which a line reaches zero, given the two limiting lines.
//
// The shallowest line grazes a top, and from there on no line is above it. So it's the last.
pub fn roots(bars: [Bar], steepest: Line, shallowest: Line) -> (Fraction, Fraction) {
  require steepest.slope().sign() < 0, shallowest.slope().sign() < 0
  claim every line: Line {
    if touches_all(line, bars) and line.rise.value() < 0 {
      result.0.ratio().is_at_most(root_of(line)) and root_of(line).is_at_most(result.1.ratio())
    }
  }

  (low, high) = grazed_pair(shallowest, bars, :bottom, :top)
  if high.y.sign() < 0 { panic("no bar is wholly below zero") }

  proof bounds_roots(shallowest, bars, low, :bottom, high, :top)
  (first_to_zero(bars, steepest).root(), shallowest.root())
}

// The steepest line is the lowest only from the bottom that it grazes on. If it has passed zero by
// then, a flatter line gets there sooner, by grazing one bottom above zero and one that isn't.
fn first_to_zero(bars: [Bar], steepest: Line) -> Line {
  require steepest.slope().sign() < 0
  claim result.rise.value() < 0 and every line: Line {
    if touches_all(line, bars) and line.rise.value() < 0 {
      root_of(result).is_at_most(root_of(line))
    }
  }

  (high, low) = grazed_pair(steepest, bars, :top, :bottom)
  if low.y.sign() >= 0 {
    proof bounds_roots(steepest, bars, high, :top, low, :bottom)
    return steepest
  }

  var left = rightmost(ends(bars, :bottom).filter(point => point.y.sign() > 0)), right = low
  loop {
    invariant is_end(left, bars, :bottom) and is_end(right, bars, :bottom)

    line = Line.joining(left, right)
    proof chord_bounds_roots(line, bars, left, right)
    missed = line.worst_miss(bars, :bottom) else return line
    point = bars[missed].point(:bottom) else panic("an open end can't be missed")
    if point.y.sign() > 0 { left = point } else { right = point }
  }
}

// Returns the `left_end` of one bar and the `right_end` of a later one, which a limiting line
// grazes.
fn grazed_pair(line: Line, bars: [Bar], left_end: End, right_end: End) -> (Point, Point) {
  claim is_held(line, bars, result.0, left_end, result.1, right_end)

  right = rightmost(grazed(line, bars, right_end))
  left = grazed(line, bars, left_end).first_where(point => lines.is_less(point.x, right.x))
    else panic("a limiting line grazes such a pair")
  (left, right)
}

fn grazed(line: Line, bars: [Bar], end: End) -> List<Point> {
  claim every point in result {
    is_end(point, bars, end) and clearance(line, point.x, point.y) == 0
  }

  ends(bars, end).filter(point => line.overshoot(point, end).is_zero())
}

fn ends(bars: [Bar], end: End) -> List<Point> {
  claim every point in result { is_end(point, bars, end) }

  bars.filter_map(bar => bar.point(end))
}

fn rightmost(points: [Point]) -> Point {
  claim points.has(result)

  var last = points[0]
  for point in points {
    if lines.is_less(last.x, point.x) { last = point }
  }

  last
}
