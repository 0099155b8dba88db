// Why a line that grazes two ends bounds where every other line crosses an axis.
part of crossings

spec fn is_end(point: Point, bars: [Bar], end: End) -> Bool {
  any bar in bars {
    bar.x == point.x and (if end is :top { bar.top } else { bar.bottom }) == point.y
  }
}

// The line passes through these ends of two bars.
spec fn is_held(
  line: Line,
  bars: [Bar],
  left: Point,
  left_end: End,
  right: Point,
  right_end: End,
) -> Bool {
  left.x.value() < right.x.value()
    and is_end(left, bars, left_end)
    and is_end(right, bars, right_end)
    and clearance(line, left.x, left.y) == 0
    and clearance(line, right.x, right.y) == 0
}

// A line's clearances at two points give its intercept, and its height at another line's root.
proof fn compare_at_axes(held: Line, line: Line, left: Point, right: Point) {
  require left.x.value() < right.x.value()
  require clearance(held, left.x, left.y) == 0, clearance(held, right.x, right.y) == 0

  spec at_left = clearance(line, left.x, left.y)
  spec at_right = clearance(line, right.x, right.y)
  claim intercept_of(line).minus(intercept_of(held)).numerator.sign()
    == (at_left * right.x.value() - at_right * left.x.value()).sign()
  claim root_of(line).minus(root_of(held)).numerator.sign()
    == (at_right * left.y.value() - at_left * right.y.value()).sign()

  width = right.x.value() - left.x.value()
  same_sign(
    intercept_of(line).minus(intercept_of(held)).numerator,
    width,
    at_left * right.x.value() - at_right * left.x.value(),
    held.run.value(),
  )
  same_sign(
    root_of(line).minus(root_of(held)).numerator,
    width,
    at_right * left.y.value() - at_left * right.y.value(),
    held.run.value(),
  )
}

proof fn same_sign(a: Int, p: Int, b: Int, q: Int) {
  require p > 0, q > 0, a * p == b * q
  claim a.sign() == b.sign()
}

proof fn bounds_intercepts(
  held: Line,
  bars: [Bar],
  left: Point,
  left_end: End,
  right: Point,
  right_end: End,
) {
  require is_held(held, bars, left, left_end, right, right_end), left_end != right_end
  require left.x.value() >= 0
  claim every line: Line {
    if touches_all(line, bars) {
      if left_end is :top {
        intercept_of(line).is_at_most(intercept_of(held))
      } else {
        intercept_of(held).is_at_most(intercept_of(line))
      }
    }
  } by {
    compare_at_axes(held, line, left, right)
  }
}

proof fn bounds_roots(
  held: Line,
  bars: [Bar],
  left: Point,
  left_end: End,
  right: Point,
  right_end: End,
) {
  require is_held(held, bars, left, left_end, right, right_end), left_end != right_end
  require left.y.value() >= 0, right.y.value() >= 0
  claim every line: Line {
    if touches_all(line, bars) {
      if right_end is :top {
        root_of(line).is_at_most(root_of(held))
      } else {
        root_of(held).is_at_most(root_of(line))
      }
    }
  } by {
    compare_at_axes(held, line, left, right)
  }
}

proof fn chord_bounds_roots(chord: Line, bars: [Bar], left: Point, right: Point) {
  require is_held(chord, bars, left, :bottom, right, :bottom), right.y.value() <= 0 < left.y.value()
  claim every line: Line {
    if touches_all(line, bars) { root_of(chord).is_at_most(root_of(line)) }
  } by {
    compare_at_axes(chord, line, left, right)
  }
}
