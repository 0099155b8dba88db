// Straight lines through error bars.
//
// Coordinates are whole numbers of any size. A limiting line always grazes the ends of some bars,
// so whether it touches them can't be left to floating-point rounding.
part proofs/lines

import big { Integer }
import ./fraction { Fraction }

// A vertical error bar. If an end is none, the bar goes on forever in that direction.
pub data Bar { x: Integer, bottom: Integer?, top: Integer? }

pub type End = bottom | top

pub data Point { x: Integer, y: Integer }

// The line y = (rise * x + offset) / run.
pub data Line { rise: Integer, offset: Integer, run: Integer } where run.sign() > 0

pub type Limits =
  | lines(least: Line, greatest: Line)  // The lines through every bar with the extreme slopes.
  | conflict(List<Size>)                // The indexes of two or three bars that no line touches.
  | unlimited                           // Lines fit, but they can be as steep as you like.

// Positive where the line passes above the point, and negative where it passes below.
pub spec fn clearance(line: Line, x: Integer, y: Integer) -> Int {
  line.rise.value() * x.value() + line.offset.value() - line.run.value() * y.value()
}

pub spec fn clears(line: Line, bar: Bar, end: End) -> Bool {
  match end {
    :bottom => if bar.bottom is some(y) { clearance(line, bar.x, y) >= 0 } else { true }
    :top => if bar.top is some(y) { clearance(line, bar.x, y) <= 0 } else { true }
  }
}

pub spec fn touches(line: Line, bar: Bar) -> Bool {
  clears(line, bar, :bottom) and clears(line, bar, :top)
}

pub spec fn touches_all(line: Line, bars: [Bar]) -> Bool {
  every bar in bars { touches(line, bar) }
}

pub spec fn slope_at_most(line: Line, limit: Line) -> Bool {
  line.rise.value() * limit.run.value() <= limit.rise.value() * line.run.value()
}

// No line at all touches each of the bars that `named` lists.
pub spec fn is_conflict(bars: [Bar], named: [Size]) -> Bool {
  (every index in named { index < bars.size }) and every line: Line {
    any index in named { not touches(line, bars[index]) }
  }
}

// A line that only a proof draws, so its numbers needn't fit in memory as a Line's do.
pub spec data Imagined { rise: Int, offset: Int, run: Int }

pub spec fn passes_through(line: Imagined, bar: Bar) -> Bool {
  height = line.rise * bar.x.value() + line.offset
  (if bar.bottom is some(y) { line.run * y.value() <= height })
    and (if bar.top is some(y) { height <= line.run * y.value() })
}

// Some line touches every bar.
pub spec fn can_fit(bars: [Bar]) -> Bool {
  any line: Imagined {
    line.run > 0 and every bar in bars { passes_through(line, bar) }
  }
}

// Some line touches every bar but those that are left out.
pub spec fn can_fit_without(bars: [Bar], left_out: [Size]) -> Bool {
  any line: Imagined {
    line.run > 0 and every index, bar in bars { left_out.has(index) or passes_through(line, bar) }
  }
}

// Every line misses some bar besides those that are left out.
pub spec fn conflict_without(bars: [Bar], left_out: [Size]) -> Bool {
  every line: Line {
    any index, bar in bars { not left_out.has(index) and not touches(line, bar) }
  }
}

pub spec fn has_end(bar: Bar, end: End) -> Bool {
  match end {
    :bottom => bar.bottom is not none
    :top => bar.top is not none
  }
}

// Some bar with `left_end` comes before one with `right_end`, which bounds the slope on one side.
pub spec fn has_pair(bars: [Bar], left_end: End, right_end: End) -> Bool {
  any left in bars {
    any right in bars {
      has_end(left, left_end) and has_end(right, right_end) and left.x.value() < right.x.value()
    }
  }
}

pub fn Bar.point(self, end: End) -> Point? {
  y = try match end {
    :bottom => @bottom
    :top => @top
  }

  Point { x: @x, y }
}

pub fn is_less(a: Integer, b: Integer) -> Bool {
  claim result == (a.value() < b.value())

  a.compare(b) < 0
}

// Returns the line through `point` whose slope is rise / run.
pub fn Line.through(point: Point, rise: Integer, run: Integer) -> Line {
  require run.sign() > 0

  Line { rise, run, offset: point.y.mul(run).sub(rise.mul(point.x)) }
}

// Returns the line through two points.
pub fn Line.joining(left: Point, right: Point) -> Line {
  require is_less(left.x, right.x)

  Line.through(left, right.y.sub(left.y), right.x.sub(left.x))
}

pub fn Line.slope(self) -> Fraction { Fraction { numerator: @rise, denominator: @run } }

// Returns the height at x = 0.
pub fn Line.intercept(self) -> Fraction { Fraction { numerator: @offset, denominator: @run } }

// Returns the x at which the height is zero.
pub fn Line.root(self) -> Fraction { Fraction.whole(@offset.neg()).div(Fraction.whole(@rise)) }

// Returns how far the line passes outside this end of a bar, times `run`. It's positive for a miss.
pub fn Line.overshoot(self, point: Point, end: End) -> Integer {
  claim result.value() == clearance(self, point.x, point.y) * if end is :top { 1 } else { -1 }

  above = @rise.mul(point.x).add(@offset).sub(@run.mul(point.y))
  match end {
    :top => above
    :bottom => above.neg()
  }
}

// Returns the index of the bar whose `end` the line misses by the most, if it misses any.
pub fn Line.worst_miss(self, bars: [Bar], end: End) -> Size? {
  claim if result is none {
    every bar in bars { clears(self, bar, end) }
  }

  var worst: Size? = none, distance = Integer.from_int(0)
  for index, bar in bars {
    invariant if worst is none {
      distance.value() == 0 and every done in bars[..index] { clears(self, done, end) }
    }

    point = bar.point(end) else continue
    overshoot = @overshoot(point, end)
    if is_less(distance, overshoot) {
      worst = index
      distance = overshoot
    }
  }

  worst
}

// Finds the two limiting lines, or else some bars that rule out every line.
pub fn limits(bars: [Bar]) -> Limits {
  claim if result is :lines(least, greatest) {
    touches_all(least, bars) and touches_all(greatest, bars)
  }

  claim if result is :lines(least, greatest) {
    every line: Line {
      if touches_all(line, bars) { slope_at_most(least, line) and slope_at_most(line, greatest) }
    }
  }

  claim if result is :conflict(named) { is_conflict(bars, named) }

  // No conflict goes unnamed, even among open bars.
  claim if result is not :conflict(_) { can_fit(bars) }

  // It doesn't give up on bars that bound the slope on both sides.
  claim if has_pair(bars, :top, :bottom) and has_pair(bars, :bottom, :top) {
    result is not :unlimited
  }

  match (search(bars, :top, :bottom), search(bars, :bottom, :top)) {
    (:conflict(named), _) | (_, :conflict(named)) => :conflict(named)
    (:line(least), :line(greatest)) => {
      proof line_fits(least, bars)
      :lines(least, greatest)
    }
    else => :unlimited
  }
}

type Search = line(Line) | conflict(List<Size>) | unlimited

// Finds the limiting line that grazes the `left_end` of one bar and the `right_end` of a later one.
// From a bottom to a top, that's the greatest slope, and from a top to a bottom it's the least.
//
// Any such pair of bars bounds the slope. If its line misses other bars, the ones that it misses by
// the most give a tighter bound, or a contradiction. This is Newton's method, so it takes few
// turns.
fn search(bars: [Bar], left_end: End, right_end: End) -> Search {
  require left_end != right_end
  claim if has_pair(bars, left_end, right_end) { result is not :unlimited }
  claim if result is :unlimited { can_fit(bars) }
  claim if result is :line(limit) {
    every line: Line {
      if touches_all(line, bars) {
        if left_end is :bottom { slope_at_most(line, limit) } else { slope_at_most(limit, line) }
      }
    }
  }

  var (left, right) = widest_pair(bars, left_end, right_end) else {
    proof one_sided_bars_fit(bars)
    return :unlimited
  }

  if not is_less(bars[left].x, bars[right].x) {
    // Nothing bounds the slope, but a line still has to get past the bars that share this x.
    if stacked_pair(bars, bars[left].x) is some(pair) { return :conflict(pair) }

    proof steep_line_fits(bars, left_end, right_end, bars[left].x)
    return :unlimited
  }

  loop {
    from = bars[left].point(left_end) else panic("the left bar has this end")
    to = bars[right].point(right_end) else panic("the right bar has this end")
    line = Line.joining(from, to)
    left_miss = line.worst_miss(bars, left_end)
    right_miss = line.worst_miss(bars, right_end)
    if left_miss is none and right_miss is none { return :line(line) }

    next_left = left_miss else left
    next_right = right_miss else right
    if not is_less(bars[next_left].x, bars[next_right].x) {
      return :conflict(conflict_among(bars, [left, right, next_left, next_right]))
    }

    left = next_left
    right = next_right
  }
}

// Returns the leftmost bar that has `left_end`, and the rightmost that has `right_end`.
fn widest_pair(bars: [Bar], left_end: End, right_end: End) -> (Size, Size)? {
  claim every bar in bars {
    if result is some((left, right)) {
      left < bars.size
        and right < bars.size
        and (if has_end(bar, left_end) { bars[left].x.value() <= bar.x.value() })
        and (if has_end(bar, right_end) { bar.x.value() <= bars[right].x.value() })
    }
  }

  claim if result is none { not has_pair(bars, left_end, right_end) }
  claim if result is none { lacks(bars, left_end) or lacks(bars, right_end) }

  var left: Size? = none, right: Size? = none
  for index, bar in bars {
    invariant if left is some(best) { best < index }
    invariant if right is some(best) { best < index }
    invariant every done in bars[..index] {
      if has_end(done, left_end) {
        left is some(best) and bars[best].x.value() <= done.x.value()
      }
    }

    invariant every done in bars[..index] {
      if has_end(done, right_end) {
        right is some(best) and done.x.value() <= bars[best].x.value()
      }
    }

    is_leftmost = if left is some(best) { is_less(bar.x, bars[best].x) } else { true }
    is_rightmost = if right is some(best) { is_less(bars[best].x, bar.x) } else { true }
    if is_leftmost and bar.point(left_end) is not none { left = index }
    if is_rightmost and bar.point(right_end) is not none { right = index }
  }

  (try left, try right)
}

// Returns two bars at `x` that have a gap between them, if there are any.
fn stacked_pair(bars: [Bar], x: Integer) -> List<Size>? {
  claim if result is none { overlap_at(bars, x) }

  var upper: (Size, Integer)? = none, lower: (Size, Integer)? = none
  for index, bar in bars {
    invariant if upper is some((at, y)) { at < index and bars[at].x == x and bars[at].bottom == y }
    invariant if lower is some((at, y)) { at < index and bars[at].x == x and bars[at].top == y }
    invariant every done in bars[..index] {
      if done.x == x and done.bottom is some(y) {
        upper is some(best) and y.value() <= best.1.value()
      }
    }

    invariant every done in bars[..index] {
      if done.x == x and done.top is some(y) { lower is some(best) and best.1.value() <= y.value() }
    }

    if bar.x != x { continue }
    if bar.bottom is some(y) and (upper.map(best => is_less(best.1, y)) else true) {
      upper = (index, y)
    }

    if bar.top is some(y) and (lower.map(best => is_less(y, best.1)) else true) {
      lower = (index, y)
    }
  }

  (high, _) = try upper
  (low, _) = try lower
  if is_stacked_above(bars[high], bars[low]) { [high, low] } else { none }
}

// Narrows down suspects that are known to conflict. By Helly's theorem, two or three are enough.
fn conflict_among(bars: [Bar], suspects: [Size]) -> List<Size> {
  claim is_conflict(bars, result)

  for a in suspects {
    for b in suspects {
      if is_stacked_above(bars[a], bars[b]) { return [a, b] }
    }
  }

  for a in suspects {
    for b in suspects {
      for c in suspects {
        if is_out_of_line(bars[a], bars[b], bars[c], :bottom, :top)
            or is_out_of_line(bars[a], bars[b], bars[c], :top, :bottom) {
          return [a, b, c]
        }
      }
    }
  }

  panic("bars that bound the slope in contrary ways include two or three that conflict")
}

// Returns true if the bars are at the same x, with a gap between them.
fn is_stacked_above(upper: Bar, lower: Bar) -> Bool {
  claim if result {
    every line: Line { not (touches(line, upper) and touches(line, lower)) }
  }

  bottom = upper.bottom else return false
  top = lower.top else return false
  upper.x == lower.x and is_less(top, bottom)
}

// Returns true if even the line between the outer bars' nearest ends misses the middle bar.
fn is_out_of_line(left: Bar, middle: Bar, right: Bar, outer_end: End, middle_end: End) -> Bool {
  require outer_end != middle_end
  claim if result {
    every line: Line {
      not (touches(line, left) and touches(line, middle) and touches(line, right))
    }
  }

  from = left.point(outer_end) else return false
  between = middle.point(middle_end) else return false
  to = right.point(outer_end) else return false
  if not (is_less(from.x, between.x) and is_less(between.x, to.x)) { return false }

  chord = Line.joining(from, to)
  proof chord_decides(chord, from, between, to)
  chord.overshoot(between, middle_end).sign() > 0
}

// How far `middle` sags below the chord from `left` to `right`, times the chord's width.
spec fn sag(left: Point, middle: Point, right: Point) -> Int {
  left.y.value() * (right.x.value() - middle.x.value())
    + right.y.value() * (middle.x.value() - left.x.value())
    - middle.y.value() * (right.x.value() - left.x.value())
}

// A line that's above both ends of a chord is above any point under the chord, and the reverse.
proof fn chord_decides(chord: Line, left: Point, middle: Point, right: Point) {
  require left.x.value() < middle.x.value() < right.x.value()
  require clearance(chord, left.x, left.y) == 0, clearance(chord, right.x, right.y) == 0
  claim every line: Line {
    spec at_left = clearance(line, left.x, left.y)
    spec at_middle = clearance(line, middle.x, middle.y)
    spec at_right = clearance(line, right.x, right.y)
    spec gap = clearance(chord, middle.x, middle.y)
    (if gap > 0 and at_left >= 0 and at_right >= 0 { at_middle > 0 })
      and (if gap < 0 and at_left <= 0 and at_right <= 0 { at_middle < 0 })
  } by {
    clearance_between(chord, left, middle, right)
    clearance_between(line, left, middle, right)
  }
}

proof fn clearance_between(line: Line, left: Point, middle: Point, right: Point) {
  claim clearance(line, middle.x, middle.y) * (right.x.value() - left.x.value())
    == clearance(line, left.x, left.y) * (right.x.value() - middle.x.value())
      + clearance(line, right.x, right.y) * (middle.x.value() - left.x.value())
      + line.run.value() * sag(left, middle, right)
}
