// Why a line fits whenever the search names no conflict.
part of lines

spec fn lacks(bars: [Bar], end: End) -> Bool {
  every bar in bars { not has_end(bar, end) }
}

// No two of the bars at `x` have a gap between them.
spec fn overlap_at(bars: [Bar], x: Integer) -> Bool {
  every a in bars {
    every b in bars {
      if a.x == x and b.x == x and a.bottom is some(bottom) and b.top is some(top) {
        bottom.value() <= top.value()
      }
    }
  }
}

// A height that no end exceeds, in either direction.
spec fn reach(bars: [Bar]) -> Int {
  claim result >= 0
  claim every bar in bars {
    (if bar.bottom is some(y) { -result <= y.value() <= result })
      and (if bar.top is some(y) { -result <= y.value() <= result })
  }

  last = bars.last() else return 0
  bottom = if last.bottom is some(y) { y.magnitude.value() } else { 0 }
  top = if last.top is some(y) { y.magnitude.value() } else { 0 }
  reach(bars[..bars.size - 1]) + bottom + top
}

// The highest bottom of the bars at `x`, or `floor` if none is above that.
spec fn highest_bottom(bars: [Bar], x: Integer, floor: Int) -> Int {
  claim result >= floor
  claim every bar in bars {
    if bar.x == x and bar.bottom is some(y) { y.value() <= result }
  }

  claim result == floor
    or any bar in bars { bar.x == x and bar.bottom is some(y) and y.value() == result }

  last = bars.last() else return floor
  earlier = highest_bottom(bars[..bars.size - 1], x, floor)
  if last.x == x and last.bottom is some(y) { max(earlier, y.value()) } else { earlier }
}

proof fn imagined_line_fits(line: Imagined, bars: [Bar]) {
  require line.run > 0, every bar in bars { passes_through(line, bar) }
  claim can_fit(bars)
}

proof fn line_fits(line: Line, bars: [Bar]) {
  require touches_all(line, bars)
  claim can_fit(bars)

  imagined_line_fits(
    Imagined { rise: line.rise.value(), offset: line.offset.value(), run: line.run.value() },
    bars,
  )
}

// A flat line passes above every bottom, or below every top.
proof fn one_sided_bars_fit(bars: [Bar]) {
  require lacks(bars, :top) or lacks(bars, :bottom)
  claim can_fit(bars)

  offset = if lacks(bars, :top) { reach(bars) } else { -reach(bars) }
  imagined_line_fits(Imagined { rise: 0, offset, run: 1 }, bars)
}

// The bars on either side of `x` are open in opposite directions. So a line through the bars at `x`
// touches the others too, if it's steep enough to leave every end behind in one step.
proof fn steep_line_fits(bars: [Bar], left_end: End, right_end: End, x: Integer) {
  require left_end != right_end, overlap_at(bars, x)
  require every bar in bars {
    (if has_end(bar, left_end) { x.value() <= bar.x.value() })
      and (if has_end(bar, right_end) { bar.x.value() <= x.value() })
  }

  claim can_fit(bars)

  height = highest_bottom(bars, x, -reach(bars))
  steepness = 2 * reach(bars)
  rise = if left_end is :bottom { steepness } else { -steepness }
  line = Imagined { rise, offset: height - rise * x.value(), run: 1 }
  prove every bar in bars { passes_through(line, bar) } by { bar.x.equals_by_value(x) }
}
