// What a panel shows, in the readings' own units and not yet in pixels.
import big { Integer }
import ./analysis { Graph }
import ./fraction { Fraction }
import ./lines { Line }
import ./readings { Reading, ReadingNumber }

// `y` is the height of the dot, if there is one. `conflict_number` is the reading's number, if it's
// one of those that are named as conflicting.
pub data Mark {
  x: Fraction,
  y: Fraction?,
  bottom: Fraction?,
  top: Fraction?,
  conflict_number: ReadingNumber?,
}

pub type Role = steepest | shallowest | best

// A line, by its heights at the figure's `left` and `right`.
pub data Stroke { role: Role, from: Fraction, to: Fraction }

pub data Figure { left: Fraction, right: Fraction, marks: List<Mark>, strokes: List<Stroke> }

// `readings` are those that the graph was made from.
pub fn Figure.of(graph: Graph, readings: [Reading]) -> Figure {
  plot = graph.plot
  var shown = List<(Role, Line)>(), named = List<Size>()
  match graph.verdict {
    :fits(limits) => shown = [(:steepest, limits.steepest), (:shallowest, limits.shallowest)]
    :conflicts(conflicts) => named = conflicts.groups.flat_map(group => group)
  }

  shown.push((:best, graph.best))
  (left, right) = plot.x_range()
  Figure {
    left: off_grid(left, plot.x_scale),
    right: off_grid(right, plot.x_scale),
    marks: List.filled_by(plot.bars.size, index => Mark {
      x: off_grid(plot.bars[index].x, plot.x_scale),
      y: plot.samples[index].map(sample => off_grid(sample.point.y, plot.y_scale)),
      bottom: plot.bars[index].bottom.map(y => off_grid(y, plot.y_scale)),
      top: plot.bars[index].top.map(y => off_grid(y, plot.y_scale)),
      conflict_number: if named.has(index) { readings[index].number } else { none },
    }),
    strokes: shown.map(((role, line)) => Stroke {
      role,
      from: height(line, left, plot.y_scale),
      to: height(line, right, plot.y_scale),
    }),
  }
}

// Returns the height of the best fit.
pub fn Figure.best_at(self, x: Fraction) -> Fraction {
  best =
    @strokes.first_where(stroke => stroke.role is :best) else panic("there's always a best fit")
  best.from.add(best.to.sub(best.from).mul(x.sub(@left).div(@right.sub(@left))))
}

// Subtracts the best fit from everything. That magnifies the leftover errors, and with them the
// places where each limiting line grazes a bar.
pub fn Figure.leftovers(self) -> Figure {
  (from, to) = (@best_at(@left), @best_at(@right))
  marks = @marks.map(mark => {
    best = @best_at(mark.x)
    Mark { ..mark, y: mark.y?.sub(best), bottom: mark.bottom?.sub(best), top: mark.top?.sub(best) }
  })

  strokes = @strokes.map(line => Stroke { ..line, from: line.from.sub(from), to: line.to.sub(to) })
  Figure { ..self, marks, strokes }
}

// Returns the heights that a panel has to show.
//
// A bar that nearly reaches zero has one enormous arm after a transformation, which would squash
// everything else, and so would the dot on an open bar. So the range covers the lines, the shorter
// arms and the closed ends of open bars, and then only those other ends and dots that are nearby.
pub fn Figure.y_range(self) -> (Fraction, Fraction) {
  var heights = @strokes.flat_map(stroke => [stroke.from, stroke.to])
  for mark in @marks { heights.append(mark.needed_heights()) }

  (low, high) = extremes(heights)
  reach = high.sub(low).half()
  (floor, ceiling) = (low.sub(reach), high.add(reach))
  nearby = @marks
    .flat_map(mark => [mark.bottom, mark.y, mark.top].filter_map(y => y))
    .filter(y => floor.is_less(y) and y.is_less(ceiling))
  extremes(nearby + [low, high])
}

fn Mark.needed_heights(self) -> List<Fraction> {
  if @bottom is some(bottom) and @y is some(y) and @top is some(top) {
    arm = y.sub(bottom).min(top.sub(y))
    [y.sub(arm), y.add(arm)]
  } else {
    [@bottom, @top].filter_map(end => end)
  }
}

pub fn extremes(values: [Fraction]) -> (Fraction, Fraction) {
  var low = values[0], high = values[0]
  for value in values {
    low = low.min(value)
    high = high.max(value)
  }

  (low, high)
}

fn off_grid(units: Integer, scale: Integer) -> Fraction {
  Fraction { numerator: units, denominator: scale }
}

fn height(line: Line, x: Integer, y_scale: Integer) -> Fraction {
  off_grid(line.rise.mul(x).add(line.offset), line.run.mul(y_scale))
}
