// Least squares, with each reading weighted by 1 / spread².
import big { Integer }
import ./fraction { Fraction }
import ./lines { Bar, End, Line, Point }
import ./transform { Sample }

// Weights are whole numbers, so that sums of them stay short. They keep this many digits or more.
const weight_digits = 20

// `unit` is the weight that a spread of 1 would have.
pub type Weighted { points: List<(Point, Integer)>, unit: Fraction }

pub fn Weighted.new(samples: [Sample]) -> Weighted {
  var widest = Fraction.of(0)
  for sample in samples { widest = widest.max(sample.spread) }

  unit = widest.mul(widest).mul(Fraction.power_of_ten(weight_digits))
  points = samples.map(
    sample => (sample.point, unit.div(sample.spread.mul(sample.spread)).round(:half_even))
  )
  Weighted { points, unit }
}

// Returns χ², which counts each leftover error in error bars. So it can compare transformations.
pub fn Weighted.scatter(self, line: Line) -> Fraction {
  total = @sum(point => {
    error = line.overshoot(point, :top)
    error.mul(error)
  })

  Fraction { numerator: total, denominator: line.run.mul(line.run) }.div(@unit)
}

// Returns the line with the least scatter. The points need two different x values.
pub fn Weighted.best_line(self) -> Line {
  count = @sum(_ => Integer.from_int(1))
  x = @sum(point => point.x)
  y = @sum(point => point.y)
  xx = @sum(point => point.x.mul(point.x))
  xy = @sum(point => point.x.mul(point.y))
  Line {
    rise: count.mul(xy).sub(x.mul(y)),
    offset: y.mul(xx).sub(x.mul(xy)),
    run: count.mul(xx).sub(x.mul(x)),
  }
}

// Returns the line with the least scatter among those that touch every bar. There has to be one.
//
// If the best line so far misses the end of a bar, the best one that doesn't has to graze that end.
// So it pivots there, and turns only as far as the ends that were missed earlier demand.
pub fn Weighted.best_line_within(self, bars: [Bar]) -> Line {
  claim lines.touches_all(result, bars)

  var line = @best_line(), missed = List<(Point, End)>()
  loop {
    bottom_miss = line.worst_miss(bars, :bottom)
    end: End = if bottom_miss is none { :top } else { :bottom }
    index = bottom_miss else line.worst_miss(bars, :top) else return line
    pivot = bars[index].point(end) else panic("an open end can't be missed")

    line = @best_line_through(pivot)
    for (point, side) in missed {
      if line.overshoot(point, side).sign() > 0 {
        line = if lines.is_less(point.x, pivot.x) {
          Line.joining(point, pivot)
        } else {
          Line.joining(pivot, point)
        }
      }
    }

    if missed.has((pivot, end)) { panic("a line touches every bar, so no end is missed twice") }
    missed.push((pivot, end))
  }
}

fn Weighted.best_line_through(self, pivot: Point) -> Line {
  rise = @sum(point => point.x.sub(pivot.x).mul(point.y.sub(pivot.y)))
  run = @sum(point => point.x.sub(pivot.x).pow(2))
  Line.through(pivot, rise, run)
}

fn Weighted.sum(self, term: fn(Point) -> Integer) -> Integer {
  var total = Integer.from_int(0)
  for (point, weight) in @points { total = total.add(weight.mul(term(point))) }
  total
}
