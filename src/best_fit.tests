import ./helpers { table_of }
import ./transform { Plot }

type Position = Int where 0 <= it <= 5
type Height = Int where 0 <= it <= 8
type Uncertainty = Int where 1 <= it <= 5

fn plot_of(text: Str) -> Plot { Plot(:plain, table_of(text).readings) }

fn slope(plot: Plot, line: Line) -> F64 {
  plot.true_slope(line.slope()).to_float() else panic("a small slope")
}

test "equal bars give the ordinary least-squares line" {
  plot = plot_of("0,1,2\n1,3,2\n2,2,2\n3,5,2")
  weighted = Weighted(plot.dots())
  expect slope(plot, weighted.best_line()) == 1.1
  expect weighted.scatter(weighted.best_line()).to_float() == 0.675
}

test "a long bar counts for less" {
  plot = plot_of("0,0,1\n1,0,1\n2,9,2")
  expect slope(plot, Weighted(plot.dots()).best_line()) == 3.0
}

test "the best fit is moved to touch a bar that it would miss" {
  plot = plot_of("0,0,1\n1,0,1\n2,0,1\n3,0,1\n4,0,1\n5,0,1\n6,0,1\n7,0,1\n3.5,1.9,1")
  weighted = Weighted(plot.dots())
  expect weighted.best_line().worst_miss(plot.bars, :bottom) == 8
  expect weighted.best_line_within(plot.bars).worst_miss(plot.bars, :bottom) is none
}

test "no line on a fine grid touches every bar with less scatter" (
  middle: [(Position, Height, Uncertainty); 4],
) {
  rows: List<(Int, Int, Int)> =
    [(0, 4, 3), (5, 4, 3)] + middle.map(((x, y, u)) => (Int(x), Int(y), Int(u)))
  plot = plot_of(rows.map(((x, y, u)) => "{x},{y},{u}").join("\n"))
  if lines.limits(plot.bars) is not :lines(_, _) { return }

  weighted = Weighted(plot.dots())
  best = weighted.scatter(weighted.best_line_within(plot.bars)).to_float() else panic("it's small")
  for left in 10..=70 {
    for right in 10..=70 {
      errors = rows.map(((x, y, u)) => F64(left * (5 - x) + right * x - 50 * y) / F64(50 * u))
      if errors.all(error => error.abs() <= 1.0) {
        expect best <= errors.sum(error => error * error) + 1e-9
      }
    }
  }
}
