import ./helpers { bar }

// The model works on small numbers, where ties and repeated x values are common.
type Coordinate = Int where 0 <= it <= 6
type Length = Int where 0 <= it <= 9
data Sample { x: Coordinate, bottom: Coordinate, length: Length }

fn slope(line: Line) -> F64 {
  line.rise.divide_to_float(line.run) else panic("a small slope")
}

// Tries the line through each pair of ends, and returns the slopes of those that touch every bar.
fn model_slopes(samples: [Sample]) -> List<F64> {
  ends = samples.flat_map(s => [(Int(s.x), Int(s.bottom)), (Int(s.x), s.bottom + s.length)])
  var slopes = List<F64>()
  for (x1, y1) in ends {
    for (x2, y2) in ends {
      run = x2 - x1
      if run > 0 and samples.all(s => {
        s.bottom * run <= y1 * run + (y2 - y1) * (s.x - x1) <= (s.bottom + s.length) * run
      }) {
        slopes.push(F64(y2 - y1) / F64(run))
      }
    }
  }

  slopes
}

test "the limits match trying every pair of ends" (samples: List<Sample>) {
  slopes = model_slopes(samples)
  match limits(samples.map(s => bar(s.x, s.bottom, s.bottom + s.length))) {
    :lines(least, greatest) =>
      expect slope(least) == slopes.min() and slope(greatest) == slopes.max()
    :conflict(named) => expect slopes.is_empty() and Set.of(named).size == named.size
    :unlimited =>
      expect samples.all(a => samples.all(b => a.x == b.x and a.bottom <= b.bottom + b.length))
  }
}

test "open ends never stop the search" (ends: List<(Coordinate, Coordinate?, Length?)>) {
  bars = ends.map(((x, bottom, length)) => bar(x, bottom, length.map(n => n + (bottom else 0))))
  if limits(bars) is :conflict(named) { expect 2 <= named.size <= 3 }
}

test "open bars that conflict are named, though nothing bounds the slope" {
  expect limits([bar(0, 0, none), bar(1, 3, none), bar(1, none, 2), bar(2, none, 9)])
    == :conflict([1, 2])
  expect limits([bar(0, 5, none), bar(1, none, 4), bar(2, 5, none), bar(3, none, 4)])
    is :conflict(_)
}

test "a line that only grazes three bars still fits" {
  :lines(least, greatest) =
    limits([bar(0, 9, 11), bar(1, 21, 23), bar(2, 29, 31)]) else panic("a line fits")
  expect slope(least) == 10.0 and slope(greatest) == 10.0
}

test "a bar that's out of line is named with the two that show it" {
  expect limits([bar(0, 9, 11), bar(1, 22, 24), bar(2, 29, 31)]) == :conflict([0, 1, 2])
}

test "repeats that disagree are named as a pair" {
  expect limits([bar(0, 0, 9), bar(1, 1, 2), bar(1, 3, 4), bar(2, 0, 9)]) == :conflict([2, 1])
  expect limits([bar(1, 1, 2), bar(1, 3, 4)]) == :conflict([1, 0])
}

test "an open bar limits the slope on one side" {
  :lines(least, greatest) =
    limits([bar(0, 0, 2), bar(1, 0, 2), bar(4, none, 4)]) else panic("a line fits")
  expect slope(least) == -2.0 and slope(greatest) == 1.0
  expect limits([bar(0, 0, 2), bar(4, none, 4)]) == :unlimited
}
