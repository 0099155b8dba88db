import ./helpers { analyzed }
import ./transform { Transformation }

fn figure_of(text: Str, requested: Transformation? = none) -> Figure {
  analysis = analyzed(text, requested)
  Figure.of(analysis.charted, analysis.table.readings)
}

test "a figure is in the readings' own units" {
  figure = figure_of("0.5,1,0.25\n1.5,3,0.25")
  expect (figure.left.to_float(), figure.right.to_float()) == (0.5, 1.5)
  expect figure.strokes.map(stroke => (stroke.role, stroke.from.to_float(), stroke.to.to_float()))
    == [(:steepest, 0.75, 3.25), (:shallowest, 1.25, 2.75), (:best, 1.0, 3.0)]
}

test "a conflict is marked, and has no limiting lines" {
  figure = figure_of(helpers.one_outlier)
  expect figure.marks.filter_map(mark => mark.conflict_number) == [1, 3, 5]
  expect figure.strokes.map(stroke => stroke.role) == [:best]
}

test "one enormous arm doesn't squash the rest" {
  figure = figure_of("0,1,0.01\n1,0.5,0.01\n9,0.1,0.0999", :reciprocal)
  expect figure.marks[2].top?.to_float() == 10_000.0
  expect figure.y_range().1.is_less(Fraction.of(20))
}

test "the leftovers are the readings minus the best fit" {
  leftovers = figure_of("0,1,2\n1,3,2\n2,2,2\n3,5,2", :plain).leftovers()
  expect leftovers.marks.map(mark => mark.y?.to_float()) == [-0.1, 0.8, -1.3, 0.6]
  expect leftovers.marks[0].top?.to_float() == 1.9
}
