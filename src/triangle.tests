import ./helpers { analyzed, exact }

type Width = Int where 1 <= it <= 9_999

fn triangle_of(text: Str) -> (Triangle, Slope) {
  analysis = analyzed(text, :plain)
  graph = analysis.charted
  :fits(limits) = graph.verdict else panic("no line fits")
  slope = Slope.of(graph, limits)
  (Triangle(Figure.of(graph, analysis.table.readings), slope), slope)
}

test "the triangle has a round run, and the rise that goes with it" {
  (triangle, _) = triangle_of(helpers.zero_order)
  expect (triangle.run_text, triangle.rise_text) == ("18", "−0.3600")
}

test "the triangle covers over half of the graph, and stays inside it" (
  start: i16,
  width: Width,
  rise: i8,
) {
  end = start + width
  (triangle, slope) = triangle_of("{start}e-1,0,1\n{end}e-1,{rise},1")
  run = triangle.right.sub(triangle.left)
  expect exact("{start}e-1").is_less(triangle.left) and triangle.right.is_less(exact("{end}e-1"))
  expect exact("{width}e-1").half().is_less(run)
  expect triangle.to.sub(triangle.from).sub(slope.best.mul(run)).sign() == 0
}
