fn square(x: F64, y: F64) -> Frame { Frame.around(x, y, 10.0, 10.0) }

fn empty_space() -> Space { Space(Frame.between(0.0, 0.0, 200.0, 100.0)) }

test "a label covers only the layers below the one that it has to be clear of" {
  (outside, red, mark, stroke, free) = (
    square(0.0, 50.0),
    square(30.0, 50.0),
    square(60.0, 50.0),
    square(90.0, 50.0),
    square(120.0, 50.0),
  )
  var space = empty_space()
  space.reserve(:red_number, [red])
  space.reserve(:mark, [mark])
  space.reserve(:stroke, [stroke])

  spots = [outside, red, mark, stroke, free]
  expect space.first_free(spots) == free
  expect space.first_free(spots, :mark) == stroke
  expect space.first_free(spots, :red_number) == mark
  expect space.first_free([outside, red], each(Layer.all)) is none
}

test "the nearest free place is in the room, and clear of the red numbers and what else is given" {
  corner = square(6.0, 6.0)
  var space = empty_space()
  space.reserve(:red_number, [corner])
  expect space.nearest_free(corner, 6.0, 7.0) == square(6.0, 18.0)
  expect space.nearest_free(corner, 6.0, 7.0, [square(6.0, 18.0)]) == square(18.0, 6.0)
}
