// Marks the readings that are set aside, each with a cross where its dot would be, or else with an
// arrow at the edge.
import markup
import ./axis { Axis }
import ./fraction { Fraction }
import ./panel { Panel }
import ./readings { ReadingNumber, Table }
import ./space { Space }
import ./svg { Font, Frame, Pen }
import ./transform { Plot }

const pen = Pen { ink: :grey, width: 1.8 }
const cross_arm = 4.5
const arrow_length = 18.0
const barb_length = 9.0
const barb_angle = 0.5
const number_font = Font { ink: :grey, anchor: :middle, is_bold: true }
const number_height = 17.0

// The ways from a marker that its number is tried, and how many steps it may go.
const ways: List<(F64, F64)> = [
  (1.0, 0.0),
  (-1.0, 0.0),
  (0.0, -1.0),
  (0.0, 1.0),
  (1.0, -1.0),
  (-1.0, -1.0),
  (1.0, 1.0),
  (-1.0, 1.0),
]

const max_steps = 3

pub data Marker { number: ReadingNumber, x: Fraction, height: Height }

// A reading with no dot is `above` or `below` everything.
pub type Height = at(Fraction) | above | below

// `plot` is of the readings that the table keeps.
pub fn of(table: Table, plot: Plot) -> List<Marker> {
  if table.set_aside.is_empty() { return [] }

  // Toward zero, logarithms run off downward, and reciprocals away from it on the readings' side.
  runs_upward =
    plot.transformation is :reciprocal and table.readings.any(reading => reading.value.sign() > 0)
  signs = readings.true_signs_among(table.set_aside, table.readings)
  List.filled_by(signs.size, index => {
    reading = table.set_aside[index]
    height: Height = match plot.height_of(reading.value, signs[index]) {
      some(y) => :at(y)
      none => if runs_upward { :above } else { :below }
    }

    Marker { number: reading.number, x: reading.x, height }
  })
}

pub fn Marker.y(self) -> Fraction? {
  if @height is :at(y) { y } else { none }
}

// Puts each number where nothing is in the way, if there's such a place nearby, and never over a
// red number.
pub fn draw(markers: [Marker], panel: Panel, edit space: Space) -> Html {
  shapes = markers.map(marker => Shape.of(marker, panel))
  space.reserve(:mark, shapes.map(shape => shape.frame))

  var parts = List<Html>()
  for index, shape in shapes {
    number = "{markers[index].number}"
    width = number_font.measure(number)
    nearby = spots_around(shape.frame, width)
    spot = space.first_free(nearby)
      else space.first_free(nearby, lowest: :mark)
      else space.first_free(nearby, lowest: :red_number)
      else space.nearest_free(nearby[0], shape.frame.center_x(), shape.frame.center_y())
    label = svg.text(spot.center_x(), spot.bottom - 4.0, number, number_font, width)
    parts.push(svg.group("set-aside", shape.lines + [label]))
    space.reserve(:mark, [spot])
  }

  Html.join(parts)
}

// Returns places for a number of this width, the nearest first.
fn spots_around(shape: Frame, width: F64) -> List<Frame> {
  var spots = List<Frame>()
  for step in 0..max_steps {
    across = (shape.width() + width) / 2.0 + 3.0 + F64(step) * (width + 6.0)
    down = (shape.height() + number_height) / 2.0 + 1.0 + F64(step) * (number_height + 1.0)
    for (dx, dy) in ways {
      (x, y) = (shape.center_x() + dx * across, shape.center_y() + dy * down)
      spots.push(Frame.around(x, y, width, number_height))
    }
  }

  spots
}

type Shape { lines: List<Html>, frame: Frame }

fn Shape.of(marker: Marker, panel: Panel) -> Shape {
  (x, dx) = locate(marker.x, panel.x)
  (y, dy) = match marker.height {
    :at(value) => locate(value, panel.y)
    :above => (panel.frame.top, -1.0)
    :below => (panel.frame.bottom, 1.0)
  }

  if dx == 0.0 and dy == 0.0 { Shape.cross(x, y) } else { Shape.arrow(x, y, dy.atan2(dx)) }
}

// Returns a value's pixel and zero, or else the pixel of the edge that it's beyond, and which way
// is outward there.
fn locate(value: Fraction, axis: Axis) -> (F64, F64) {
  if axis.covers(value) { return (axis.pixel(value), 0.0) }

  (edge, opposite) = if value.is_less(axis.low) {
    (axis.start, axis.end)
  } else {
    (axis.end, axis.start)
  }

  (edge, if edge < opposite { -1.0 } else { 1.0 })
}

fn Shape.cross(x: F64, y: F64) -> Shape {
  frame = Frame.around(x, y, 2.0 * cross_arm, 2.0 * cross_arm)
  lines: List<Html> = [
    svg.line(frame.left, frame.top, frame.right, frame.bottom, pen),
    svg.line(frame.left, frame.bottom, frame.right, frame.top, pen),
  ]
  Shape { lines, frame }
}

// The tip is at (x, y).
fn Shape.arrow(x: F64, y: F64, angle: F64) -> Shape {
  var lines = List<Html>(), frame = Frame.between(x, y, x, y)
  for (turn, length) in [
    (0.0, arrow_length),
    (-barb_angle, barb_length),
    (barb_angle, barb_length),
  ] {
    (end_x, end_y) = (x - length * (angle + turn).cos(), y - length * (angle + turn).sin())
    lines.push(svg.line(x, y, end_x, end_y, pen))
    frame = frame.reaching(end_x, end_y)
  }

  Shape { lines, frame }
}
