// Draws a figure inside a frame.
import markup
import ./axis { Axis }
import ./figure { Figure, Mark, Role }
import ./fraction { Fraction }
import ./readings { ReadingNumber }
import ./svg { Font, Frame, Ink, Pen }

// The space for the labels of the vertical axis.
const label_room = 70.0

// A sloping line's footprint is a staircase with this many steps.
const footprint_steps = 200

pub type Panel {
  pub readonly frame: Frame,
  pub readonly x: Axis,
  pub readonly y: Axis,
  figure: Figure,
}

// The axes also take in any of `more_x` and `more_y` that are near the figure.
pub fn Panel.new(
  figure: Figure,
  frame: Frame,
  more_x: [Fraction] = [],
  more_y: [Fraction] = [],
) -> Panel {
  (left, right) = widened((figure.left, figure.right), more_x)
  (low, high) = widened(figure.y_range(), more_y)
  Panel {
    frame,
    x: Axis.around(left, right, frame.left, frame.right),
    y: Axis.around(low, high, frame.bottom, frame.top),
    figure,
  }
}

// A value that's farther from the range than the range is long would squash what's in it.
fn widened(range: (Fraction, Fraction), values: [Fraction]) -> (Fraction, Fraction) {
  (low, high) = range
  reach = high.sub(low)
  (floor, ceiling) = (low.sub(reach), high.add(reach))
  figure.extremes(
    [low, high] + values.filter(value => not value.is_less(floor) and not ceiling.is_less(value))
  )
}

// The lines differ in their dashes too, for a printer that has only black.
pub fn pen_for(role: Role) -> Pen {
  match role {
    :steepest => Pen { ink: :orange, width: 1.5, dashes: "9 4" }
    :shallowest => Pen { ink: :blue, width: 1.5, dashes: "3 3" }
    :best => Pen { ink: :dark, width: 1.5 }
  }
}

// Draws the grid, with about `rows` rows, and labels the vertical axis.
pub fn Panel.grid(self, rows: Int) -> Html {
  var parts = List<Html>()
  for tick in @x.ticks(10) {
    parts.push(svg.line(tick.pixel, @frame.top, tick.pixel, @frame.bottom, Pen { ink: :grid }))
  }

  font = Font { size: 12.0, ink: :muted, anchor: :end }
  for tick in @y.ticks(rows) {
    parts.push(svg.line(@frame.left, tick.pixel, @frame.right, tick.pixel, Pen { ink: :grid }))
    parts.push(svg.text(@frame.left - 7.0, tick.pixel + 4.0, tick.label, font, label_room))
  }

  parts.push(svg.outline(@frame, Pen { ink: :frame }))
  svg.group("grid", parts)
}

pub fn Panel.x_labels(self) -> Html {
  ticks = @x.ticks(10)
  font = Font { size: 12.0, ink: :muted, anchor: :middle }
  room = @frame.width() / F64(ticks.size + 1)
  svg.group(
    "x-labels",
    ticks.map(tick => svg.text(tick.pixel, @frame.bottom + 18.0, tick.label, font, room)),
  )
}

// Draws the lines, and over them the readings, whose dots have the given radius.
pub fn Panel.contents(self, radius: F64) -> Html {
  (left, right) = (@x.pixel(@figure.left), @x.pixel(@figure.right))
  strokes = @figure.strokes.map(stroke => {
    line = svg.line(left, @y.pixel(stroke.from), right, @y.pixel(stroke.to), pen_for(stroke.role))
    svg.group(stroke.role.name, [line])
  })

  Html.join(strokes + @figure.marks.map(mark => @reading(mark, radius)))
}

fn Panel.reading(self, mark: Mark, radius: F64) -> Html {
  ink: Ink = if mark.conflict_number is none { :dark } else { :red }
  pen = Pen { ink, width: 1.2 }
  (x, cap) = (@x.pixel(mark.x), radius * 2.0)
  (bottom, top) = (@pixel_in_frame(mark.bottom), @pixel_in_frame(mark.top))

  var parts: List<Html> = [svg.line(x, bottom else @frame.bottom, x, top else @frame.top, pen)]
  for (end, edge, inward) in [(bottom, @frame.bottom, -cap), (top, @frame.top, cap)] {
    if end is some(y) {
      parts.push(svg.line(x - cap, y, x + cap, y, pen))
    } else {
      // An arrowhead shows that the bar goes on past the frame.
      for side in [-cap, cap] {
        parts.push(svg.line(x, edge, x + side, edge + 1.6 * inward, pen))
      }
    }
  }

  if @pixel_in_frame(mark.y) is some(y) { parts.push(svg.dot(x, y, radius, ink)) }
  svg.group("reading", parts)
}

// Returns frames that cover all that `contents` draws with this radius.
pub fn Panel.footprints(self, radius: F64) -> List<Frame> {
  var frames = @figure.marks.map(mark => @bar_footprint(mark, radius))
  left = @x.pixel(@figure.left)
  run = (@x.pixel(@figure.right) - left) / F64(footprint_steps)
  for stroke in @figure.strokes {
    from = @y.pixel(stroke.from)
    rise = (@y.pixel(stroke.to) - from) / F64(footprint_steps)
    for step in 0..footprint_steps {
      (x, y) = (left + F64(step) * run, from + F64(step) * rise)
      frames.push(Frame.between(x, y, x + run, y + rise))
    }
  }

  frames
}

// Returns the number of each reading that's named as conflicting, and its bar without the caps.
pub fn Panel.conflicting_bars(self) -> List<(ReadingNumber, Frame)> {
  @figure.marks.filter_map(mark => (try mark.conflict_number, @bar_footprint(mark, 0.0)))
}

fn Panel.bar_footprint(self, mark: Mark, radius: F64) -> Frame {
  (x, cap) = (@x.pixel(mark.x), radius * 2.0)
  bottom = @pixel_in_frame(mark.bottom) else @frame.bottom
  top = @pixel_in_frame(mark.top) else @frame.top
  Frame.between(x - cap, top - radius, x + cap, bottom + radius)
}

fn Panel.pixel_in_frame(self, height: Fraction?) -> F64? {
  value = try height
  if @y.covers(value) { @y.pixel(value) } else { none }
}
