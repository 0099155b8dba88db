// The slope triangle, which shows the best fit's slope as a rise over a run.
import markup
import ./axis { Step }
import ./figure { Figure }
import ./fraction { Fraction }
import ./panel { Panel }
import ./quantity { Quantity }
import ./rounding
import ./slope { Slope }
import ./space { Space }
import ./svg { Font, Frame, Pen }

const label_font = Font { ink: :green, is_bold: true, anchor: :middle }
const label_height = 19.0
const label_margin = 2.0
const label_gap = 3.0

// How far along a side its label is tried, from the middle outward.
const shares: List<F64> = [0.5, 0.6, 0.4, 0.7, 0.3, 0.8, 0.2, 0.9, 0.1]

// The long side lies on the best fit, from (left, from) to (right, to).
pub type Triangle {
  left: Fraction,
  right: Fraction,
  from: Fraction,
  to: Fraction,
  run_text: Text,
  rise_text: Text,
}

// Puts the corners at round x values, over half of the graph apart, as students are taught to.
pub fn Triangle.new(figure: Figure, slope: Slope) -> Triangle {
  span = figure.right.sub(figure.left)
  step = Step.at_least(span.mul(Fraction.of(1, 20)))
  inset = span.mul(Fraction.of(18, 100))
  (left, right) = (step.nearest(figure.left.add(inset)), step.nearest(figure.right.sub(inset)))
  (from, to) = (figure.best_at(left), figure.best_at(right))
  run = right.sub(left)

  // The rise has enough digits that dividing by the run gives the slope, to past its last place.
  Triangle {
    left,
    right,
    from,
    to,
    run_text: rounding.print_to_place(run, if 0 < step.place < 6 { 0 } else { step.place }),
    rise_text: rounding.print_to_place(to.sub(from), slope.place + run.leading_place() - 1),
  }
}

// This is apart from `draw` so that other labels can keep off the sides, and still be placed first.
pub fn Triangle.reserve_sides(self, panel: Panel, edit space: Space) {
  (level, upright) = @short_sides(panel)
  space.reserve(:stroke, [level, upright])
}

// Returns the level side and the upright one.
fn Triangle.short_sides(self, panel: Panel) -> (Frame, Frame) {
  (left, right) = (panel.x.pixel(@left), panel.x.pixel(@right))
  (from, to) = (panel.y.pixel(@from), panel.y.pixel(@to))
  (base, corner) = (max(from, to), if @from.is_less(@to) { right } else { left })
  (Frame.between(left, base, right, base), Frame.between(corner, from, corner, to))
}

// Draws the two short sides under the best fit, after `reserve_sides`, and labels them where
// nothing is in the way. It also returns how far down the page it reaches, since a label with no
// room beside its side goes under the panel.
pub fn Triangle.draw(
  self,
  panel: Panel,
  edit space: Space,
  x: Quantity,
  y: Quantity,
) -> (Html, F64) {
  (level, upright) = @short_sides(panel)
  (left, right) = (level.left, level.right)
  (corner, base, peak) = (upright.left, upright.bottom, upright.top)
  inward = if corner == right { -1.0 } else { 1.0 }

  pen = Pen { ink: :green, width: 1.3 }
  var parts: List<Html> = [
    svg.line(left, base, right, base, pen),
    svg.line(corner, base, corner, peak, pen),
  ]

  room = (right - left) / 2.0
  run = Label("Δx = {x.with_unit(@run_text)}", room)
  rise = Label("Δy = {y.with_unit(@rise_text)}", room)
  run_spots = [1.0, -1.0].flat_map(side => shares.map(share => {
    run.at(left + share * (right - left), base + side * (label_height / 2.0 + label_gap))
  }))

  // The upright side may be very short, so its label can also go a little past either end.
  reach = max(base - peak, 4.0 * label_height)
  rise_spots = [inward, -inward].flat_map(side => shares.map(share => {
    rise.at(
      corner + side * (rise.width / 2.0 + label_gap),
      (base + peak) / 2.0 + (share - 0.5) * reach,
    )
  }))

  var bottom = panel.frame.bottom
  for (label, spots) in [(run, run_spots), (rise, rise_spots)] {
    spot = space.first_free(spots)
      else label.at(panel.frame.center_x(), bottom + label_gap + label_height / 2.0)
    parts.push(label.draw(spot))
    space.reserve(:mark, [spot])
    bottom = max(bottom, spot.bottom)
  }

  (svg.group("triangle", parts), bottom)
}

// `width` includes a margin at each end.
type Label { words: Text, width: F64 }

fn Label.new(words: Str, room: F64) -> Label {
  Label { words, width: min(label_font.measure(words), room) + 2.0 * label_margin }
}

fn Label.at(self, x: F64, y: F64) -> Frame { Frame.around(x, y, @width, label_height) }

// Hides the grid behind the words.
fn Label.draw(self, spot: Frame) -> Html {
  room = @width - 2.0 * label_margin
  Html.join([
    svg.blank(spot),
    svg.text(spot.center_x(), spot.bottom - 5.0, @words, label_font, room),
  ])
}
