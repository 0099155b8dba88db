// Numbers the readings that conflict, each by the top of its bar.
import markup
import ./panel { Panel }
import ./space { Space }
import ./svg { Anchor, Font, Frame }

const font = Font { ink: :red, is_bold: true }

// Without a gap, two numbers side by side would be read as one.
const side_margin = 4.0

// A number's spot goes on this far under its digits.
const bottom_margin = 4.0

// Digits that are above a bar stand this far from its cap. They then reach about `headroom` above
// it, so a bar that ends nearer than that to the top of the panel has no room for them.
const gap_above = 6.0
const headroom = 18.0

// Digits that are beside a bar start this far from it, which is past its cap or its arrowhead.
const gap_beside = 9.0

// `spot` includes the margins.
type Label { number: Text, spot: Frame, anchor: Anchor }

pub fn draw(panel: Panel, edit space: Space) -> Html {
  svg.group("conflicts", place(panel, edit space).map(label => label.draw()))
}

// A number whose own place is taken goes to the nearest that's free, and off its bar.
fn place(panel: Panel, edit space: Space) -> List<Label> {
  // No number covers another.
  claim every index, label in result {
    every earlier in result[..index] { not label.spot.overlaps(earlier.spot) }
  }

  var labels = List<Label>()
  for (number, bar) in panel.conflicting_bars() {
    invariant every label in labels {
      any spot in space.red_numbers { identical(spot, label.spot) }
    }

    var label = Label.by_top(bar, "{number}", space.room)
    if not label.spot.is_clear_of(space.red_numbers) {
      label.spot = space.nearest_free(label.spot, bar.left, bar.top, [bar])
    }

    space.reserve(:red_number, [label.spot])
    labels.push(label)
  }

  labels
}

// Puts a number above its bar, or else beside it, hanging from the level of the bar's top.
fn Label.by_top(bar: Frame, number: Str, room: Frame) -> Label {
  width = font.measure(number)
  (left, baseline, anchor) = if bar.top - room.top > headroom {
    (bar.left - width / 2.0, bar.top - gap_above, Anchor.middle)
  } else {
    (bar.left + gap_beside, bar.top + font.size, Anchor.start)
  }

  spot = Frame.between(
    left - side_margin,
    baseline - font.size,
    left + width + side_margin,
    baseline + bottom_margin,
  )
  Label { number, spot, anchor }
}

fn Label.draw(self) -> Html {
  x = if @anchor is :start { @spot.left + side_margin } else { @spot.center_x() }
  svg.text(
    x,
    @spot.bottom - bottom_margin,
    @number,
    Font { ..font, anchor: @anchor },
    @spot.width(),
  )
}
