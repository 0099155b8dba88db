// The slope triangle, which shows the best fit's slope as a rise over a run.
import markup
import ./axis { Step }
import ./figure { Figure }
import ./fraction { Fraction }
import ./panel { Panel }
import ./quantity { Quantity }
import ./rounding
import ./slope { Slope }
import ./svg { Font, Pen }

// The long side lies on the best fit, from (left, from) to (right, to).
pub type Triangle {
  left: Fraction,
  right: Fraction,
  from: Fraction,
  to: Fraction,
  run_text: Text,
  rise_text: Text,
}

// Puts the corners at round x values, over half of the graph apart, as students are taught to.
pub fn Triangle.new(figure: Figure, slope: Slope) -> Triangle {
  span = figure.right.sub(figure.left)
  step = Step.at_least(span.mul(Fraction.of(1, 20)))
  inset = span.mul(Fraction.of(18, 100))
  (left, right) = (step.nearest(figure.left.add(inset)), step.nearest(figure.right.sub(inset)))
  (from, to) = (figure.best_at(left), figure.best_at(right))
  run = right.sub(left)

  // The rise has enough digits that dividing by the run gives the slope, to past its last place.
  Triangle {
    left,
    right,
    from,
    to,
    run_text: rounding.to_place(run, if 0 < step.place < 6 { 0 } else { step.place }),
    rise_text: rounding.to_place(to.sub(from), slope.place + run.leading_place() - 1),
  }
}

// Draws the two short sides under the best fit.
pub fn Triangle.draw(self, panel: Panel, x: Quantity, y: Quantity) -> Html {
  (left, right) = (panel.x.pixel(@left), panel.x.pixel(@right))
  (from, to) = (panel.y.pixel(@from), panel.y.pixel(@to))
  (base, peak) = (max(from, to), min(from, to))
  is_rising = @from.is_less(@to)
  corner = if is_rising { right } else { left }

  pen = Pen { ink: :green, width: 1.3 }
  font = Font { ink: :green, is_bold: true, anchor: if is_rising { :end } else { :start } }
  room = (right - left) / 2.0
  svg.group("triangle", [
    svg.line(left, base, right, base, pen),
    svg.line(corner, base, corner, peak, pen),
    svg.text(
      (left + right) / 2.0,
      base + 17.0,
      "Δx = {x.with_unit(@run_text)}",
      Font { ..font, anchor: :middle },
      room,
    ),
    svg.text(
      corner + if is_rising { -8.0 } else { 8.0 },
      base - max((base - peak) / 4.0, 8.0),
      "Δy = {y.with_unit(@rise_text)}",
      font,
      room,
    ),
  ])
}
