// These tests read the finished SVG, as a viewer would.
import ./helpers { analyzed }
import ./transform { Transformation }

type Time = Int where 0 <= it <= 9
type Noise = Int where -12 <= it <= 12
type Uncertainty = Int where 5 <= it <= 70

data Segment { x1: F64, y1: F64, x2: F64, y2: F64 }

fn after(text: Str, marker: Str) -> Str { text.cut_text(marker).1 else panic("no {marker}") }

fn attribute(element: Str, name: Str) -> F64 {
  after(element, " {name}=\"").cut('"').0.to_float() else panic("{name} isn't a number")
}

// Returns the first line of each group that has this class.
fn segments(drawing: Str, class: Str) -> List<Segment> {
  drawing.split_text("<g class=\"{class}\">").map(part => copy part)[1..].map(part => Segment {
    x1: attribute(part, "x1"),
    y1: attribute(part, "y1"),
    x2: attribute(part, "x2"),
    y2: attribute(part, "y2"),
  })
}

test "the drawn lines touch every drawn bar, or else the conflict is marked" (
  rows: List<(Time, Noise, Uncertainty)>,
  transformation: Transformation,
) {
  var text = "0,100,10\n9,55,10"
  for (time, noise, uncertainty) in rows {
    text.add("\n{time},{100 - 5 * time + noise},{uncertainty}")
  }

  drawing = draw(analyzed(text, transformation))
  is_conflict = drawing.contains("No line touches the bars of readings")
  expect drawing.contains("<g class=\"conflicts\"><text") == is_conflict
  expect drawing.contains("slope = ") != is_conflict
  for panel_class in ["graph", "leftovers"] {
    part = after(drawing, "<g class=\"{panel_class}\">")
    bars = segments(part, "reading")[..rows.size + 2]
    if is_conflict { continue }

    for class in ["steepest", "shallowest", "best"] {
      line = segments(part, class)[0]
      for bar in bars {
        y = line.y1 + (line.y2 - line.y1) * (bar.x1 - line.x1) / (line.x2 - line.x1)
        expect line.x1 <= bar.x1 <= line.x2
        expect bar.y2 - 0.03 <= y <= bar.y1 + 0.03  // Pixels are written to two decimals.
      }
    }
  }
}

test "the chart says when several transformations fit" {
  expect draw(analyzed(helpers.short_run, each(none, :plain)))
    .contains(">Several transformations fit: plain values, logarithms and reciprocals</text>")
  expect not draw(analyzed(helpers.first_order)).contains("Several")
}

test "the chart gives the slope and its limits" {
  drawing = draw(analyzed(helpers.first_order))
  expect drawing.contains(
    each(">slope = −0.069 ± 0.003 per s<", ">steepest: −0.0725<", ">shallowest: −0.0662<")
  )
}

test "a heading can't add markup" {
  expect draw(analyzed("<b>&\u{1},c,u\n0,1,1\n1,5,1")).contains(">&lt;b&gt;&amp;\u{fffd}</text>")
}

test "the triangle's ends are on the best fit, and its sides are labeled" {
  drawing = draw(analyzed(helpers.second_order))
  best = segments(after(drawing, "<g class=\"graph\">"), "best")[0]
  base = segments(drawing, "triangle")[0]
  height = best.y1 + (best.y2 - best.y1) * (base.x1 - best.x1) / (best.x2 - best.x1)
  expect base.y1.is_near(height, 0.03)
  expect drawing.contains(">Δx = 24 s<") and drawing.contains(">Δy = 2.400 M⁻¹<")
}

test "every transformation has a preview with its verdict" {
  previews =
    draw(analyzed("0,2,0.1\n1,0.5,0.1\n2,-1,0.1")).split_text("<g class=\"preview\">").list()
  expect previews.size == 4
  expect previews[1].contains(">plain values (charted)<")
    and previews[1].contains(">a line touches every bar<")
  expect previews[2].contains(">skipped, as reading 3 has no<")
  expect previews[3].contains(">readings 1, 2 and 3 conflict<")
}
