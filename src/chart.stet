// Lays out the whole page.
import markup
import unicode/wrapping
import ./analysis { Analysis }
import ./figure { Figure, Role }
import ./panel { Panel }
import ./slope { Slope }
import ./svg { Font, Frame }
import ./wording

const page_width = 1060.0
const margin = 28.0
const text_width = page_width - 2.0 * margin
const graph_left = 124.0
const graph_right = 800.0
const graph_height = 420.0

pub fn draw(analysis: Analysis) -> Text {
  (table, graph) = (analysis.table, analysis.charted)
  transformation = graph.plot.transformation
  slope = if graph.verdict is :fits(limits) { Slope.of(graph, limits) } else { none }

  var parts = List<Html>()
  var y = write_findings(edit parts, analysis)
  if slope is some(known) {
    y += 34.0
    words = wording.slope_line(table, transformation, known)
    parts.push(
      svg.text(graph_left, y, words, Font { size: 18.0, is_bold: true }, graph_right - graph_left)
    )
  }

  y += 26.0
  parts.push(legend(slope, y))

  y += 14.0
  main = Panel(Figure.of(graph), Frame {
    left: graph_left,
    top: y,
    right: graph_right,
    bottom: y + graph_height,
  })

  y_heading = wording.y_heading(table, transformation)
  parts.push(svg.group("graph", [
    main.grid(10),
    svg.upright_text(
      margin + 6.0,
      main.frame.center_y(),
      y_heading,
      Font { size: 14.0 },
      graph_height,
    ),
    main.contents(2.6),
    main.conflict_numbers(),
  ]))

  y = main.frame.bottom + 44.0
  parts.push(main.x_labels())
  parts.push(
    svg.text(
      main.frame.center_x(),
      y,
      table.x.heading(),
      Font { size: 14.0, anchor: :middle },
      main.frame.width(),
    )
  )
  svg.document(page_width, y + margin, wording.headline(analysis), parts)
}

// Writes the headline and the remarks, and returns the last baseline.
fn write_findings(edit parts: List<Html>, analysis: Analysis) -> F64 {
  var y = margin + 16.0
  parts.push(
    svg.text(margin, y, wording.headline(analysis), Font { size: 22.0, is_bold: true }, text_width)
  )

  font = Font { size: 14.0, ink: :muted }
  for row in wrapping.at_spaces(
    wording.remarks(analysis).join(" "),
    text_width,
    words => font.measure(words),
  ) {
    y += 22.0
    parts.push(svg.text(margin, y, row, font, text_width))
  }

  y
}

fn legend(slope: Slope?, y: F64) -> Html {
  entries: List<(Role, Text)> = match slope {
    some(known) => [
      (:best, "best fit"),
      (:steepest, "steepest: {known.steepest_text()}"),
      (:shallowest, "shallowest: {known.shallowest_text()}"),
    ]
    none => [(:best, "best fit, which misses some bars")]
  }

  room = (graph_right - graph_left) / F64(entries.size)
  var parts = List<Html>(), x = graph_left
  for (role, words) in entries {
    parts.push(svg.line(x, y - 4.5, x + 35.0, y - 4.5, panel.pen_for(role)))
    parts.push(svg.text(x + 42.0, y, words, Font {}, room - 46.0))
    x += min(room, Font {}.measure(words) + 66.0)
  }

  svg.group("legend", parts)
}
