// Lays out the whole page.
import markup
import ./analysis { Analysis, Trial }
import ./figure { Figure, Role }
import ./markers { Marker }
import ./panel { Panel }
import ./quantity { Quantity }
import ./readings { Table }
import ./red_numbers
import ./slope { Slope }
import ./space { Space }
import ./svg { Font, Frame, Ink, Pen }
import ./transform { Transformation }
import ./triangle { Triangle }
import ./wording { Block }

const page_width = 1060.0
const margin = 28.0
const text_width = page_width - 2.0 * margin
const graph_left = 124.0
const graph_width = 676.0
const graph_height = 420.0
const strip_height = 150.0
const dot_radius = 2.6
const preview_left = graph_left + graph_width + 26.0
const preview_height = 150.0
const preview_spacing = 226.0
const headline_font = Font { size: 22.0, is_bold: true }
const remark_font = Font { size: 14.0, ink: :muted }
const heading_font = Font { size: 14.0, anchor: :middle }

// The page is written from the top down, and `y` is how far it has got.
type Page { parts: List<Html> = [], y: F64 = margin }

pub fn draw(analysis: Analysis) -> Text {
  // The page that's returned has the headline as its title, and as the first thing that it shows.
  claim any svg.document(_, _, title, parts) returned drawing {
    result == drawing
      and wording.tells_what_fits(title, analysis)
      and parts.first() == svg.text(margin, margin + 16.0, title, headline_font, text_width)
  }

  // It also has every row of the remarks, which name any readings that are set aside.
  claim any svg.document(_, _, _, parts) returned drawing {
    result == drawing and shows_rows(parts, remark_rows(analysis))
  }

  (table, graph) = (analysis.table, analysis.charted)
  transformation = graph.plot.transformation
  slope = if graph.verdict is :fits(limits) { Slope.of(graph, limits) } else { none }
  figure = Figure.of(graph, table.readings)
  set_aside = markers.of(table, graph.plot)

  var page = Page {}
  page.add_findings(analysis)
  if slope is some(known) {
    page.add_slope(wording.slope_line(table, transformation, known))
  }

  page.add_legend(slope)
  page.add_previews(analysis)
  page.add_graph(table, transformation, figure, set_aside, slope)
  strip = page.add_leftovers(figure, set_aside, wording.y_unit(table, transformation))
  page.add_x_axis(strip, table.x.heading())
  page.add_orders(wording.order_blocks(analysis))
  svg.document(page_width, page.y + margin, wording.headline(analysis), page.parts)
}

fn Page.add_findings(edit self, analysis: Analysis) {
  claim if (old @parts).is_empty() {
    @parts.first()
      == svg.text(margin, old @y + 16.0, wording.headline(analysis), headline_font, text_width)
  }

  claim if (old @parts).is_empty() { shows_rows(@parts, remark_rows(analysis)) }

  @y += 16.0
  headline = wording.headline(analysis)
  @parts.push(svg.text(margin, @y, headline, headline_font, text_width))
  @y += 4.0

  rows = remark_rows(analysis)
  for index, row in rows {
    invariant if (old @parts).is_empty() {
      @parts.size == index + 1 and shows_rows(@parts, rows[..index])
    }

    @y += 21.0
    @parts.push(svg.text(margin, @y, row, remark_font, text_width))
  }

  @y += 10.0
}

fn remark_rows(analysis: Analysis) -> List<Text> {
  wording.remarks(analysis).flat_map(sentence => remark_font.wrap(sentence, text_width))
}

// The rows come just after the headline.
spec fn shows_rows(parts: [Html], rows: [Text]) -> Bool {
  every index, row in rows {
    any y: F64 {
      parts.get(index + 1) == svg.text(margin, y, row, remark_font, text_width)
    }
  }
}

fn Page.add_slope(edit self, words: Str) {
  claim (old @parts).is_prefix_of(@parts)

  @y += 28.0
  @parts.push(svg.text(graph_left, @y, words, Font { size: 18.0, is_bold: true }, graph_width))
}

// Shows every transformation in a column beside the graph, and leaves `y` where it was.
fn Page.add_previews(edit self, analysis: Analysis) {
  claim (old @parts).is_prefix_of(@parts)

  for index, trial in analysis.trials {
    top = @y + 14.0 + F64(index) * preview_spacing
    frame = Frame {
      left: preview_left,
      top,
      right: page_width - margin,
      bottom: top + preview_height,
    }

    is_charted = trial.transformation == analysis.charted.plot.transformation
    @parts.push(preview(analysis.table, trial, frame, is_charted))
  }
}

fn preview(table: Table, trial: Trial, frame: Frame, is_charted: Bool) -> Html {
  title = "{trial.transformation.title}{if is_charted { " (charted)" } else { "" }}"
  var parts: List<Html> = [
    svg.text(frame.left, frame.top - 8.0, title, Font { is_bold: true }, frame.width()),
    svg.outline(
      frame,
      if is_charted { Pen { ink: :dark, width: 1.5 } } else { Pen { ink: :frame } },
    ),
  ]

  var ink = Ink.muted
  if trial.outcome is :graph(graph) {
    parts.push(Panel(Figure.of(graph, table.readings), frame).contents(1.5))
    ink = match graph.verdict {
      :fits(_) => :green
      :conflicts(_) => :red
    }
  }

  font = Font { size: 12.0, ink }
  for index, row in font.wrap(wording.status(table, trial), frame.width()) {
    parts.push(svg.text(frame.left, frame.bottom + 16.0 * F64(index + 1), row, font, frame.width()))
  }

  svg.group("preview", parts)
}

fn Page.add_graph(
  edit self,
  table: Table,
  transformation: Transformation,
  figure: Figure,
  set_aside: [Marker],
  slope: Slope?,
) {
  claim (old @parts).is_prefix_of(@parts)

  main = Panel(
    figure,
    @next_frame(14.0, graph_height),
    set_aside.map(marker => marker.x),
    set_aside.filter_map(marker => marker.y()),
  )
  triangle = slope.map(known => Triangle(figure, known))
  var space = Space(main.frame)
  space.reserve(:stroke, main.footprints(dot_radius))
  if triangle is some(known) { known.reserve_sides(main, edit space) }

  // The red numbers have first choice of place, then the grey ones, and then the triangle's labels.
  red = red_numbers.draw(main, edit space)
  grey = markers.draw(set_aside, main, edit space)
  var layers: List<Html> = [
    main.grid(10),
    y_heading(main, wording.y_heading(table, transformation)),
  ]
  if triangle is some(known) {
    y = Quantity { ..table.y, unit: wording.y_unit(table, transformation) }
    (drawing, bottom) = known.draw(main, edit space, table.x, y)
    layers.push(drawing)
    @y = bottom
  }

  layers.append([main.contents(dot_radius), red, grey])
  @parts.push(svg.group("graph", layers))
}

// The strip has no markers, but it has to share the main graph's x axis.
fn Page.add_leftovers(edit self, figure: Figure, set_aside: [Marker], unit: Text?) -> Panel {
  claim (old @parts).is_prefix_of(@parts)

  @y += 24.0
  caption = "Leftover errors: each reading minus the best fit"
  @parts.push(svg.text(graph_left, @y, caption, Font { ink: :muted }, graph_width))

  strip =
    Panel(figure.leftovers(), @next_frame(8.0, strip_height), set_aside.map(marker => marker.x))
  heading = y_heading(strip, Quantity { name: "leftover", unit }.heading())
  var space = Space(strip.frame)
  layers = [strip.grid(6), heading, strip.contents(dot_radius), red_numbers.draw(strip, edit space)]
  @parts.push(svg.group("leftovers", layers))
  strip
}

fn Page.add_x_axis(edit self, lowest: Panel, heading: Str) {
  claim (old @parts).is_prefix_of(@parts)

  @y += 44.0
  @parts.push(lowest.x_labels())
  @parts.push(svg.text(lowest.frame.center_x(), @y, heading, heading_font, graph_width))
}

fn Page.add_orders(edit self, blocks: [Block]) {
  claim (old @parts).is_prefix_of(@parts)

  (indent, room) = (16.0, page_width - margin - graph_left)
  for block in blocks {
    @y += 36.0
    var rows: List<Html> = [
      svg.text(graph_left, @y, block.heading, Font { size: 16.0, is_bold: true }, room),
    ]
    for line in block.lines {
      @y += 22.0
      rows.push(svg.text(graph_left + indent, @y, line, Font { size: 15.0 }, room - indent))
    }

    @parts.push(svg.group("order", rows))
  }
}

fn Page.next_frame(edit self, gap: F64, height: F64) -> Frame {
  top = @y + gap
  @y = top + height
  Frame { left: graph_left, top, right: graph_left + graph_width, bottom: @y }
}

fn y_heading(target: Panel, words: Str) -> Html {
  frame = target.frame
  svg.upright_text(margin + 12.0, frame.center_y(), words, heading_font, frame.height())
}

fn Page.add_legend(edit self, slope: Slope?) {
  claim (old @parts).is_prefix_of(@parts)

  entries: List<(Role, Text)> = match slope {
    some(known) => [
      (:best, "best fit"),
      (:steepest, "steepest: {known.steepest_text()}"),
      (:shallowest, "shallowest: {known.shallowest_text()}"),
    ]
    none => [(:best, "best fit (there are no limiting lines, so no slope is given)")]
  }

  @y += 26.0
  room = graph_width / F64(entries.size)
  var parts = List<Html>(), x = graph_left
  for (role, words) in entries {
    parts.push(svg.line(x, @y - 4.5, x + 35.0, @y - 4.5, panel.pen_for(role)))
    parts.push(svg.text(x + 42.0, @y, words, Font {}, room - 46.0))
    x += min(room, Font {}.measure(words) + 66.0)
  }

  @parts.push(svg.group("legend", parts))
}
