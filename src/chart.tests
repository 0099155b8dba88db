// These tests look at the finished SVG.
import ./helpers { analyzed, exact, omitting, printed }
import ./transform { Transformation }
import ./viewer {
  after, attribute, drawn_markers, drawn_reading, inside, labels, main_graph, numbered_panels,
  panels, pixel_of, previews, segments, strikes, strokes, text_frames,
}

type Time = Int where 0 <= it <= 9
type Noise = Int where -12 <= it <= 12
type Uncertainty = Int where 5 <= it <= 70
type ShortUncertainty = Int where 1 <= it <= 6
type Exponent = Int where -9 <= it <= 9
type Zeros = Int where 0 <= it <= 30
type Width = Int where 1 <= it <= 999

// Reads a list such as "1, 3 and 5".
fn whole_numbers(words: Str) -> List<Int> {
  words.replace(",", "").words().filter_map(word => word.to_int())
}

test "the drawn lines touch every drawn bar, or else the conflict is marked" (
  rows: List<(Time, Noise, Uncertainty)>,
  finished: List<(Time, Uncertainty)>,
  transformation: Transformation,
) {
  var text = "0,100,10\n9,55,10"
  for (time, noise, uncertainty) in rows {
    text.add("\n{time},{100 - 5 * time + noise},{uncertainty}")
  }

  for (time, uncertainty) in finished { text.add("\n{20 + time},{-(time % 3)},{uncertainty}") }

  drawing = draw(analyzed(text, transformation))
  is_conflict = drawing.contains("No line touches the bars of readings")
  expect drawing.contains("<g class=\"conflicts\"><text") == is_conflict
  expect drawing.contains("slope = ") != is_conflict
  for part in numbered_panels(drawing) {
    bars = segments(part, "reading")[..rows.size + finished.size + 2]
    if is_conflict { continue }

    for class in ["steepest", "shallowest", "best"] {
      line = segments(part, class)[0]
      for bar in bars {
        y = line.y1 + (line.y2 - line.y1) * (bar.x1 - line.x1) / (line.x2 - line.x1)
        expect line.x1 <= bar.x1 <= line.x2
        expect bar.y2 - 0.03 <= y <= bar.y1 + 0.03  // Pixels are written to two decimals.
      }
    }
  }
}

test "the readings that are red and numbered are just those that are named" (
  rows: List<(Time, Noise, ShortUncertainty)>,
  transformation: Transformation,
) {
  var text = "0,100,3\n9,55,3", times: List<Int> = [0, 9]
  for (time, noise, uncertainty) in rows {
    text.add("\n{time},{100 - 5 * time + noise},{uncertainty}")
    times.push(time)
  }

  drawing = draw(analyzed(text, transformation))
  var named = List<Int>()
  for label in labels(drawing) {
    sentence = label.words.strip_prefix("No line touches the bars of readings ") else continue
    (numbers, some(positions)) = sentence.cut_text(" (x = ") else panic("no x in {sentence}")
    group = whole_numbers(numbers)
    expect 2 <= group.size <= 3
    expect whole_numbers(positions.trim_suffix(").")) == group.map(number => times[number - 1])
    named.append(group)
  }

  // A reading that two groups named would be here twice, and so fail the comparisons.
  named.sort()
  for part in numbered_panels(drawing) {
    marks = part.split_text("<g class=\"reading\">").map(mark => copy mark.cut_text("</g>").0)
    var red = List<Int>()
    for number in 1..=times.size {
      if marks[number].contains(Ink.red.color) { red.push(number) }
    }

    expect red == named
    shown = labels(inside(part, "conflicts"))
    expect shown.map(label => label.words) == named.map(number => "{number}")
    for index, label in shown {
      // A number is over the top of its own bar, or else beside that, unless another was there
      // first.
      bar = segments(part, "reading")[named[index] - 1]
      is_crowded = shown[..index].any(
        other => (other.x - bar.x2).abs() < 54.0 and (other.y - bar.y2).abs() < 32.0
      )
      (across, down) = if is_crowded { (70.0, 70.0) } else { (10.0, 14.0) }
      expect (label.x - bar.x2).abs() < across and (label.y - bar.y2).abs() < down
    }
  }
}

test "the triangle's Δy over its Δx is the printed slope" (
  start: i16,
  width: Width,
  x_power: Exponent,
  heights: [(Width, Uncertainty); 2],
  y_power: Exponent,
  transformation: Transformation,
) {
  [first, second] =
    heights.map(((y, u)) => "{y + u}e{y_power},{u}e{y_power}") else panic("two rows")
  drawing =
    draw(analyzed("{start}e{x_power},{first}\n{start + width}e{x_power},{second}", transformation))
  (slope, last_digit) = printed(after(drawing, ">slope = ").cut('<').0)
  (run, _) = printed(after(drawing, ">Δx = ").cut('<').0)
  (rise, _) = printed(after(drawing, ">Δy = ").cut('<').0)

  // Rounding moves the slope by up to half of its last digit, and Δy's adds a tenth of that.
  expect not last_digit.mul(exact("0.55")).is_less(rise.div(run).sub(slope).abs())

  // Δx is the width that's drawn, too.
  best = segments(main_graph(drawing), "best")[0]
  base = segments(drawing, "triangle")[0]
  share = run.div(exact("{width}e{x_power}")).to_float() else panic("it's less than 1")
  expect (base.x2 - base.x1).is_near(share * (best.x2 - best.x1), 0.03)
}

test "the drawn bars are where the axes say that the readings are" (
  rows: [(Time, Noise, ShortUncertainty); 3],
  transformation: Transformation,
) {
  table: List<(Int, Int, Int)> = [(0, 100, 3), (9, 55, 3)] + rows.map(
    ((time, noise, uncertainty)) => (Int(time), 100 - 5 * time + noise, Int(uncertainty))
  )
  drawing = draw(analyzed(table.map(((x, y, u)) => "{x},{y},{u}").join("\n"), transformation))
  part = main_graph(drawing)
  x_ticks = labels(inside(drawing, "x-labels")).map(label => (label.words, label.x))
  y_ticks = labels(inside(part, "grid")).map(label => (label.words, label.y - 4.0))
  for index, (x, y, u) in table {
    (bottom, top) = match transformation {
      :plain => (F64(y - u), F64(y + u))
      :ln => (F64(y - u).ln(), F64(y + u).ln())
      :reciprocal => (1.0 / F64(y + u), 1.0 / F64(y - u))
    }

    bar = segments(part, "reading")[index]
    expect bar.x1.is_near(pixel_of(F64(x), x_ticks), 0.03)
    expect bar.y1.is_near(pixel_of(bottom, y_ticks), 0.03)
    expect bar.y2.is_near(pixel_of(top, y_ticks), 0.03)
  }
}

// Checks that a bar has a cap at one end, and at the other an arrow that points the right way.
fn expect_open_bar(reading: Str, runs_upward: Bool) {
  drawn = strokes(reading)
  (bar, marks) = (drawn[0], drawn[1..])
  (closed, open) = if runs_upward { (bar.y1, bar.y2) } else { (bar.y2, bar.y1) }
  expect marks.size == 3 and bar.y1 - bar.y2 > 8.0
  expect marks.count(cap => cap.y1 == closed and cap.y2 == closed) == 1
  expect marks.count(barb => barb.y1 == open and (barb.y2 > open) == runs_upward) == 2
}

test "a reading at or below zero has a closed end, an arrow and no dot, in every panel" (
  rows: List<(Time, Noise, ShortUncertainty)>,
  last: (Width, Width, Exponent),
  is_reciprocal: Bool,
) {
  (time, top, power) = last
  var text = "{time},{each(0, -70)}e{power},{top + 70}e{power}\n0,100,3\n9,55,3"
  for (x, noise, uncertainty) in rows { text.add("\n{x},{100 - 5 * x + noise},{uncertainty}") }

  transformation: Transformation = if is_reciprocal { :reciprocal } else { :ln }
  drawing = draw(analyzed(text, transformation))
  for panel in panels(drawing, transformation) {
    expect_open_bar(drawn_reading(panel, 1), is_reciprocal)
    expect not drawn_reading(panel, 1).contains("<circle")
    expect drawn_reading(panel, 2).contains("<circle")
  }

  expect drawn_reading(panels(drawing, :plain)[2], 1).contains("<circle")
}

const fast_decay = "0,1.00,0.03\n10,0.2,0.03\n20,0.11,0.03\n30,0.08,0.03"

test "a far dot on an open bar is left out, so that it doesn't squash the chart" {
  analysis = analyzed("{fast_decay}\n60,0.001,0.04", :reciprocal)
  figure = Figure.of(analysis.charted, analysis.table.readings)
  main = Panel(figure, Frame { left: 0.0, top: 0.0, right: 1.0, bottom: 1.0 })
  expect main.y.high.is_less(exact("60"))
  for panel in panels(draw(analysis), :reciprocal) {
    expect_open_bar(drawn_reading(panel, 5), runs_upward: true)
    expect not drawn_reading(panel, 5).contains("<circle")
  }
}

test "a near dot on an open bar is shown" {
  transformation = each(Transformation.ln, :reciprocal)
  for panel in panels(
    draw(analyzed("{fast_decay}\n60,0.03,0.04", transformation)),
    transformation,
  ) {
    expect_open_bar(drawn_reading(panel, 5), transformation is :reciprocal)
    expect drawn_reading(panel, 5).contains("<circle")
  }
}

// What's near may double the range that has to be shown, and the axis then adds its margins.
test "the lines and the bars' ends fill two fifths of every panel, however near zero a reading is" (
  rows: List<(Time, Noise, ShortUncertainty)>,
  faint: (Width, Zeros, Uncertainty),
  is_reciprocal: Bool,
  is_negative: Bool,
) {
  (time, zeros, reach) = faint
  sign = if is_reciprocal and is_negative { "-" } else { "" }
  var text = "{time},{sign}5e-{zeros},{reach}\n0,{sign}100,3\n9,{sign}55,3"
  for (x, noise, uncertainty) in rows {
    text.add("\n{x},{sign}{100 - 5 * x + noise},{uncertainty}")
  }

  transformation: Transformation = if is_reciprocal { :reciprocal } else { :ln }
  for index, panel in panels(draw(analyzed(text, transformation)), transformation) {
    contents = panel.cut_text("<g class=\"reading\">").0
    var heights = ["steepest", "shallowest", "best"]
      .flat_map(class => segments(contents, class))
      .flat_map(line => [line.y1, line.y2])
    for number in 1..=rows.size + 3 {
      caps = strokes(drawn_reading(panel, number)).filter(stroke => stroke.y1 == stroke.y2)
      heights.append(caps.map(cap => cap.y1))
    }

    heights.sort()
    expect heights[heights.size - 1] - heights[0]
      > 0.4 * [graph_height, strip_height, preview_height][index]
    expect_open_bar(drawn_reading(panel, 1), runs_upward: is_reciprocal and not is_negative)
  }
}

test "the chart says when several transformations fit" {
  expect draw(analyzed(helpers.short_run, each(none, :plain)))
    .contains(">Several transformations fit: plain values, logarithms and reciprocals</text>")
  expect not draw(analyzed(helpers.first_order)).contains("Several")
}

test "the chart gives the slope and its limits" {
  drawing = draw(analyzed(helpers.first_order))
  expect drawing.contains(
    each(">slope = −0.069 ± 0.003 per s<", ">steepest: −0.0725<", ">shallowest: −0.0662<")
  )
}

test "a heading can't add markup" {
  expect draw(analyzed("<b>&\u{1},c,u\n0,1,1\n1,5,1")).contains(">&lt;b&gt;&amp;\u{fffd}</text>")
}

test "the triangle's ends are on the best fit, and its sides are labeled" {
  drawing = draw(analyzed(helpers.second_order))
  best = segments(main_graph(drawing), "best")[0]
  base = segments(drawing, "triangle")[0]
  height = best.y1 + (best.y2 - best.y1) * (base.x1 - best.x1) / (best.x2 - best.x1)
  expect base.y1.is_near(height, 0.03)
  expect drawing.contains(">Δx = 24 s<") and drawing.contains(">Δy = 2.400 M⁻¹<")
}

// Returns how many of the triangle's labels are under the graph.
fn expect_clear_labels(drawing: Str) -> Int {
  graph = main_graph(drawing)
  frames = text_frames(inside(graph, "triangle"))
  expect frames.size == 2
  for line in strokes(after(graph, "<g class=\"triangle\">")) {
    expect not frames.any(frame => strikes(line, frame))
  }

  // Each label overlaps no text but itself.
  for frame in frames {
    expect text_frames(graph).count(other => other.overlaps(frame)) == 1
  }

  floor = attribute(after(inside(graph, "grid"), "<rect"), "y") + graph_height
  frames.count(frame => frame.top > floor)
}

test "no bar or line strikes through the triangle's labels" (
  rows: List<(Time, Uncertainty)>,
  fall: Noise,
  transformation: Transformation,
) {
  var text = "time (minutes),c (mol/L),u\n0,200,30\n9,{200 - 9 * fall},30"
  for (time, uncertainty) in rows { text.add("\n{time},{200 - fall * time},{uncertainty}") }

  drawing = draw(analyzed(text, transformation))
  if drawing.contains("slope = ") { _ = expect_clear_labels(drawing) }
}

test "the triangle's labels go under the graph only when bars crowd them out" {
  expect expect_clear_labels(draw(analyzed(each(helpers.first_order, helpers.short_run)))) == 0

  crowded = List.filled_by(40, time => "{time},100,20").join("\n")
  expect expect_clear_labels(draw(analyzed(crowded))) == 2
}

test "the chart has the report's blocks, under all else and on the page" {
  text = each(helpers.first_order, helpers.short_run, helpers.one_outlier, "0,1,0.1\n1,0.2,0.3")
  analysis = helpers.reaction(text)
  drawing = draw(analysis)
  (graphs, some(orders)) = drawing.cut_text("<g class=\"order\">") else panic("no blocks")

  without_blocks = wording.report(analyzed(text))
  added = wording.report(analysis).trim_prefix(without_blocks).lines().filter(line => line != "")
  expect labels(orders).map(label => label.words) == added.map(line => copy line.trim())

  // The lowest part of the graphs is the heading of the x axis.
  var floor = labels(graphs).map(label => label.y).max_by(y => y) else panic("there are labels")
  for frame in text_frames(orders) {
    expect floor < frame.top and frame.right < page_width
    floor = frame.bottom
  }

  expect floor < attribute(drawing, "height")
}

test "every transformation has a preview with its verdict" {
  parts = draw(analyzed("0,2,0.1\n1,0.5,0.1\n2,-1,0.1")).split_text("<g class=\"preview\">").list()
  expect parts.size == 4
  expect parts[1].contains(">plain values (charted)<")
    and parts[1].contains(">a line touches every bar<")
  expect parts[2].contains(">skipped, as reading 3 has no<")
  expect parts[3].contains(">readings 1, 2 and 3 conflict<")
}

// Returns "cross", or else the way that the arrow points. It checks that its tip is at that edge.
fn shape_of(marker: Str, drawing: Str) -> Text {
  drawn = strokes(marker)
  if drawn.size == 2 { return "cross" }

  top = attribute(after(inside(drawing, "grid"), "<rect"), "y")
  shaft = drawn[0]
  var ways = List<Text>()
  for (way, is_pointing, is_at_edge) in [
    ("up", shaft.y1 < shaft.y2, shaft.y1 == top),
    ("down", shaft.y1 > shaft.y2, shaft.y1 == top + graph_height),
    ("left", shaft.x1 < shaft.x2, shaft.x1 == graph_left),
    ("right", shaft.x1 > shaft.x2, shaft.x1 == graph_left + graph_width),
  ] {
    if not is_pointing { continue }
    expect is_at_edge
    ways.push(way)
  }

  expect drawn.size == 3
  ways.join(" ")
}

test "a grey cross is where the axes say that its reading is, and only in the main graph" (
  time: Time,
  noise: Noise,
  transformation: Transformation,
) {
  (x, y) = (2 * time - 4, 75 + 2 * noise)
  drawing = draw(omitting("0,100,3\n{x},{y},1\n9,55,3", [2], transformation))
  [marker] = drawn_markers(drawing) else panic("there isn't one marker")
  expect drawing.count("set-aside") == 1 and drawing.count(Ink.grey.color) == 3
  expect labels(marker).map(label => label.words) == ["2"]
  expect drawing.count("<g class=\"reading\">") == 2 * 5

  height = match transformation {
    :plain => F64(y)
    :ln => F64(y).ln()
    :reciprocal => 1.0 / F64(y)
  }

  x_ticks = labels(inside(drawing, "x-labels")).map(label => (label.words, label.x))
  y_ticks = labels(inside(drawing, "grid")).map(label => (label.words, label.y - 4.0))
  expect shape_of(marker, drawing) == "cross"
  for arm in strokes(marker) {
    expect ((arm.x1 + arm.x2) / 2.0).is_near(pixel_of(F64(x), x_ticks), 0.03)
    expect ((arm.y1 + arm.y2) / 2.0).is_near(pixel_of(height, y_ticks), 0.03)
  }

  // The x labels are under the strip, and serve both.
  for panel in panels(drawing, transformation)[..2] {
    expect segments(panel, "reading")[1].x1.is_near(pixel_of(9.0, x_ticks), 0.03)
  }
}

test "an arrow replaces the cross of a reading that's far off or has no dot" {
  (row, transformation, shape) = each(
    ("20,70,1", Transformation.plain, "cross"),
    ("20.1,70,1", Transformation.plain, "right"),
    ("-10.1,70,1", Transformation.plain, "left"),
    ("5,200,1", Transformation.plain, "cross"),
    ("5,201,1", Transformation.plain, "up"),
    ("5,-1e300,1", Transformation.plain, "down"),
    ("1e300,1e300,1", Transformation.plain, "up right"),
    ("5,0,1", Transformation.plain, "cross"),
    ("5,0,1", Transformation.ln, "down"),
    ("5,-70,1", Transformation.ln, "down"),
    ("5,1e-300,1", Transformation.ln, "down"),
    ("-99,0,1", Transformation.ln, "down left"),
    ("5,0,1", Transformation.reciprocal, "up"),
    ("5,-500,501", Transformation.reciprocal, "up"),
    ("5,-500,500", Transformation.reciprocal, "cross"),
    ("5,-1,1", Transformation.reciprocal, "down"),
  )
  drawing = draw(omitting("0,110,10\n10,50,10\n{row}", [3], transformation))
  expect drawn_markers(drawing).map(marker => shape_of(marker, drawing)) == [shape]
}

test "a zero that's set aside is below the reciprocals of negative readings" {
  drawing = draw(omitting("0,-9,1\n1,0,1\n2,-3,1", [2], :reciprocal))
  expect shape_of(drawn_markers(drawing)[0], drawing) == "down"
}

test "a marker never squashes the rest, and leaves the small graphs as they were" (
  others: [(i8, i8, Exponent); 2],
  transformation: Transformation,
) {
  text = "0,100,3\n9,55,3"
  rows = others.map(((x, y, power)) => "{x}e-1,{y}e{power},1").join("\n")
  drawing = draw(omitting("{text}\n{rows}", [3, 4], transformation))
  [first, second, ..] = segments(main_graph(drawing), "reading") else panic("two bars")
  expect second.x1 - first.x1 > 0.29 * graph_width
  expect max(first.y1, second.y1) - min(first.y2, second.y2) > 0.29 * graph_height

  // The sentence about them moves everything down by a row.
  small = strokes(previews(drawing))
  for index, line in strokes(previews(draw(analyzed(text, transformation)))) {
    expect small[index].x1 == line.x1 and small[index].y1.is_near(line.y1 + 21.0, 0.03)
  }
}

test "each marker has its number close by, clear of the other labels" (
  others: [(Time, Noise); 3],
  spacing: Time,
  has_conflict: Bool,
  transformation: Transformation,
) {
  rows = others.map(((x, y)) => "{x * spacing},{80 + y * spacing},1").join("\n")
  text = "{rows}\n0,100,3\n9,55,3\n9,{if has_conflict { 75 } else { 55 }},3"
  drawing = draw(omitting(text, [1, 2, 3], transformation))
  texts = numbered_panels(drawing).flat_map(panel => text_frames(panel))
  expect drawn_markers(drawing).map(marker => labels(marker)[0].words) == ["1", "2", "3"]
  for marker in drawn_markers(drawing) {
    (number, line) = (text_frames(marker)[0], strokes(marker)[0])
    expect (number.center_x() - line.x1).abs() < 70.0 and (number.center_y() - line.y1).abs() < 70.0
    expect texts.count(other => other.overlaps(number)) == 1
  }

  if not has_conflict { _ = expect_clear_labels(drawing) }
}

test "no line strikes through a marker's number, not even the triangle's" (
  tenths: Uncertainty,
  fall: Uncertainty,
  transformation: Transformation,
) {
  drawing = draw(omitting("0,100,3\n9,55,3\n{tenths + 10}e-1,{110 - fall},1", [3], transformation))
  number = text_frames(drawn_markers(drawing)[0])[0]
  graph = after(main_graph(drawing), "<g class=\"triangle\">")
  expect not strokes(graph).any(line => strikes(line, number))
}

test "the red numbers of repeated readings can each be read" {
  text = "0,0.80,0.02\n0,0.80,0.02\n100,0.62,0.02\n100,0.62,0.02\n200,0.30,0.02\n200,0.30,0.02"
  for panel in numbered_panels(draw(analyzed(text))) {
    numbers = text_frames(inside(panel, "conflicts"))
    expect numbers.size == 6
    expect numbers.all(number => numbers.count(other => other.overlaps(number)) == 1)
  }
}

// The two wide bars conflict with nothing. They set the axes, so that the nine readings in conflict
// may be spread out, or all at one point in the middle, at an edge or in a corner.
test "each red number is near its bar and overlaps no other number, however crowded they are" (
  reach: [Bool; 4],
  spacing: Time,
  fillers: Time,
  has_markers: Bool,
) {
  [left, right, down, up] = reach.map(is_far => if is_far { 9000 } else { 20 }) else panic("four")
  (middle, arm) = ((up - down) / 2, (up + down) / 2)
  wide = "{-left},{middle},{arm}\n{right},{middle},{arm}\n".repeat(1 + fillers * fillers)
  crowd = "0,0,1\n{1 + spacing},9,1\n{2 + 2 * spacing},0,1\n".repeat(3)

  // With this many markers at one place, their numbers can't all be clear of each other.
  omitted = if has_markers { List.filled_by(30, index => Int(index) + 1) } else { List<Int>() }
  drawing = draw(omitting("{"0,0,1\n".repeat(omitted.size)}{wide}{crowd}", omitted, :plain))
  for panel in numbered_panels(drawing) {
    red = inside(panel, "conflicts")
    (texts, bars) = (text_frames(panel), segments(panel, "reading"))
    expect labels(red).size == 9
    for index, number in text_frames(red) {
      expect texts.count(other => other.overlaps(number)) == 1

      bar = bars[whole_numbers(labels(red)[index].words)[0] - 1 - omitted.size]
      expect (number.center_x() - bar.x2).abs() < 70.0 and (number.center_y() - bar.y2).abs() < 70.0
    }
  }
}
