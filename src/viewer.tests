// Reads a finished chart back from its SVG, as a viewer would, for the tests of the drawing.
import ./helpers { printed }
import ./svg { Frame }
import ./transform { Transformation }

pub data Segment { x1: F64, y1: F64, x2: F64, y2: F64 }

pub fn after(text: Str, marker: Str) -> Str { text.cut_text(marker).1 else panic("no {marker}") }

pub fn attribute(element: Str, name: Str) -> F64 {
  after(element, " {name}=\"").cut('"').0.to_float() else panic("{name} isn't a number")
}

fn segment(part: Str) -> Segment {
  Segment {
    x1: attribute(part, "x1"),
    y1: attribute(part, "y1"),
    x2: attribute(part, "x2"),
    y2: attribute(part, "y2"),
  }
}

// Returns the first line of each group that has this class.
pub fn segments(drawing: Str, class: Str) -> List<Segment> {
  drawing.split_text("<g class=\"{class}\">")[1..].map(part => segment(part))
}

// Returns what's in the first group that has this class, which mustn't hold other groups.
pub fn inside(drawing: Str, class: Str) -> Text {
  after(drawing, "<g class=\"{class}\">").cut_text("</g>").0
}

pub data Label { words: Text, x: F64, y: F64 }

pub fn labels(part: Str) -> List<Label> {
  part.split_text("<text").map(element => copy element)[1..].map(element => Label {
    words: after(element, ">").cut('<').0,
    x: attribute(element, "x"),
    y: attribute(element, "y"),
  })
}

pub fn main_graph(drawing: Str) -> Text {
  (graph, some(_)) =
    after(drawing, "<g class=\"graph\">").cut_text("<g class=\"leftovers\">") else panic("no strip")
  graph
}

pub fn previews(drawing: Str) -> Text {
  after(drawing, "<g class=\"preview\">").cut_text("<g class=\"graph\">").0
}

// Returns the main graph and the strip of leftovers, with all that's under the strip.
pub fn numbered_panels(drawing: Str) -> List<Text> {
  [main_graph(drawing), after(drawing, "<g class=\"leftovers\">")]
}

// Returns those two and this transformation's preview.
pub fn panels(drawing: Str, transformation: Transformation) -> List<Text> {
  numbered_panels(drawing)
    + [copy drawing.split_text("<g class=\"preview\">")[Int(transformation) + 1]]
}

pub fn drawn_reading(panel: Str, number: Size) -> Text {
  panel.split_text("<g class=\"reading\">")[number].cut_text("</g>").0
}

// Returns a reading's bar, and then the lines of its caps and arrows.
pub fn strokes(reading: Str) -> List<Segment> {
  reading.split_text("<line")[1..].map(part => segment(part))
}

// Returns the lines and the number of each marker in the main graph.
pub fn drawn_markers(drawing: Str) -> List<Text> {
  main_graph(drawing)
    .split_text("<g class=\"set-aside\">")[1..]
    .map(part => copy part.cut_text("</g>").0)
}

// Returns the pixel of a value, from the first and last of an axis's labels and their pixels.
pub fn pixel_of(value: F64, ticks: [(Text, F64)]) -> F64 {
  (first, last) = (ticks[0], ticks[ticks.size - 1])
  (low, high) = (printed(first.0).0.to_float(), printed(last.0).0.to_float())
  (some(from), some(to)) = (low, high) else panic("a label is small")
  first.1 + (value - from) / (to - from) * (last.1 - first.1)
}

// Returns the space that each text takes, at 0.6 of its size for a letter.
pub fn text_frames(part: Str) -> List<Frame> {
  part.split_text("<text")[1..].map(element => {
    (x, y, size) =
      (attribute(element, "x"), attribute(element, "y"), attribute(element, "font-size"))
    width = 0.6 * size * F64(after(element, ">").cut('<').0.char_count())
    left = match after(element, "text-anchor=\"").cut('"').0 {
      "start" => x
      "middle" => x - width / 2.0
      else => x - width
    }

    Frame { left, top: y - size, right: left + width, bottom: y + size / 4.0 }
  })
}

// Walks along the line, a pixel at a time.
pub fn strikes(line: Segment, frame: Frame) -> Bool {
  (dx, dy) = (line.x2 - line.x1, line.y2 - line.y1)
  count = 1 + ((dx.abs() + dy.abs()).to_int() else panic("it's on the page"))
  for step in 0..=count {
    (x, y) = (line.x1 + dx * F64(step) / F64(count), line.y1 + dy * F64(step) / F64(count))
    if frame.left <= x <= frame.right and frame.top <= y <= frame.bottom { return true }
  }

  false
}
