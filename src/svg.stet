// Shapes and text. Styles are attributes and not CSS, so that word processors can show them too.
import markup
import unicode/wrapping

pub table Ink | color: Str {
  dark        | "#1c2733"
  muted       | "#5b6773"
  grey        | "#767676"
  frame       | "#aab3bd"
  grid        | "#e9edf1"
  orange      | "#c85a00"
  blue        | "#0072b2"
  green       | "#2a7a4b"
  red         | "#c4122f"
}

pub data Pen { ink: Ink, width: F64 = 1.0, dashes: Text = "none" }

pub type Anchor = start | middle | end

pub data Font { size: F64 = 13.0, ink: Ink = :dark, anchor: Anchor = :start, is_bold: Bool = false }

pub data Frame { left: F64, top: F64, right: F64, bottom: F64 }

pub fn Frame.width(self) -> F64 { @right - @left }

pub fn Frame.height(self) -> F64 { @bottom - @top }

pub fn Frame.center_x(self) -> F64 { (@left + @right) / 2.0 }

pub fn Frame.center_y(self) -> F64 { (@top + @bottom) / 2.0 }

// Returns the frame that has these two opposite corners.
pub fn Frame.between(x1: F64, y1: F64, x2: F64, y2: F64) -> Frame {
  Frame { left: min(x1, x2), top: min(y1, y2), right: max(x1, x2), bottom: max(y1, y2) }
}

pub fn Frame.around(x: F64, y: F64, width: F64, height: F64) -> Frame {
  Frame.between(x - width / 2.0, y - height / 2.0, x + width / 2.0, y + height / 2.0)
}

pub fn Frame.shifted(self, dx: F64, dy: F64) -> Frame {
  Frame.between(@left + dx, @top + dy, @right + dx, @bottom + dy)
}

// Returns the least frame that has this one and the point in it.
pub fn Frame.reaching(self, x: F64, y: F64) -> Frame {
  Frame.between(min(@left, x), min(@top, y), max(@right, x), max(@bottom, y))
}

pub fn Frame.overlaps(self, other: Frame) -> Bool {
  @left <= other.right and other.left <= @right and @top <= other.bottom and other.top <= @bottom
}

pub fn Frame.is_clear_of(self, others: [Frame]) -> Bool {
  not others.any(other => @overlaps(other))
}

pub fn Frame.encloses(self, other: Frame) -> Bool {
  @left < other.left and other.right < @right and @top < other.top and other.bottom < @bottom
}

// A generous guess, since the viewer chooses the font.
pub fn Font.measure(self, words: Str) -> F64 {
  F64(words.char_count()) * @size * if @is_bold { 0.62 } else { 0.55 }
}

pub fn Font.wrap(self, words: Str, room: F64) -> List<Text> {
  wrapping.at_spaces(words, room, part => @measure(part))
}

fn px(n: F64) -> Text { n.to_fixed(2) }

pub fn document(width: F64, height: F64, title: Str, body: [Html]) -> Text {
  page: Html = """
    <svg xmlns="http://www.w3.org/2000/svg" width="{width}" height="{height}" viewBox="0 0 {width} {height}" font-family="Helvetica, Arial, sans-serif">
    <title>{title}</title>
    <rect width="{width}" height="{height}" fill="white"/>
    {Html.join(body)}</svg>

    """
  page.xml()
}

pub fn group(class: Str, parts: [Html]) -> Html { "<g class=\"{class}\">{Html.join(parts)}</g>\n" }

pub fn line(x1: F64, y1: F64, x2: F64, y2: F64, pen: Pen) -> Html {
  """
    <line x1="{px(x1)}" y1="{px(y1)}" x2="{px(x2)}" y2="{px(y2)}" stroke="{pen.ink.color}" stroke-width="{pen.width}" stroke-dasharray="{pen.dashes}"/>
    """
}

pub fn dot(x: F64, y: F64, radius: F64, ink: Ink) -> Html {
  """
    <circle cx="{px(x)}" cy="{px(y)}" r="{radius}" fill="{ink.color}"/>
    """
}

pub fn outline(frame: Frame, pen: Pen) -> Html {
  """
    <rect x="{px(frame.left)}" y="{px(frame.top)}" width="{px(frame.width())}" height="{px(frame.height())}" fill="none" stroke="{pen.ink.color}" stroke-width="{pen.width}"/>

    """
}

// Paints over what has been drawn in the frame.
pub fn blank(frame: Frame) -> Html {
  """
    <rect x="{px(frame.left)}" y="{px(frame.top)}" width="{px(frame.width())}" height="{px(frame.height())}" fill="white"/>

    """
}

// Shrinks the words if they'd be wider than `room`.
pub fn text(x: F64, y: F64, words: Str, font: Font, room: F64) -> Html {
  size = font.size * min(1.0, room / font.measure(words))
  weight = if font.is_bold { "bold" } else { "normal" }
  """
    <text x="{px(x)}" y="{px(y)}" font-size="{px(size)}" font-weight="{weight}" text-anchor="{font.anchor.name}" fill="{font.ink.color}">{words}</text>

    """
}

// Writes up the page, centered on the point.
pub fn upright_text(x: F64, y: F64, words: Str, font: Font, room: F64) -> Html {
  label = text(0.0, 0.0, words, Font { ..font, anchor: :middle }, room)
  "<g transform=\"translate({px(x)} {px(y)}) rotate(-90)\">{label}</g>\n"
}
