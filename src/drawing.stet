// Small pieces of SVG. Their classes are styled in style.html.
import markup

pub const style: Html = embed "style.html"

pub data Point { x: F64, y: F64 }

pub fn number(value: F64) -> Text { "{value.round_to(2)}" }

pub fn Point.pair(self) -> Text { "{number(@x)} {number(@y)}" }

pub fn label(at: Point, class: Str, text: Str) -> Html {
  "<text class='{class}' x='{number(at.x)}' y='{number(at.y)}'>{text}</text>\n"
}

pub const line_height = 21.0

pub fn paragraph(top: Point, class: Str, lines: [Text]) -> List<Html> {
  List.filled_by(lines.size, i => {
    label(Point { ..top, y: top.y + line_height * F64(i) }, class, lines[i])
  })
}

// A label that keeps its runs of spaces, which may be all that tells two names apart.
pub fn verbatim(at: Point, class: Str, text: Str) -> Html {
  (x, y) = (number(at.x), number(at.y))
  "<text class='{class}' x='{x}' y='{y}' xml:space='preserve'>{text}</text>\n"
}

// At least as wide as the text is drawn, even in bold. An SVG has no way to measure it.
pub fn room_for(text: Str, font_size: F64) -> F64 {
  font_size * text.char_list().sum(c => match c {
    'm' | 'w' | '#'..='&' | '@'..='Z' => 1.05
    ' '..='~' => 0.62
    else => 1.3
  })
}

pub fn path(class: Str, steps: Str) -> Html { "<path class='{class}' d='{steps}'/>\n" }

pub fn line(from: Point, to: Point, class: Str) -> Html {
  path(class, "M{from.pair()}L{to.pair()}")
}

pub fn dot(at: Point, radius: F64, class: Str, tooltip: Str) -> Html {
  (x, y, r) = (number(at.x), number(at.y), number(radius))
  "<circle class='{class}' cx='{x}' cy='{y}' r='{r}'><title>{tooltip}</title></circle>\n"
}

// Lengths of time that make good ticks on an axis, in milliseconds.
pub const round_lengths: List<Int> = [100, 250, 500]
  + [1, 2, 5, 10, 15, 30].map(seconds => seconds * 1000)
  + [1, 2, 5, 10, 15, 30].map(minutes => minutes * 60_000)
  + [1, 2, 3, 6, 12].map(hours => hours * 3_600_000)
  + [1, 2, 4, 7, 14, 30, 60, 120, 365, 730, 1825].map(days => days * 86_400_000)
