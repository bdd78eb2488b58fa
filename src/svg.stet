// The few SVG elements that the picture is made of. chart.stet has the style sheets, which say how
// each class looks.
import markup
import ./geometry { Point, Rect }

pub fn rect(class: Str, area: Rect) -> Html {
  "<rect class='{class}' x='{area.left}' y='{area.top}' width='{area.width()}' height='{area.height()}'/>\n"
}

pub fn text(class: Str, x: Int, y: Int, words: Str) -> Html {
  "<text class='{class}' x='{x}' y='{y}'>{words}</text>\n"
}

pub fn circle(class: Str, center: Point, radius: Int) -> Html {
  "<circle class='{class}' cx='{center.x}' cy='{center.y}' r='{radius}'/>\n"
}

pub fn path(class: Str, steps: Str) -> Html { "<path class='{class}' d='{steps}'/>\n" }

pub fn line(class: Str, from: Point, to: Point) -> Html { polyline(class, [from, to]) }

pub fn polyline(class: Str, corners: [Point]) -> Html {
  path(class, "M{corners.map(corner => "{corner.x} {corner.y}").join("L")}")
}

pub fn pixel(position: F64) -> Int { position.round().to_int() else panic("a position is finite") }

// Returns a generous guess at the width of text in Arial, since the viewer chooses the font.
pub fn text_width(words: Str, size: Int) -> Int {
  var hundredths = 0
  for letter in words.chars {
    hundredths += match letter {
      ' ' | ',' | '.' | 'i' | 'j' | 'l' => 28
      'f' | 'r' | 't' | '-' | '°' => 40
      'm' | 'w' | 'M' | 'W' => 95
      'a'..='z' | '0'..='9' | '–' | '−' => 59
      'A'..='Z' => 76
      else => 100
    }
  }

  (hundredths * size).ceil_div(100)
}
