// Reads a picture back as a viewer would see it. This knows only the SVG and CSS that the picture
// uses, and fails on any other, so that a new way to move, hide or color a shape can't go unseen.
import html
import ./geometry { Point, Rect, Segment }
import ./svg { pixel }

const known_attributes: List<Text> = ["class", "x", "y", "width", "height", "cx", "cy", "r", "d"]

const known_properties: List<Text> = [
  "fill", "fill-opacity", "stroke", "stroke-opacity", "stroke-width", "stroke-dasharray",
  "stroke-linecap", "shape-rendering", "font-family", "font-size", "font-weight", "text-anchor",
]

// `style` has the properties that end up applying to the shape, and `words` is a text's. The shapes
// of one <g> have the same `group`.
pub data Shape { tag: html.Tag, style: Map<Text, Text>, group: Int?, words: Text = "" }

data Rule { selector: Text, properties: List<(Text, Text)> }

// Returns the shapes in the order that they're painted.
pub fn shapes_of(picture: Str) -> List<Shape> {
  var rules = List<Rule>(), shapes = List<Shape>(), inside = "", group: Int? = none
  for token in html.tokens(picture) {
    match token {
      :start(tag) => {
        inside = tag.name

        // A style sheet applies to the shapes before it too, which this wouldn't see.
        expect tag.name != "style" or shapes.is_empty()
        if tag.name == "g" { group = shapes.size }
        match tag.name {
          "svg" => expect tag.attributes.map(attribute => attribute.0)
            == ["xmlns", "width", "height", "viewbox"]
          "title" | "style" | "g" => expect tag.attributes.is_empty()
          "rect" | "path" | "circle" | "text" =>
            shapes.push(Shape { tag, style: style_of(tag, rules), group })
          else => panic("the viewer doesn't know <{tag.name}>")
        }
      }
      :text(text) if inside == "style" =>
        rules.append(text.trim().lines().map(line => rule_of(line)))
      :text(text) if inside == "text" => shapes[shapes.size - 1].words.add(text)
      :end(name) => {
        inside = ""
        if name == "g" { group = none }
      }
      :text(_) | :comment(_) => {}
    }
  }

  shapes
}

fn rule_of(line: Str) -> Rule {
  (selector, some(rest)) = line.cut_text(" \{ ") else panic("a rule has a line to itself")
  expect selector == "text"
    or (selector.strip_prefix(".") is some(class) and class.bytes.all(b => b is 'a'..='z' | '-'))
  properties = rest.trim_suffix(" }").split(';').map(declaration => {
    (name, some(value)) = declaration.cut(':') else panic("a property has a value")
    expect known_properties.has(name.trim()) and not value.has('!') and not value.has('{')
    (Text(name.trim()), Text(value.trim()))
  })

  Rule { selector, properties }
}

// A class's rule overrides an element's, and a later rule an earlier one.
fn style_of(tag: html.Tag, rules: [Rule]) -> Map<Text, Text> {
  var style = Map<Text, Text>()
  for (name, value) in tag.attributes {
    if name == "font-size" { style[name] = value } else { expect known_attributes.has(name) }
  }

  classes = (tag.get("class") else "").words().map(class => ".{class}")
  for rule in rules.filter(rule => rule.selector == tag.name)
      + rules.filter(rule => classes.has(rule.selector)) {
    for (name, value) in rule.properties { style[name] = value }
  }

  style
}

// Returns the first class, which says what the shape is.
pub fn Shape.kind(self) -> Str {
  (@tag.get("class") else panic("a shape has a class")).cut(' ').0
}

fn number(text: Str) -> F64 {
  text.trim_suffix("px").to_float() else panic("{text} isn't in pixels")
}

pub fn Shape.attribute(self, name: Str) -> Int {
  value = @tag.get(name) else panic("the shape has no {name}")
  pixel(number(value))
}

pub fn Shape.font_size(self) -> Int {
  pixel(number(@style.get("font-size") else panic("a text has a size")))
}

pub fn Shape.stroke_width(self) -> F64 {
  if @style.has("stroke") { number(@style.get("stroke-width") else "1") } else { 0.0 }
}

pub fn Shape.is_opaque(self) -> Bool {
  @style.get("fill") != "none" and not @style.has("fill-opacity")
}

// Returns an area that holds all of the shape's paint.
pub fn Shape.area(self) -> Rect {
  outline = match @tag.name {
    "rect" => Rect {
      left: @attribute("x"),
      top: @attribute("y"),
      right: @attribute("x") + @attribute("width"),
      bottom: @attribute("y") + @attribute("height"),
    }
    "circle" => around([Point { x: @attribute("cx"), y: @attribute("cy") }]).grown(@attribute("r"))
    "path" => around(corners(@tag.get("d") else panic("a path has steps")))
    else => @text_area()
  }

  outline.grown(pixel((@stroke_width() / 2.0).ceil()))
}

// Returns the straight pieces of a path.
pub fn Shape.segments(self) -> List<Segment> {
  points = corners(@tag.get("d") else panic("a path has steps"))
  List.filled_by(points.size - 1, index => Segment { from: points[index], to: points[index + 1] })
}

fn around(points: [Point]) -> Rect {
  xs = points.map(point => point.x).sorted()
  ys = points.map(point => point.y).sorted()
  Rect { left: xs[0], top: ys[0], right: xs[xs.size - 1], bottom: ys[ys.size - 1] }
}

const commands = ascii_set("MLhVz")

fn corners(steps: Str) -> List<Point> {
  var points = List<Point>(), at = Point { x: 0, y: 0 }
  operands = steps.split_in(commands).list()
  for index, command in steps.bytes.filter(b => commands.has(b)) {
    numbers = operands[index + 1].words().map(word => pixel(number(word)))
    match (command, numbers[..]) {
      ('M' | 'L', [x, y]) => at = Point { x, y }
      ('h', [distance]) => at.x += distance
      ('V', [y]) => at.y = y
      ('z', []) => {}
      else => panic("the viewer doesn't know a step of {steps}")
    }

    points.push(at)
  }

  points
}

// Returns a letter's width in thousandths of the font's size. These were measured in a browser for
// Arial Bold, which is never narrower than regular Arial, and owe nothing to svg.text_width.
fn letter_width(letter: Char) -> Int {
  widths: List<(Text, Int)> = [
    (" ,.ijlI", 278),
    (":-ft()", 333),
    ("r", 389),
    ("°", 400),
    ("z", 500),
    ("–0123456789aceksvxyJ", 556),
    ("−", 584),
    ("bdghnopquFLTZ", 611),
    ("EPSVXY", 667),
    ("ABCDHKNRU", 722),
    ("wGOQ", 778),
    ("M", 833),
    ("m", 889),
    ("W", 944),
  ]
  (widths.first_where(group => group.0.contains("{letter}")) else panic("{letter} has no width")).1
}

// Arial's letters reach three quarters of its size above the baseline, and a quarter below.
fn Shape.text_area(self) -> Rect {
  expect @style.get("font-family") is some(fonts) and fonts.starts_with("Arial,")
  size = @font_size()
  width = (@words.char_list().sum(letter => letter_width(letter)) * size).ceil_div(1000)
  left = @attribute("x") - match @style.get("text-anchor") else "start" {
    "middle" => width / 2
    "end" => width
    else => 0
  }

  baseline = @attribute("y")
  Rect {
    left,
    top: baseline - (3 * size).ceil_div(4),
    right: left + width,
    bottom: baseline + size.ceil_div(4),
  }
}

// Shapes that only touch don't overlap.
pub fn overlap(a: Rect, b: Rect) -> Bool {
  a.left < b.right and b.left < a.right and a.top < b.bottom and b.top < a.bottom
}

pub type Hue = orange | blue | green | tan | other

// Says what a viewer would call the shape's fill or stroke. Dull or dark colors are `other`.
pub fn Shape.hue(self, property: Str) -> Hue {
  digits = (@style.get(property) else return :other).trim_prefix("#")
  expect digits.size == 6
  [red, green, blue] = [0, 2, 4].map(
    at => digits[at..at + 2].parse_digits(16) else panic("{digits} isn't hex")
  ) else panic("a color has three parts")
  if red >= 200 and 80 <= green <= 180 and blue < 100 { return :orange }
  if red >= 200 and red > green > 160 and 100 <= blue < 160 { return :tan }
  if green >= 160 and red < 120 and blue < green { return :green }
  if blue >= 200 and red < 120 and green <= 210 { :blue } else { :other }
}
