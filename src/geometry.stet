// Shapes in the picture's own units. `y` grows downward.

pub data Point { x: Int, y: Int }
pub data Rect { left: Int, top: Int, right: Int, bottom: Int }

pub fn Rect.width(self) -> Int { @right - @left }
pub fn Rect.height(self) -> Int { @bottom - @top }

pub fn Rect.grown(self, margin: Int) -> Rect {
  Rect {
    left: @left - margin,
    top: @top - margin,
    right: @right + margin,
    bottom: @bottom + margin,
  }
}

pub fn Rect.holds(self, other: Rect) -> Bool {
  @left <= other.left and other.right <= @right and @top <= other.top and other.bottom <= @bottom
}

// Rectangles that only touch count as meeting.
pub fn Rect.meets(self, other: Rect) -> Bool {
  @left <= other.right and other.left <= @right and @top <= other.bottom and other.top <= @bottom
}

pub fn Rect.nearest(self, point: Point) -> Point {
  Point { x: point.x.clamp(@left, @right), y: point.y.clamp(@top, @bottom) }
}

pub data Segment { from: Point, to: Point }

pub fn Segment.length(self) -> Int {
  ((@to.x - @from.x).pow(2) + (@to.y - @from.y).pow(2)).isqrt()
}

fn Segment.bounds(self) -> Rect {
  Rect {
    left: min(@from.x, @to.x),
    top: min(@from.y, @to.y),
    right: max(@from.x, @to.x),
    bottom: max(@from.y, @to.y),
  }
}

// Returns 1 or -1 for the two sides of the segment's line, and 0 on it.
fn Segment.side_of(self, x: Int, y: Int) -> Int {
  ((@to.x - @from.x) * (y - @from.y) - (@to.y - @from.y) * (x - @from.x)).sign()
}

pub fn Segment.meets(self, area: Rect) -> Bool {
  if not @bounds().meets(area) { return false }
  sides = @side_of(area.left, area.top)
    + @side_of(area.right, area.top)
    + @side_of(area.left, area.bottom)
    + @side_of(area.right, area.bottom)
  sides.abs() < 4
}

pub fn Segment.crosses(self, other: Segment) -> Bool { @separates(other) and other.separates(self) }

fn Segment.separates(self, other: Segment) -> Bool {
  @side_of(other.from.x, other.from.y) * @side_of(other.to.x, other.to.y) < 0
}
