fn segment(x1: Int, y1: Int, x2: Int, y2: Int) -> Segment {
  Segment { from: Point { x: x1, y: y1 }, to: Point { x: x2, y: y2 } }
}

const square = Rect { left: 0, top: 0, right: 10, bottom: 10 }

expect segment(-5, 5, 15, 5).meets(square)
expect segment(5, 15, 15, 5).meets(square)
expect not segment(6, 15, 15, 6).meets(square)
expect not segment(11, 11, 20, 20).meets(square)
expect segment(0, 0, 4, 4).crosses(segment(0, 4, 4, 0))
expect not segment(0, 0, 1, 1).crosses(segment(0, 4, 4, 0))
