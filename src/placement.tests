const bounds = Rect { left: 0, top: 0, right: 400, bottom: 200 }
const wall = Rect { left: 0, top: 80, right: 400, bottom: 120 }

fn request_at(x: Int, y: Int, width: Int = 100) -> Request {
  Request { anchor: Point { x, y }, width, height: 50 }
}

fn areas(requests: [Request]) -> List<Rect> {
  layout = place(Scene { bounds, obstacles: [wall], bars: [] }, requests)
  layout.cards.sorted_by(card => card.request).map(card => card.area)
}

test "a card is centered on the nearest side of its anchor" {
  expect areas([request_at(200, 85)]) == [Rect { left: 150, top: 20, right: 250, bottom: 70 }]
  expect areas([request_at(200, 115)]) == [Rect { left: 150, top: 130, right: 250, bottom: 180 }]
}

test "a card that's as well off elsewhere makes way for a later one" {
  expect areas([request_at(200, 100), request_at(200, 81)]).map(area => area.top) == [130, 20]
}

test "the last request is the one that's left out" {
  requests = [request_at(200, 85, 390), request_at(200, 115, 380), request_at(100, 85, 370)]
  expect areas(requests).map(area => area.width()) == [390, 380]
}

type Across = Int where 0 <= it <= 400
type Down = Int where 80 <= it <= 120

test "each request gets one card at most, and no leader runs under another" (
  anchors: [(Across, Down); 5],
) {
  layout =
    place(Scene { bounds, obstacles: [wall], bars: [] }, anchors.map(((x, y)) => request_at(x, y)))
  expect layout.cards.size >= 2
  for card in layout.cards {
    expect (card.leader.from.x, card.leader.from.y) == anchors[card.request]
    expect layout.cards.count(other => other.request == card.request) == 1
    expect layout.cards.count(other => card.leader.meets(other.area)) == 1
  }
}

test "the best remark gets a card if there's one gap that's just large enough" (
  x: Across,
  y: Down,
) {
  (left, top) = (each(0, 150, 300), each(0, 150))
  obstacles = [
    Rect { ..bounds, right: left - 1 },
    Rect { ..bounds, left: left + 101 },
    Rect { ..bounds, bottom: top - 1 },
    Rect { ..bounds, top: top + 51 },
  ]
  layout = place(Scene { bounds, obstacles, bars: [] }, [request_at(x, y), request_at(left, top)])
  expect layout.cards.map(card => (card.request, card.area))
    == [(0, Rect { left, top, right: left + 100, bottom: top + 50 })]
}
