const bounds = Rect { left: 0, top: 0, right: 400, bottom: 200 }
const wall = Rect { left: 0, top: 80, right: 400, bottom: 120 }

fn request_at(x: Int, y: Int, width: Int = 100) -> Request {
  Request { anchor: Point { x, y }, width, height: 50 }
}

fn areas(requests: [Request]) -> List<Rect> {
  layout = place(Scene { bounds, obstacles: [wall], bars: [] }, requests)
  layout.cards.sorted_by(card => card.request).map(card => card.area)
}

test "a card is centered on the nearest side of its anchor" {
  expect areas([request_at(200, 85)]) == [Rect { left: 150, top: 20, right: 250, bottom: 70 }]
  expect areas([request_at(200, 115)]) == [Rect { left: 150, top: 130, right: 250, bottom: 180 }]
}

test "a card that's as well off elsewhere makes way for a later one" {
  expect areas([request_at(200, 100), request_at(200, 81)]).map(area => area.top) == [130, 20]
}

test "the last request is the one that's left out" {
  requests = [request_at(200, 85, 390), request_at(200, 115, 380), request_at(100, 85, 370)]
  expect areas(requests).map(area => area.width()) == [390, 380]
}

test "a card leaves another's approach open, though it would be nearer on top of it" {
  approach = Rect { left: 200, top: 130, right: 220, bottom: 200 }
  expect areas([request_at(190, 115), request_at(210, 180)]).size == 1
  expect areas([request_at(190, 115), Request { ..request_at(210, 180), approach }]).size == 2
}

test "a request that's shut in moves the others, if they still find room" {
  niche = Rect { left: 0, top: 0, right: 99, bottom: 200 }
  scene = Scene {
    bounds,
    obstacles: [Rect { ..wall, top: 0 }, Rect { ..bounds, top: 190 }, niche],
    bars: [],
  }

  shut_in = Request { ..request_at(50, 150), approach: niche }
  expect place(scene, [request_at(150, 115), Request { ..shut_in, approach: none }]).cards.size == 1
  expect place(scene, [request_at(150, 115), shut_in]).cards.size == 2
}

type Across = Int where 0 <= it <= 400
type Down = Int where 80 <= it <= 120

test "each request gets one card at most, and no leader runs under another" (
  anchors: [(Across, Down); 5],
) {
  layout =
    place(Scene { bounds, obstacles: [wall], bars: [] }, anchors.map(((x, y)) => request_at(x, y)))
  expect layout.cards.size >= 2
  for card in layout.cards {
    expect (card.leader.from.x, card.leader.from.y) == anchors[card.request]
    expect layout.cards.count(other => other.request == card.request) == 1
    expect layout.cards.count(other => card.leader.meets(other.area)) == 1
  }
}

test "the best remark gets a card if there's one gap that's just large enough" (
  x: Across,
  y: Down,
) {
  (left, top) = (each(0, 150, 300), each(0, 150))
  obstacles = [
    Rect { ..bounds, right: left - 1 },
    Rect { ..bounds, left: left + 101 },
    Rect { ..bounds, bottom: top - 1 },
    Rect { ..bounds, top: top + 51 },
  ]
  layout = place(Scene { bounds, obstacles, bars: [] }, [request_at(x, y), request_at(left, top)])
  expect layout.cards.map(card => (card.request, card.area))
    == [(0, Rect { left, top, right: left + 100, bottom: top + 50 })]
}
