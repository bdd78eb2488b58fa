// Finds empty space for cards, each near the point that it's about.
import random
import ./geometry { Point, Rect, Segment }

// Cards are tried at every multiple of `grid_step`, and keep `gap` away from each other.
const grid_step = 10
const gap = 12

// A leader's cost is its length, plus these.
const bar_crossing_cost = 25
const leader_crossing_cost = 600
const blocking_cost = 1000

// The search for room for one more card gives up after this many moves.
const max_moves = 200

// `obstacles` may never be covered. `bars` are within them, and leaders would rather not cross
// those.
pub data Scene { bounds: Rect, obstacles: List<Rect>, bars: List<Rect> }

// An anchor that's out in the open has an `approach`, which other cards would rather not cover,
// since that would shut its leader in.
pub data Request { anchor: Point, width: Int, height: Int, approach: Rect? = none }

// `request` is an index into the requests. The leader runs from the anchor to the card's edge.
pub data Card { request: Size, area: Rect, leader: Segment, cost: Int }

fn Scene.has_room(self, area: Rect) -> Bool {
  @bounds.holds(area) and not @obstacles.any(obstacle => obstacle.meets(area))
}

pub type Layout { pub readonly scene: Scene, pub readonly cards: List<Card> = [] }
  claim every card in @cards { is_inside(card.area, @scene.bounds) }
  claim every card in @cards {
    every obstacle in @scene.obstacles { are_apart(card.area, obstacle) }
  }
  claim every later in 0..@cards.size {
    every earlier in 0..later { are_apart(@cards[earlier].area, @cards[later].area) }
  }

pub spec fn is_inside(area: Rect, bounds: Rect) -> Bool {
  area.left >= bounds.left
    and area.right <= bounds.right
    and area.top >= bounds.top
    and area.bottom <= bounds.bottom
}

pub spec fn are_apart(a: Rect, b: Rect) -> Bool {
  a.right < b.left or b.right < a.left or a.bottom < b.top or b.bottom < a.top
}

// Says that the card has the size that its request asked for, and a leader from its anchor.
pub spec fn answers(card: Card, requests: [Request]) -> Bool {
  requests.get(card.request) is some(request) and fits(card, request)
}

spec fn fits(card: Card, request: Request) -> Bool {
  card.area.right - card.area.left == request.width
    and card.area.bottom - card.area.top == request.height
    and card.leader.from == request.anchor
}

spec fn is_offered(card: Card, all_choices: [List<Card>]) -> Bool {
  any options in all_choices { options.has(card) }
}

// Adds the card, unless it or its leader would get in another's way.
fn Layout.try_add(edit self, card: Card) -> Bool {
  if @cards.any(other => clash(card, other)) or not @scene.has_room(card.area) { return false }
  @cards.push(card)
  true
}

fn clash(a: Card, b: Card) -> Bool {
  a.area.grown(gap).meets(b.area)
    or a.leader.meets(b.area.grown(gap / 2))
    or b.leader.meets(a.area.grown(gap / 2))
}

pub fn Layout.cost(self) -> Int {
  @cards.sum(
    card => card.cost
      + leader_crossing_cost * @cards.count(other => card.leader.crosses(other.leader)) / 2
  )
}

// Returns every place where the card would fit if it were alone, cheapest first.
fn choices(scene: Scene, index: Size, request: Request, approaches: [Rect]) -> List<Card> {
  claim every card in result { card.request == index and fits(card, request) }

  var found = List<Card>()
  for left in scene.bounds.left..=scene.bounds.right - request.width by grid_step {
    for top in scene.bounds.top..=scene.bounds.bottom - request.height by grid_step {
      area = Rect { left, top, right: left + request.width, bottom: top + request.height }
      if not scene.has_room(area) { continue }

      // Where the leader is as short either way, a card looks best centered on it.
      leader = Segment { from: request.anchor, to: area.nearest(request.anchor) }
      off_center = ((area.left + area.right) / 2 - request.anchor.x).abs()
      crossings = scene.bars.count(bar => leader.meets(bar))
      blocked = approaches.count(other => other != request.approach and other.meets(area))
      cost =
        leader.length() + off_center / 4 + crossings * bar_crossing_cost + blocked * blocking_cost
      found.push(Card { request: index, area, leader, cost })
    }
  }

  found.sorted_by(card => card.cost)
}

// Gives each request in `order` its cheapest choice that's still free.
fn first_come(scene: Scene, all_choices: [List<Card>], order: [Size]) -> Layout {
  claim result.scene == scene and every card in result.cards { is_offered(card, all_choices) }

  var layout = Layout { scene }
  for request in order {
    for card in all_choices[request] {
      if layout.try_add(card) { break }
    }
  }

  layout
}

// Earlier requests matter more. One that finds no room after them is left out.
pub fn place(scene: Scene, requests: [Request]) -> Layout {
  // Layout's claims are about its own scene, so that has to be the one that was given.
  claim result.scene == scene
  claim every card in result.cards { answers(card, requests) }

  approaches = requests.filter_map(request => request.approach)
  all_choices =
    List.filled_by(requests.size, index => choices(scene, index, requests[index], approaches))
  var best = first_come(scene, all_choices, List.filled_by(requests.size, index => index))

  // A leader from the open is easily shut in, though there's room to spare, so those get more
  // tries.
  if not approaches.is_empty() {
    while with_one_more(best, all_choices) is some(fuller) { best = fuller }
  }

  while improved(best, all_choices) is some(better) { best = better }
  best
}

// Tries to add the best request that's left out, and keep the rest. It takes a place that upsets
// the fewest others, and those that it puts out do the same in turn. Chance settles ties, with a
// fixed seed, or two cards could trade one place forever.
fn with_one_more(layout: Layout, all_choices: [List<Card>]) -> Layout? {
  claim if result is some(found) {
    found.scene == layout.scene and every card in found.cards { is_offered(card, all_choices) }
  }

  left_out = try List
    .filled_by(all_choices.size, index => Size(index))
    .first_where(request => not layout.cards.any(card => card.request == request))
  var cards = copy layout.cards, waiting: List<Size> = [left_out], rng = random.new(1)
  for _ in 0..max_moves {
    request = waiting.pop() else return tidied(layout.scene, all_choices, cards)
    ranked =
      all_choices[request].map(choice => (cards.count(other => clash(choice, other)), rng.float()))
    card = all_choices[request][try ranked.find_min_by(rank => rank)]
    waiting.append(cards.filter(other => clash(card, other)).map(other => other.request))
    cards.retain(other => not clash(card, other))
    cards.push(card)
  }

  none
}

// Moves each card in turn to its cheapest choice that's free.
fn tidied(scene: Scene, all_choices: [List<Card>], cards: [Card]) -> Layout {
  claim result.scene == scene and every card in result.cards { is_offered(card, all_choices) }

  var layout = Layout { scene }
  for index, card in cards {
    for choice in all_choices[card.request] {
      if not cards[index + 1..].any(other => clash(choice, other)) and layout.try_add(choice) {
        break
      }
    }
  }

  layout
}

// An early card can take the only good place for a later one, so this lets each try going first.
fn improved(layout: Layout, all_choices: [List<Card>]) -> Layout? {
  claim if result is some(better) {
    better.scene == layout.scene
      and better.cards.size == layout.cards.size
      and every card in better.cards { is_offered(card, all_choices) }
  }

  order = layout.cards.map(card => card.request)
  for request in order {
    trial =
      first_come(layout.scene, all_choices, [request] + order.filter(other => other != request))
    if trial.cards.size == order.size and trial.cost() < layout.cost() { return trial }
  }

  none
}
