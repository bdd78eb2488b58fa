// Turns the chosen remarks into cards on the picture.
import markup
import time { Date }
import ./almanac { Almanac }
import ./calendar { Slot, slot_of }
import ./geometry { Point, Rect }
import ./placement { Card, Layout, Request, Scene, are_apart, is_inside }
import ./plot { Plot, left_of, slot_width, temperature_panel }
import ./rain_chart { RainPlot }
import ./records { Topic }
import ./remarks { Remark }
import ./svg { pixel, text_width }
import ./wording { Words, describe }

const headline_size = 26
const detail_size = 20
const padding = 14
const card_height = 98

// Cards keep this far from the weather.
const clearance = 14

// Where the seasons are strong, the arch of the year leaves room enough. Where they aren't, the
// weather has to be squeezed, until a row of cards fits above it and below.
const headrooms = [20, 60, card_height + clearance + 16]
const squeeze_cost = 10

pub data Arrangement { plot: Plot, rain: RainPlot, layout: Layout }

// Says that each card is in the temperature panel, and clear of the area for every date's weather
// on the plot that will be drawn.
spec fn covers_nothing(arrangement: Arrangement) -> Bool {
  every card in arrangement.layout.cards {
    is_inside(card.area, temperature_panel) and every slot in 0..arrangement.plot.columns.size {
      are_apart(card.area, arrangement.plot.extent(slot))
    }
  }
}

// Returns the arrangement with the most cards, and then the best mix of short leaders and tall
// bars.
pub fn arrange(almanac: Almanac, chosen: [Remark]) -> Arrangement {
  claim covers_nothing(result)

  tallest = Plot.of(almanac, 0)
  rain = RainPlot.of(almanac)
  trials =
    headrooms.map(headroom => arrange_on(Plot { ..copy tallest, headroom }, rain, almanac, chosen))
  trials.min_by(
    trial => (-trial.layout.cards.size, trial.layout.cost() + squeeze_cost * trial.plot.headroom)
  ) else panic("there are headrooms to try")
}

fn arrange_on(view: Plot, rain: RainPlot, almanac: Almanac, chosen: [Remark]) -> Arrangement {
  claim covers_nothing(result)

  requests = requests_for(view, rain, almanac, chosen)
  Arrangement { plot: view, rain, layout: placement.place(scene_of(view), requests) }
}

// A rain card is placed around the point where its leader comes up into the chart.
fn requests_for(view: Plot, rain: RainPlot, almanac: Almanac, chosen: [Remark]) -> List<Request> {
  var requests = List<Request>(), lanes = List<Int>()
  for remark in chosen {
    width = card_width(describe(remark, almanac.through, almanac.units))
    match remark.measure() {
      :temperature(gauge) => {
        degrees = almanac.station.on(remark.date).temperature(gauge)
          else panic("a remark's date has its reading")
        anchor = view.point(slot_of(remark.date), degrees)
        requests.push(Request { anchor, width, height: card_height })
      }
      :rain => {
        x = rain.lane(remark.date, lanes)
        lanes.push(x)
        anchor = Point { x, y: temperature_panel.bottom }
        approach = Rect { left: x, top: anchor.y - card_height, right: x, bottom: anchor.y }
        requests.push(Request {
          anchor,
          width,
          height: card_height,
          approach: approach.grown(clearance),
        })
      }
    }
  }

  requests
}

// Returns the corners of a card's leader, which begins at its ring.
fn Arrangement.leader(self, card: Card, remark: Remark) -> List<Point> {
  ends: List<Point> = [card.leader.from, card.leader.to]
  match remark.measure() {
    :temperature(_) => ends
    :rain => @rain.track(remark.date, card.leader.from.x) + ends
  }
}

fn card_width(words: Words) -> Int {
  details = max(text_width(words.detail, detail_size), text_width(words.context, detail_size))
  max(text_width(words.headline, headline_size), details) + 2 * padding
}

fn scene_of(view: Plot) -> Scene {
  claim result.bounds == temperature_panel and result.obstacles.size == view.columns.size
  claim every slot, obstacle in result.obstacles { is_inside(view.extent(slot), obstacle) }

  var obstacles = List<Rect>(), bars = List<Rect>()
  for slot, column in view.columns {
    obstacles.push(view.extent(slot).grown(clearance))
    if column.day.high is some(high) and column.day.low is some(low) {
      bars.push(view.span(slot, high, low))
    }
  }

  Scene { bounds: temperature_panel, obstacles, bars }
}

// Leaders and shading go behind the bars and the rain, so that they hide no reading.
pub fn draw_behind(almanac: Almanac, arrangement: Arrangement, chosen: [Remark]) -> Html {
  var parts = List<Html>()
  for card in arrangement.layout.cards {
    remark = chosen[card.request]
    parts.push(svg.polyline("leader", arrangement.leader(card, remark)))
    parts.push(shading(almanac, arrangement.plot, remark))
  }

  "{parts}"
}

// A streak's days are shaded behind their bars, and a dry spell's in the rain panel.
fn shading(almanac: Almanac, view: Plot, remark: Remark) -> Html {
  match remark.fact {
    :streak(extreme, streak) => {
      var parts = List<Html>()
      for slot in first_slot(almanac, streak.first)..=slot_of(streak.last) {
        parts.push(svg.rect("streak {extreme.side.name}", view.extent(slot)))
      }

      "{parts}"
    }
    :dry_spell(spell) => svg.rect(
      "drought dry",
      rain_chart.band(first_slot(almanac, spell.first), slot_of(spell.last)),
    )
    :day(..) | :monthly(..) => ""
  }
}

// A run of days may have begun in an earlier year, and the picture has only this one.
fn first_slot(almanac: Almanac, first: Date) -> Slot {
  slot_of(max(first, calendar.new_year(almanac.through)))
}

// Draws the cards and the rings for one topic.
pub fn draw(almanac: Almanac, arrangement: Arrangement, chosen: [Remark], topic: Topic) -> Html {
  var parts = List<Html>()
  for card in arrangement.layout.cards {
    remark = chosen[card.request]
    if remark.measure().topic() != topic { continue }
    ring = arrangement.leader(card, remark)[0]
    words = describe(remark, almanac.through, almanac.units)
    parts.push(draw_card(card, ring, remark.side().name, words))
  }

  "{parts}"
}

fn draw_card(card: Card, ring: Point, side: Str, words: Words) -> Html {
  x = card.area.left + padding
  y = card.area.top
  parts: List<Html> = [
    svg.circle("halo", ring, 10),
    svg.circle("anchor {side}-edge", ring, 10),
    svg.rect("card {side}-edge", card.area),
    svg.text("headline {side}", x, y + 33, words.headline),
    svg.text("detail", x, y + 60, words.detail),
    svg.text("context", x, y + 85, words.context),
  ]
  "<g>{parts}</g>\n"
}
