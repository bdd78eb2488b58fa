// Decides which remarks are about the same spell of weather.
import time { Date }
import ./almanac { Almanac }
import ./records { Extreme, Side }
import ./remarks { Remark }

// A day lets up if it has a reading, and neither its high nor its low is beyond normal on this
// side.
fn lets_up(almanac: Almanac, side: Side, date: Date) -> Bool {
  almanac.station.on(date).has_temperature()
    and not Extreme.all.any(
      extreme => extreme.side == side and almanac.is_beyond_normal(extreme, date)
    )
}

// Returns the day numbers on which the weather lets up, and does again the next day.
fn lulls(almanac: Almanac, side: Side) -> List<Int> {
  dates = almanac.dates()
  var found = List<Int>()
  for index in 1..dates.size {
    if lets_up(almanac, side, dates[index - 1]) and lets_up(almanac, side, dates[index]) {
      found.push(dates[index - 1].day_number())
    }
  }

  found
}

// Only a lull ends a spell, so neither one mild day nor any number of missing ones can.
pub type Spells { warm_lulls: List<Int>, cold_lulls: List<Int> }

pub fn Spells.of(almanac: Almanac) -> Spells {
  Spells { warm_lulls: lulls(almanac, :warm), cold_lulls: lulls(almanac, :cold) }
}

// A day that is both very warm and very cold is still one piece of weather.
pub fn Spells.are_same(self, a: Remark, b: Remark) -> Bool {
  if a.extreme.side != b.extreme.side { return a.date == b.date }
  first = min(a.date.day_number(), b.date.day_number())
  last = max(a.date.day_number(), b.date.day_number())
  match a.extreme.side {
    :warm => not @warm_lulls.any(lull => first < lull < last)
    :cold => not @cold_lulls.any(lull => first < lull < last)
  }
}
