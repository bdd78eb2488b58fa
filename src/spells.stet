// Decides which remarks are about the same spell of weather.
import time { Date }
import ./almanac { Almanac, stands_out }
import ./calendar { new_year }
import ./records { Extreme, Side }
import ./remarks { Remark }
import ./station { Gauge }

// A thermometer that has given no reading for longer than this is taken to be out of service.
const max_gap_days = 7

// These five say what claims mean by a spell. They follow README.md and NOTES.md, and are kept
// apart from the code below, which they check.
spec fn is_in_gap(almanac: Almanac, gauge: Gauge, date: Date) -> Bool {
  almanac.station.on(date).temperature(gauge) is none
    and any number in date.day_number() - 7..date.day_number() {
      almanac.station.day(number).temperature(gauge) is not none
    }
}

spec fn is_quiet(almanac: Almanac, side: Side, date: Date) -> Bool {
  day = almanac.station.on(date)
  is_read = (day.high is not none or day.low is not none)
    and not is_in_gap(almanac, :high, date)
    and not is_in_gap(almanac, :low, date)
  match side {
    :warm => is_read
      and not stands_out(almanac, :warm_day, date)
      and not stands_out(almanac, :warm_night, date)
    :cold => is_read
      and not stands_out(almanac, :cold_day, date)
      and not stands_out(almanac, :cold_night, date)
    :wet => day.rain is some(depth) and depth == 0
    :dry => false
  }
}

// Says that the day with this number and the next one are both in the year so far, and both quiet.
spec fn is_lull(almanac: Almanac, side: Side, number: Int) -> Bool {
  new_year(almanac.through).day_number() <= number < almanac.through.day_number()
    and is_quiet(almanac, side, Date.from_day_number(number))
    and is_quiet(almanac, side, Date.from_day_number(number + 1))
}

spec fn side_of(remark: Remark) -> Side {
  match remark.fact {
    :day(extreme, _, _) | :streak(extreme, _) => match extreme {
      :warm_day | :warm_night => :warm
      :cold_day | :cold_night => :cold
      :wet_day => :wet
    }
    :monthly(..) => :wet
    :dry_spell(_) => :dry
  }
}

// A dry spell has only one remark, on its last day, so it needs no lulls to set it apart.
pub spec fn share_a_spell(almanac: Almanac, a: Remark, b: Remark) -> Bool {
  first = min(a.date.day_number(), b.date.day_number())
  last = max(a.date.day_number(), b.date.day_number())
  a.date == b.date
    or (side_of(a) == side_of(b)
      and side_of(a) is not :dry
      and every number in first + 1..last { not is_lull(almanac, side_of(a), number) })
}

// Says whether the day has a reading from each thermometer that's in service, and from at least
// one.
fn is_fully_read(almanac: Almanac, date: Date) -> Bool {
  claim result
    == (almanac.station.on(date).has_temperature()
      and not is_in_gap(almanac, :high, date)
      and not is_in_gap(almanac, :low, date))

  day = almanac.station.on(date)
  if not day.has_temperature() { return false }
  for number in date.day_number() - max_gap_days..date.day_number() {
    past = almanac.station.day(number)
    if day.high is none and past.high is not none { return false }
    if day.low is none and past.low is not none { return false }
  }

  true
}

// A day lets up if it's known that neither its high nor its low is beyond normal on this side, or
// for a wet spell, that no rain fell.
fn lets_up(almanac: Almanac, side: Side, date: Date) -> Bool {
  claim result == is_quiet(almanac, side, date)

  match side {
    :warm | :cold => is_fully_read(almanac, date)
      and not Extreme.all.any(
        extreme => extreme.side == side and almanac.is_beyond_normal(extreme, date)
      )
    :wet => almanac.station.on(date).rain == 0
    :dry => false
  }
}

// Returns the day numbers on which the weather lets up, and does again the next day.
fn lulls(almanac: Almanac, side: Side) -> List<Int> {
  claim every number: Int { result.has(number) == is_lull(almanac, side, number) }

  dates = almanac.dates()
  var found = List<Int>()
  for index in 1..dates.size {
    invariant every number: Int {
      found.has(number)
        == (is_lull(almanac, side, number)
          and number < new_year(almanac.through).day_number() + index - 1)
    }

    if lets_up(almanac, side, dates[index - 1]) and lets_up(almanac, side, dates[index]) {
      found.push(dates[index - 1].day_number())
    }
  }

  found
}

// Only a lull ends a spell, so neither one mild day nor any number of missing ones can.
pub type Spells { warm_lulls: List<Int>, cold_lulls: List<Int>, wet_lulls: List<Int> }

pub spec fn Spells.describes(self, almanac: Almanac) -> Bool {
  every a: Remark {
    every b: Remark { @are_same(a, b) == share_a_spell(almanac, a, b) }
  }
}

pub fn Spells.of(almanac: Almanac) -> Spells {
  claim result.describes(almanac)

  Spells {
    warm_lulls: lulls(almanac, :warm),
    cold_lulls: lulls(almanac, :cold),
    wet_lulls: lulls(almanac, :wet),
  }
}

// A day that is both very warm and very cold, or very wet too, is still one piece of weather.
pub fn Spells.are_same(self, a: Remark, b: Remark) -> Bool {
  if a.side() != b.side() { return a.date == b.date }
  first = min(a.date.day_number(), b.date.day_number())
  last = max(a.date.day_number(), b.date.day_number())
  match a.side() {
    :warm => not @warm_lulls.any(lull => first < lull < last)
    :cold => not @cold_lulls.any(lull => first < lull < last)
    :wet => not @wet_lulls.any(lull => first < lull < last)
    :dry => a.date == b.date
  }
}

// The harm that a slip would do: two callouts about one heat wave. However long it is, it stays one
// spell if each of its days has a high or a low that stands out on that side, or has no readings.
pub proof fn an_unbroken_wave_is_one_spell(almanac: Almanac, a: Remark, b: Remark) {
  require side_of(a) is :warm | :cold
  require side_of(a) == side_of(b) and a.date.day_number() <= b.date.day_number()
  require every date: Date {
    if a.date.day_number() < date.day_number() < b.date.day_number() {
      not almanac.station.on(date).has_temperature() or any extreme: Extreme {
        extreme.side == side_of(a) and stands_out(almanac, extreme, date)
      }
    }
  }

  claim share_a_spell(almanac, a, b) and share_a_spell(almanac, b, a)
}

// The same harm, from gaps in the file. If `gappy` has lost some of the year's readings, but never
// more than a week's highs or lows in a row, then whatever was one spell in `full` still is.
pub proof fn short_gaps_never_split_a_spell(full: Almanac, gappy: Almanac, a: Remark, b: Remark) {
  require side_of(a) is :warm | :cold
  require gappy.normals == full.normals and gappy.through == full.through
  require every date: Date {
    every gauge: Gauge {
      if gappy.station.on(date).temperature(gauge) is some(value) {
        full.station.on(date).temperature(gauge) == value
      } else if gappy.shows(date) {
        any number in date.day_number() - 7..date.day_number() {
          gappy.station.day(number).temperature(gauge) is not none
        }
      }
    }
  }

  claim if share_a_spell(full, a, b) { share_a_spell(gappy, a, b) }
}

// The same harm for rain: two callouts about one storm. It takes two dry days in a row to split it.
pub proof fn unbroken_rain_is_one_spell(almanac: Almanac, a: Remark, b: Remark) {
  require side_of(a) is :wet and side_of(b) is :wet
  require a.date.day_number() <= b.date.day_number()
  require every number in a.date.day_number()..b.date.day_number() {
    almanac.station.day(number).rain != 0 or almanac.station.day(number + 1).rain != 0
  }

  claim share_a_spell(almanac, a, b) and share_a_spell(almanac, b, a)
}

// However many rain readings `gappy` has lost, whatever was one wet spell in `full` still is.
pub proof fn gaps_never_split_a_wet_spell(full: Almanac, gappy: Almanac, a: Remark, b: Remark) {
  require side_of(a) is :wet and gappy.through == full.through
  require every date: Date {
    if gappy.station.on(date).rain is some(depth) { full.station.on(date).rain == depth }
  }

  claim if share_a_spell(full, a, b) { share_a_spell(gappy, a, b) }
}
