// Finds runs of dry days, and how long it has been since one lasted as long.
import time { Date, DayNumber }
import ./records { Since }
import ./station { Station }

// No other run as long ended after `since`. Its date is the last day of one that did, or the first
// wet day after a missing reading.
pub data DrySpell { first: Date, last: Date, since: Since }

pub fn DrySpell.days(self) -> Int { time.days_between(@first, @last) + 1 }

// Says that every day with a number in `from..to` has a reading of no rain.
pub spec fn is_dry_run(station: Station, from: Int, to: Int) -> Bool {
  every number in from..to { station.day(number).rain == 0 }
}

spec fn is_wet(station: Station, number: Int) -> Bool {
  station.day(number).rain is some(depth) and depth > 0
}

// Says that every day in `from..to` has a reading, and that none is the last of `days` dry ones.
spec fn has_no_rival(station: Station, days: Int, from: Int, to: Int) -> Bool {
  every number in from..to {
    station.day(number).rain is not none and not is_dry_run(station, number + 1 - days, number + 1)
  }
}

// Says that `since` is where looking back from the day `from` for `days` dry ones has to stop.
spec fn is_stop(station: Station, from: Int, days: Int, since: Since) -> Bool {
  stop = since.date.day_number()
  stop <= from
    and has_no_rival(station, days, stop + 1, from + 1)
    and if since.is_at_least {
      is_wet(station, stop) and any gap in stop - days..stop {
        station.day(gap).rain is none and is_dry_run(station, gap + 1, stop)
      }
    } else {
      is_dry_run(station, stop + 1 - days, stop + 1)
    }
}

// Says that the spell is a run of dry days that follows a wet one, and that `since` is right.
pub spec fn is_dry_spell(station: Station, spell: DrySpell) -> Bool {
  first = spell.first.day_number()
  days = spell.last.day_number() - first + 1
  days > 0
    and is_dry_run(station, first, first + days)
    and is_wet(station, first - 1)
    and is_stop(station, first - 1, days, spell.since)
}

// Returns the dry days that lead up to `last`. It's none if there are none, or if they follow a
// missing reading, since nothing is then known of how they compare.
pub fn dry_spell_through(station: Station, last: Date) -> DrySpell? {
  claim every spell: DrySpell {
    (result == spell) == (spell.last == last and is_dry_spell(station, spell))
  }

  var first = last.day_number() + 1
  while station.day(first - 1).rain == 0 {
    invariant first <= last.day_number() + 1 and is_dry_run(station, first, last.day_number() + 1)

    first -= 1
  }

  days = last.day_number() + 1 - first
  if days == 0 or station.day(first - 1).rain is none { return none }

  since = look_back(station, first - 1, days)
  DrySpell { first: Date.from_day_number(first), last, since }
}

// Goes back from the wet day `from` until it has met `days` dry ones in a row, or a missing
// reading.
fn look_back(station: Station, from: DayNumber, days: Size) -> Since {
  proved require days > 0 and is_wet(station, from)
  claim is_stop(station, from, days, result)

  // There's no other place to stop.
  claim every since: Since {
    if is_stop(station, from, days, since) { result == since }
  }

  // `wet` is the earliest wet day so far, and those from `number` up to it were dry.
  var wet = from, number = from
  while wet - number < days {
    invariant is_dry_run(station, number, wet) and has_no_rival(station, days, wet, from + 1)

    depth = station.day(number - 1).rain
      else return Since { date: Date.from_day_number(wet), is_at_least: true }
    number -= 1
    if depth > 0 { wet = number }
  }

  Since { date: Date.from_day_number(wet - 1), is_at_least: false }
}

// The harm that a slip would do: calling a spell the longest in years, when a gap in the file hid
// one as long. Whatever `full` has for the missing readings, none ended after `since`.
pub proof fn no_gap_hides_a_rival(station: Station, full: Station, spell: DrySpell, end: Int) {
  require is_dry_spell(station, spell)
  require every number: Int {
    if station.day(number).rain is some(depth) { full.day(number).rain == depth }
  }

  require spell.since.date.day_number() < end < spell.first.day_number()
  claim not is_dry_run(full, end - (spell.last.day_number() - spell.first.day_number()), end + 1)
}
