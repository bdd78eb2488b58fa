import ./fixtures { rainy }
import ./station { Rain }

table Sky | rain: Rain? | letter: Char {
  dry     | 0           | '.'
  wet     | 0.001       | 'w'
  unread  | none        | '?'
}

// Each letter is a day, from day number 0 on.
fn station_of(days: Str) -> Station {
  var rows = Map<Date, station.Day>()
  for number, letter in days.char_list() {
    sky = Sky.all.first_where(other => other.letter == letter) else panic("it's a kind of sky")
    rows[Date.from_day_number(number)] = rainy(sky.rain)
  }

  Station.of(rows)
}

// Returns the length of the last dry spell, where looking back stopped, and whether at a gap.
fn last_spell(days: Str) -> (Int, Int, Bool)? {
  spell = try dry_spell_through(station_of(days), Date.from_day_number(days.size - 1))
  (spell.days(), spell.since.date.day_number(), spell.since.is_at_least)
}

// A run that's as long counts from its own last day, even if it follows a gap.
expect last_spell("w...w..w...") == (3, 3, false)
expect last_spell("w.....ww...") == (3, 5, false)
expect last_spell("w?...w...") == (3, 4, false)

// A shorter one after a gap, or at the file's start, might have been longer.
expect last_spell("w...?..w.w...") == (3, 7, true)
expect last_spell("..w.w...") == (3, 2, true)
expect last_spell("w...w?w...") == (3, 6, true)

expect last_spell(each("w...w?...", "...", "w...w", "w...?")) is none

test "no run as long ended since, whatever fell on the days with no reading" (skies: List<Sky>) {
  days = skies.map(sky => "{sky.letter}").join("") + "w.."
  (_, since, _) = last_spell(days) else panic("it follows a wet day")

  // The worst case is that they were all dry, and so were the days before the file.
  driest = ".." + days.replace("?", ".")
  expect not driest[since + 2..driest.size - 2].contains("..")
}
