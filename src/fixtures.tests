// Helpers that the other tests share.
import time { Date }
import ./station { Day, Station }

pub fn date(text: Str) -> Date { Date.parse(text) else panic("a test's date is well formed") }

pub const mild = Day { high: 60, low: 40, rain: 0.1 }

// Returns a station where every day from 2000 through 2024 was mild, apart from `changes`.
pub fn mild_station(changes: [(Text, Day)]) -> Station {
  var rows = Map.of(date("2000-01-01").through(date("2024-12-31")), day => (day, mild))
  for (text, day) in changes { rows[date(text)] = day }
  Station.of(rows)
}
