// Helpers that the other tests share.
import time { Date }
import ./almanac { Almanac }
import ./normals { Years }
import ./station { Day, Station }

pub fn date(text: Str) -> Date { Date.parse(text) else panic("a test's date is well formed") }

pub const mild = Day { high: 60, low: 40, rain: 0.1 }

// Returns a station where every day from 2000 through 2024 was mild, apart from `changes`.
pub fn mild_station(changes: [(Text, Day)]) -> Station {
  var rows = Map.of(date("2000-01-01").through(date("2024-12-31")), day => (day, mild))
  for (text, day) in changes { rows[date(text)] = day }
  Station.of(rows)
}

// Returns the same change for each day from `first` through `last`.
pub fn days(first: Str, last: Str, day: Day) -> List<(Text, Day)> {
  date(first).through(date(last)).map(each_date => ("{each_date}", day))
}

// The normals come from 2000 and 2001, so they stay at 60 and 40 whatever happens later.
pub fn mild_almanac(changes: [(Text, Day)], through: Str = "2024-12-31") -> Almanac {
  Almanac.of(mild_station(changes), :us, date(through), Years { first: 2000, last: 2001 })
}

// Returns the words of a picture's texts of this class, in the order that they're drawn.
pub fn labels(picture: Str, class: Str) -> List<Text> {
  picture.lines().filter_map(line => {
    (_, rest) = (try line.strip_prefix("<text class='{class}' ")).cut('>')
    Text(try (try rest).strip_suffix("</text>"))
  })
}
