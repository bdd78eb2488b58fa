// Helpers that the other tests share.
import math { tau }
import random
import time { Date }
import ./almanac { Almanac }
import ./normals { Years }
import ./station { Day, Degrees, Depth, Rain, Station, Temperature }

pub fn date(text: Str) -> Date { Date.parse(text) else panic("a test's date is well formed") }

pub const mild = Day { high: 60, low: 40, rain: 0.1 }

// Returns a station where every day from 2000 through 2024 was mild, apart from `changes`.
pub fn mild_station(changes: [(Text, Day)]) -> Station {
  var rows = Map.of(date("2000-01-01").through(date("2024-12-31")), day => (day, mild))
  for (text, day) in changes { rows[date(text)] = day }
  Station.of(rows)
}

// Returns the same change for each day from `first` through `last`.
pub fn days(first: Str, last: Str, day: Day) -> List<(Text, Day)> {
  date(first).through(date(last)).map(each_date => ("{each_date}", day))
}

// The normals come from 2000 and 2001, so they stay at 60 and 40 whatever happens later. Each
// month of 2004 had an extra tenth of an inch, or every mild month would tie its rain record.
pub fn mild_almanac(changes: [(Text, Day)], through: Str = "2024-12-31") -> Almanac {
  showers = List.filled_by(12, index => ("2004-{(index + 1).zero_pad(2)}-28", rainy(0.2)))
  Almanac.of(mild_station(showers + changes), :us, date(through), Years { first: 2000, last: 2001 })
}

// Returns six or seven years of seasons and lingering weather, in half degrees so that there are
// ties. The last, which is a leap year or a common one, has gaps and may not be over.
pub fn drawn_almanac(seed: Int) -> Almanac {
  var rng = random.new(seed), rows = Map<Date, Day>(), air_mass = 0.0
  year = 2023 + rng.below(2)
  gaps = if rng.chance(0.5) { 0.0 } else { 0.08 }
  for day in date("2017-01-01").through(date("{year}-12-31")) {
    air_mass = 0.75 * air_mass + 4.0 * rng.normal()
    mean = 50.0 - 25.0 * (tau * F64(day.day_of_year()) / 365.25).cos() + air_mass
    high = half_degrees(mean + 4.0 + 8.0 * rng.float())
    low = half_degrees(mean - 4.0 - 8.0 * rng.float())
    may_be_missing = day.year == year and day.day_of_year() > 1
    if may_be_missing and rng.chance(gaps) { continue }
    rows[day] = Day {
      high: if may_be_missing and rng.chance(gaps) { none } else { high },
      low: if may_be_missing and rng.chance(gaps) { none } else { low },
    }
  }

  last = date("{year}-12-31").day_number() - (if rng.chance(0.5) { 0 } else { rng.below(365) })
  Almanac.of(Station.of(rows), :us, Date.from_day_number(last))
}

// Returns the same year with rain, in few sizes so that there are ties. Its labels may be short or
// long.
pub fn drawn_rainy_almanac(seed: Int) -> Almanac {
  almanac = drawn_almanac(seed)
  var rng = random.new(seed), rows = Map<Date, Day>()
  step = rng.choice([100, 1125, 8000]) else panic("there are steps")
  gaps = if rng.chance(0.5) { 0.0 } else { 0.05 }
  for day in date("2017-01-01").through(almanac.through) {
    rain = Rain(Depth.units(if rng.chance(0.15) { step * rng.below(10) } else { 0 }))
    is_missing = day.year == almanac.through.year and rng.chance(gaps)
    rows[day] = Day { ..almanac.station.on(day), rain: if is_missing { none } else { rain } }
  }

  Almanac.of(Station.of(rows), if rng.chance(0.5) { :us } else { :metric }, almanac.through)
}

fn half_degrees(value: F64) -> Temperature {
  Temperature(Degrees.units(50 * (value * 2.0).to_int_clamped(-180, 280)))
}

// A date, and the cells that follow it in a station's file.
pub type Row = (Text, Text)

// Gives each date from `first` through `last` the same cells.
pub fn span(first: Str, last: Str, cells: Str) -> List<Row> {
  date(first).through(date(last)).map(day => ("{day}", Text(cells)))
}

// Returns a station's file. A later row for a date replaces an earlier one.
pub fn file_of(rows: [Row], headings: Str = "date,high,low,rain") -> Text {
  "{headings}\n" + Map.of_pairs(rows).map((day, cells) => "{day},{cells}\n").join("")
}

// Returns a station's file with the same high from 2025 through January 2, 2027, which is then the
// normal, and then one day for each of `highs`, which has commas between them.
pub fn steady_file(normal: Str, highs: Str, low: Str = "40") -> Text {
  var rows = span("2025-01-01", "2027-01-02", "{normal},{low}")
  for index, high in highs.split(',').list() {
    rows.push(("{Date.from_day_number(date("2027-01-03").day_number() + index)}", "{high},{low}"))
  }

  file_of(rows, "date,high,low")
}

// Returns the words of a picture's texts of this class, in the order that they're drawn.
pub fn labels(picture: Str, class: Str) -> List<Text> {
  picture.lines().filter_map(line => {
    (_, rest) = (try line.strip_prefix("<text class='{class}' ")).cut('>')
    Text(try (try rest).strip_suffix("</text>"))
  })
}

// Returns a mild day with this rain.
pub fn rainy(rain: Rain?) -> Day { Day { ..mild, rain } }
