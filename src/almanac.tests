import ./fixtures { date, mild_almanac, mild_station }
import ./station { Day, Temperature }

test "by default the last year is shown, against the years before it" {
  almanac = Almanac.of(mild_station([]), :us)
  expect almanac.dates().size == 366
  expect almanac.baseline == Years { first: 2000, last: 2023 }
}

table Row   | day: Day {
  blank     | Day {}
  high_only | Day { high: 60 }
  low_only  | Day { low: 40 }
  wet       | Day { rain: 9 }
  dry       | Day { rain: 0 }
}

test "however a file ends, its last temperature's year is shown through its last reading" {
  dates = date("2025-12-30").through(date("2026-01-01"))
  rows = [each(Row.all), each(Row.all), each(Row.all)]
  station = mild_station(List.filled_by(3, index => ("{dates[index]}", rows[index].day)))
  last_temperature = rows.find_last_where(row => row is :high_only | :low_only)
  year = if last_temperature is some(index) { dates[index].year } else { 2024 }
  through = Almanac.of(station, :us).through
  expect through.year == year and station.on(through) != Day {}
  expect dates.all(day => day <= through or day.year > year or station.on(day) == Day {})
}

test "normals come from thirty years at most, unless others are asked for" {
  station = mild_station(fixtures.days("1950-01-01", "1999-12-31", fixtures.mild))
  expect Almanac.of(station, :us, date("2021-02-01")).baseline == Years { first: 1991, last: 2020 }
  asked = Years { first: 1960, last: 2010 }
  expect Almanac.of(station, :us, baseline: asked).baseline == asked
}

test "normal years with no temperatures at all are refused by name" {
  station = mild_station([("1950-01-01", fixtures.mild)])
  years = Years { first: 1961, last: 1990 }
  expect Almanac.of(station, :us, baseline: years) fails normals.TooFewReadings {
    years,
    near: date("2000-01-01"),
  }
}

test "years with only rain, before any temperature, aren't normal years or years of records" {
  station = mild_station(fixtures.days("1990-01-01", "1999-12-31", Day { rain: 1 }))
  almanac = Almanac.of(station, :us)
  expect almanac.baseline == Years { first: 2000, last: 2023 }
  expect almanac.history == Years { first: 2000, last: 2023 }
  expect Almanac.of(station, :us, date("2000-06-01")) fails Problem.no_history
}

test "a year needs readings and a past" {
  station = mild_station([])
  expect Almanac.of(Station.of(Map()), :us) fails Problem.no_readings
  expect Almanac.of(station, :us, date("2025-01-08")) fails Problem.no_readings
  expect Almanac.of(station, :us, date("2000-06-01")) fails Problem.no_history
  expect Almanac.of(station, :us, baseline: Years {
    first: 2000,
    last: 2024,
  }) fails Problem.late_baseline
}

test "a departure is exact, and a reading is beyond normal from 0.05° past it" {
  (high, low, departure, is_beyond): (Temperature, Temperature, Degrees, Bool) =
    each((60.04, 39.96, 0.04, false), (60.05, 39.95, 0.05, true), (72.35, 27.65, 12.35, true))
  almanac = mild_almanac([("2024-03-01", Day { high, low })])
  extreme = each(Extreme.warm_day, Extreme.cold_night)
  expect almanac.departure(extreme, date("2024-03-01")) == departure
  expect almanac.is_beyond_normal(extreme, date("2024-03-01")) == is_beyond
}
