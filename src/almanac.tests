import ./fixtures { date, mild_station }

test "by default the last year is shown, against the years before it" {
  almanac = Almanac.of(mild_station([]), :us)
  expect almanac.dates().size == 366
  expect almanac.baseline == Years { first: 2000, last: 2023 }
}

test "normals come from thirty years at most, unless others are asked for" {
  station = mild_station([("1950-01-01", fixtures.mild)])
  expect Almanac.of(station, :us, date("2021-02-01")).baseline == Years { first: 1991, last: 2020 }
  asked = Years { first: 1960, last: 2010 }
  expect Almanac.of(station, :us, baseline: asked).baseline == asked
}

test "a year needs readings and a past" {
  station = mild_station([])
  expect Almanac.of(Station.of(Map()), :us) fails Problem.no_readings
  expect Almanac.of(station, :us, date("2025-01-08")) fails Problem.no_readings
  expect Almanac.of(station, :us, date("2000-06-01")) fails Problem.no_history
  expect Almanac.of(station, :us, baseline: Years {
    first: 2000,
    last: 2024,
  }) fails Problem.late_baseline
}
