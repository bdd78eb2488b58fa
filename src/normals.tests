import ./fixtures { date, days, mild_station }
import ./station { Day, Temperature }

const years = Years { first: 2000, last: 2019 }

fn season(slot: Int) -> F64 { 60.0 - 25.0 * (tau * F64(slot - 20) / 366.0).cos() }

test "normals follow the seasons, and smooth away a day-to-day jitter" {
  station = Station.of(Map.of(date("2000-01-01").through(date("2019-12-31")), day => {
    jitter = if day.day_of_year() % 2 == 0 { 6.0 } else { -6.0 }
    high = Temperature(hundredths(season(slot_of(day)) + jitter))
    (day, Day { high, low: high - 20 })
  }))

  normals = Normals.of(station, years)
  for slot in 0..slot_count {
    expect (F64(normals.at(:high, slot).mean) - season(slot)).abs() < 0.2
    expect (F64(normals.at(:low, slot).mean) - season(slot) + 20.0).abs() < 0.2
    expect 5.9 < normals.at(:high, slot).spread < 6.4
  }
}

test "missing days and later years don't move a normal" {
  station = mild_station([("2010-06-01", Day {}), ("2020-01-01", Day { high: 150, low: 150 })])
  normals = Normals.of(station, years)
  for slot in 0..slot_count {
    expect normals.at(:high, slot) == Normal { mean: 60, spread: 1.0 }
    expect normals.at(:low, slot).mean == 40
  }
}

test "one year isn't enough for a normal" {
  expect Normals.of(mild_station([]), Years { first: 1990, last: 2000 }) fails TooFewReadings { .. }
}

test "a date needs twenty highs and twenty lows within a week of it" {
  // Two years have thirty of each from June 1 to 15, and this takes away ten, and then eleven.
  gap = each(Day { high: 60 }, Day { low: 40 })
  two_years = Years { first: 2000, last: 2001 }
  expect Normals.of(mild_station(days("2001-06-01", "2001-06-10", gap)), two_years) succeeds
  expect Normals.of(
    mild_station(days("2001-06-01", "2001-06-11", gap)),
    two_years,
  ) fails TooFewReadings { years: two_years, near: date("2000-06-04") }
}

test "one freak reading makes no step in the spread" {
  normals = Normals.of(mild_station([("2010-06-01", Day { high: 150, low: 40 })]), years)
  for slot in 1..slot_count {
    expect (normals.at(:high, slot).spread - normals.at(:high, slot - 1).spread).abs() < 0.1
  }

  expect normals.at(:high, slot_of(date("2000-06-01"))).spread > 1.5
}

expect Years.read("2000-2019") == years
expect Years.read(each("2019-2000", "2000", "a-b", "1-10000")) is none
