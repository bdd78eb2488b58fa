import ./fixtures { date, mild_station }
import ./station { Day }

expect standing(:warm, 90.01, 90) == :breaks
expect standing(:cold, -5, -4) == :breaks
expect standing(each(Side.all), 90, 90) == :ties
expect standing(:cold, 91, 90) is none

test "a date's record is the latest of the most extreme, from earlier years only" {
  station = mild_station([
    ("2003-07-04", Day { high: 99, low: 20 }),
    ("2010-07-04", Day { high: 99 }),
    ("2011-07-04", Day {}),
    ("2024-07-04", Day { high: 105, low: 10 }),
  ])
  expect daily_record(station, :warm_day, date("2024-07-04"), 2024)
    == Record { date: date("2010-07-04"), value: 99, count: 23 }
  expect daily_record(station, :cold_night, date("2024-07-04"), 2024)
    == Record { date: date("2003-07-04"), value: 20, count: 22 }
  expect daily_record(station, :warm_day, date("2024-07-04"), 2000) is none
}

test "February 29 has its own record, and leaves its neighbors' alone" {
  station = mild_station([("2004-02-29", Day { high: 80 }), ("2005-03-01", Day { high: 70 })])
  expect daily_record(station, :warm_day, date("2024-02-29"), 2024)
    == Record { date: date("2004-02-29"), value: 80, count: 6 }
  expect daily_record(station, :warm_day, date("2024-03-01"), 2024)?.value == 70
  expect daily_record(station, :warm_day, date("2024-02-28"), 2024)?.value == 60
}

test "a record between two days leaves out the second" {
  station = mild_station([("2001-01-05", Day { low: 5 }), ("2001-01-09", Day { low: 0 })])
  expect record_between(station, :cold_night, station.start, date("2001-01-09").day_number())
    == Record { date: date("2001-01-05"), value: 5, count: 374 }
}

fn matched(day: Str) -> Since { Since { date: date(day), is_at_least: false } }
fn after_gap(day: Str) -> Since { Since { date: date(day), is_at_least: true } }

test "looking back stops at a day that was as cold, even if it only tied" {
  station = mild_station([("2005-01-01", Day { high: 5 }), ("2012-01-20", Day { high: 10 })])
  today = date("2024-01-25")
  expect look_back(station, :cold_day, today, 10) == matched("2012-01-20")
  expect look_back(station, :cold_day, today, 9) == matched("2005-01-01")
  expect look_back(station, :cold_day, today, 4) is none
}

test "one missing reading on the way rules out a match, but only for its own gauge" {
  (gap, next) =
    each(("2012-01-21", "2012-01-22"), ("2016-02-29", "2016-03-01"), ("2024-01-24", "2024-01-25"))
  station = mild_station([("2012-01-20", Day { high: 10, low: 0 }), (gap, Day { low: 40 })])
  expect look_back(station, :cold_day, date("2024-01-25"), 10) == after_gap(next)
  expect look_back(station, :cold_night, date("2024-01-25"), 0) == matched("2012-01-20")
}

test "the days before a column's first reading aren't a gap, whatever the other columns have" {
  station = mild_station([("1990-06-01", Day { low: 40 })])
  today = date("2024-01-25")
  expect look_back(station, each(Extreme.warm_day, Extreme.wet_day), today, 70) is none
  expect look_back(station, :cold_night, today, 0) == after_gap("2000-01-01")
}
