import ./fixtures { date, mild, mild_station }
import ./station { Day }

fn complete(depth: Depth) -> Total? { Total { depth, is_complete: true } }

test "each month starts again, and stops at the last date" {
  year = months(Almanac.of(mild_station([]), :us, date("2024-03-10")))
  expect year[..3].map(month => total(month.readings))
    == [complete(3.1), complete(2.9), complete(1)]
  expect year[3..].all(month => month.readings.is_empty())
  expect year[3].normal == Normal { depth: 3, figure: 3 }
}

test "a missing day makes a total a lower bound, and keeps its month out of the normal" {
  gap = Day { ..mild, rain: none }
  station =
    mild_station([("2024-01-09", gap), ("2010-01-09", gap), ("2010-01-10", Day { rain: 50 })])
  january = months(Almanac.of(station, :us))[0]
  expect total(january.readings) == Total { depth: 3, is_complete: false }
  expect january.normal == Normal { depth: 3.1, figure: 3.1 }
}

expect total([none, none]) is none
