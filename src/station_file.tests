import random
import ./fixtures { date }

fn parse_rows(rows: Str, units: Units = :us) -> Station {
  parse("date,high,low,rain\n{rows}", units)
}

test "rows come in any order, and a date with no row is missing" {
  station = parse_rows("2024-03-01,50,30.5,0.25\n2024-02-28,-1,-12.25,0\n")
  expect station.on(date("2024-02-28")) == Day { high: -1, low: -12.25, rain: 0 }
  expect station.on(date("2024-03-01")) == Day { high: 50, low: 30.5, rain: 0.25 }
  expect station.on(date(each("2024-02-27", "2024-02-29", "2024-03-02"))) == Day {}
}

test "a blank or M is missing, and a trace is no measurable rain" {
  station = parse_rows("2024-01-01, 40 ,M,T\n2024-01-02,,,1\n2024-01-03,M,M,M")
  expect station.on(date("2024-01-01")) == Day { high: 40, rain: 0 }
  expect station.on(date("2024-01-02")) == Day { rain: 1 }
  expect station.on(date("2024-01-03")) == Day {}
  expect station.last_date_to_show() == date("2024-01-02")
}

test "NOAA's headings are understood, and rain is optional" {
  station =
    parse("\"NAME\",\"DATE\",\"TMAX\",\"TMIN\"\r\n\"A, B\",\"2024-01-01\",\"9\",\"2\"\r\n", :us)
  expect station.on(date("2024-01-01")) == Day { high: 9, low: 2 }
}

test "columns that aren't read may share a name" {
  station = parse("DATE,TMAX,Quality Flag,TMIN,Quality Flag\n2024-01-01,9,,2,\n", :us)
  expect station.on(date("2024-01-01")) == Day { high: 9, low: 2 }
}

test "no other columns change what's read, wherever they are" (seed: Int) {
  var rng = random.new(seed)
  var columns: List<(Text, Text)> = [
    ("date", "2024-01-01"),
    ("TMAX", "9"),
    (" Low", "2"),
    ("rain", "0.5"),
  ]
  headings: List<Text> = ["", "flag", "Flag ", "TMAX_ATTRIBUTES", "high flag", "\"a, date\""]
  cells: List<Text> = ["", "7", "M", "2020-02-02", "\",,7,\"", "\"two\nlines\""]
  for _ in 0..rng.below(7) {
    columns.push((headings[rng.below(headings.size)], cells[rng.below(cells.size)]))
  }

  rng.shuffle(edit columns)
  text = "{columns.map(column => column.0).join(",")}\n{columns.map(column => column.1).join(",")}"
  expect parse(text, :us).on(date("2024-01-01")) == Day { high: 9, low: 2, rain: 0.5 }
}

test "a bad row is refused with its line" {
  (row, problem) = each(
    ("2023-02-29,1,0,0", Problem.bad_date),
    ("2024-01-01,1,0,0", Problem.repeated_date),
    ("2024-01-02,1,0", Problem.bad_cell_count),
    ("2024-01-02,1,0,0,5", Problem.bad_cell_count),
    ("2024-01-02,warm,0,0", Problem.bad_degrees),
    ("2024-01-02,1.001,0,0", Problem.bad_degrees),
    ("2024-01-02,1,-9999,0", Problem.impossible),
    ("2024-01-02,1,-99,0", Problem.impossible),
    ("2024-01-02,1,0,-1", Problem.impossible),
    ("2024-01-02,1,0,99.99", Problem.impossible),
    ("2024-01-02,1,2,0", Problem.low_above_high),
    ("2024-01-02,1,0,wet", Problem.bad_rain),
  )
  expect parse_rows("2024-01-01,1,0,0\n{row}") fails BadLine { line: 3, problem }
}

test "a reading may be at its limit, and no further" {
  (units, at_limits, beyond) = each(
    (Units.us, "150,-98,80", ["150.01,0,0", "0,-98.01,0", "0,0,80.001"]),
    (Units.metric, "65,-95,2000", ["65.01,0,0", "0,-95.01,0", "0,0,2000.001"]),
  )
  expect parse_rows("2024-01-01,{at_limits}\n2024-01-02,5,5,0", units) succeeds
  for cells in beyond {
    expect parse_rows("2024-01-01,{cells}", units) fails BadLine { line: 2, problem: :impossible }
  }
}

expect parse("PRCP,TMIN,TMAX,DATE\n0.5,2,9,2024-01-01", :us).on(date("2024-01-01"))
  == Day { high: 9, low: 2, rain: 0.5 }

expect parse_rows("2024-07-01,90,70,0", :metric) fails BadLine { line: 2, problem: :impossible }
expect parse("date,high\n", :us) fails BadLine { line: 1, problem: :missing_column }
expect parse("", :us) fails BadLine { line: 1, problem: :missing_column }

expect parse("date,high,low,rain,{each("date", "TMAX", "Low", "PRCP")}\n", :us) fails BadLine {
  line: 1,
  problem: :repeated_column,
}

expect parse("\u{feff}date,high,low\n\n2024-01-01,9,2\n\n", :us).last_date_to_show()
  == date("2024-01-01")

expect parse_rows("").last_date_to_show() is none

test "headings are recognized in a file that would need mending to be read" {
  expect has_headings(
    each(
      "# Riverton\rdate,high,low\r2024-01-01,9,2\r",
      "date,high,low,snow (\")\n",
      "\"date\", \"high\", \"low\"\n",
    )
  )
}

test "rain from before the first temperature is kept" {
  station = parse_rows("1890-01-01,,,1\n1950-01-01,9,2,0")
  expect station.on(date("1890-01-01")) == Day { rain: 1 }
  expect station.first_temperature_date() == date("1950-01-01")
}
