// Reads a station's CSV file.
import csv
import time { Date }
import ./station { Day, Degrees, Depth, Rain, Station, Temperature }
import ./units { Units }

pub table Problem | message: LogLine {
  missing_column  | "expected columns named date, high and low"
  repeated_column | "two columns are for the same thing, as high and TMAX would be"
  bad_cell_count  | "expected one cell for each column"
  bad_date        | "expected a date such as 2026-07-04"
  repeated_date   | "this date was already given"
  bad_degrees     | "expected a temperature with at most two decimal places"
  impossible      | "a reading is out of range: check --units, and leave missing readings blank"
  low_above_high  | "the low is above the high"
  bad_rain        | "expected rainfall with at most three decimal places, or T for a trace"
}

pub data BadLine { line: Int, problem: Problem }

BadLine is Shown {
  fn text(self) -> LogLine { "line {@line}: {@problem.message}" }
}

// NOAA's names for the columns are accepted too.
fn column_name(heading: Str) -> Text {
  name = heading.trim().lower_ascii()
  match name {
    "tmax" => "high"
    "tmin" => "low"
    "prcp" => "rain"
    else => name
  }
}

const required_columns = ["date", "high", "low"]

// Says where each reading is in a row of `count` cells.
data Columns { count: Size, date: Size, high: Size, low: Size, rain: Size? }

// Only a column that's read needs a name of its own.
fn find_column(headings: [Text], name: Str) -> Size? {
  if headings.count(heading => column_name(heading) == name) > 1 { fail Problem.repeated_column }
  headings.find_where(heading => column_name(heading) == name)
}

fn Columns.of(headings: [Text]) -> Columns {
  places =
    required_columns.map(name => find_column(headings, name) else fail Problem.missing_column)
  [date, high, low] = places else panic("three columns are required")
  Columns { count: headings.size, date, high, low, rain: find_column(headings, "rain") }
}

fn opens_with_headings(text: Str) -> Bool {
  var reader = csv.reader(text, ',')
  has_row = reader.next() catch csv.ParseError(_) { false }
  has_row and required_columns.all(name => reader.row.any(heading => column_name(heading) == name))
}

const line_ends = ascii_set("\r\n")

// Says whether any line is a row of headings for a station, even in a file that `parse` refuses.
pub fn has_headings(text: Str) -> Bool {
  var start = 0
  for line in text.split_in(line_ends) {
    alone = csv.repair(line, ',', csv.Leniency { quotes: :allow_stray, trim_around_quotes: true })

    // A heading in quotes may run on to the next line.
    if opens_with_headings(alone) or (line.has('"') and opens_with_headings(text[start..])) {
      return true
    }

    start += line.size + 1
  }

  false
}

fn is_missing(cell: Str) -> Bool { cell == "" or cell == "M" }

fn parse_temperature(cell: Str, units: Units) -> Temperature? {
  if is_missing(cell) { return none }
  degrees = Degrees.read(cell) else fail Problem.bad_degrees
  if not (units.limits().coldest <= degrees <= units.limits().hottest) { fail Problem.impossible }
  Temperature(degrees)
}

fn parse_rain(cell: Str, units: Units) -> Rain? {
  // A missing reading never passes for a dry day.
  claim if cell == "" or cell == "M" { succeeds and result is none }

  if is_missing(cell) { return none }
  if cell == "T" { return 0 }
  depth = Depth.read(cell) else fail Problem.bad_rain
  if not (0 <= depth <= units.limits().wettest) { fail Problem.impossible }
  Rain(depth)
}

fn add_row(edit rows: Map<Date, Day>, cells: [Text], columns: Columns, units: Units) {
  if cells.size != columns.count { fail Problem.bad_cell_count }
  date = Date.parse(cells[columns.date].trim()) else fail Problem.bad_date
  if rows.has(date) { fail Problem.repeated_date }

  day = Day {
    high: parse_temperature(cells[columns.high].trim(), units),
    low: parse_temperature(cells[columns.low].trim(), units),
    rain: if columns.rain is some(rain) { parse_rain(cells[rain].trim(), units) } else { none },
  }

  if day.high is some(high) and day.low is some(low) and low > high { fail Problem.low_above_high }
  rows[date] = day
}

// The rows may come in any order, and a date with no row has no readings.
pub fn parse(text: Str, units: Units) -> Station {
  var reader = csv.reader(text, ',')
  if not reader.next() { fail BadLine { line: 1, problem: :missing_column } }
  columns = Columns.of(reader.row) catch problem { fail BadLine { line: reader.line, problem } }

  var rows = Map<Date, Day>()
  while reader.next() {
    add_row(edit rows, reader.row, columns, units) catch problem {
      fail BadLine { line: reader.line, problem }
    }
  }

  Station.of(rows)
}
