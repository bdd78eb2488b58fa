// Reads a station's CSV file.
import csv
import time { Date }
import ./station { Day, Degrees, Depth, Rain, Station, Temperature }
import ./units { Units }

pub table Problem | message: LogLine {
  missing_column  | "expected columns named date, high and low"
  bad_date        | "expected a date such as 2026-07-04"
  repeated_date   | "this date was already given"
  bad_degrees     | "expected a temperature with at most two decimal places"
  impossible      | "a reading is out of range: check --units, and leave missing readings blank"
  low_above_high  | "the low is above the high"
  bad_rain        | "expected rainfall with at most three decimal places, or T for a trace"
}

pub data BadLine { line: Int, problem: Problem }

BadLine is Shown {
  fn text(self) -> LogLine { "line {@line}: {@problem.message}" }
}

// NOAA's names for the columns are accepted too.
fn column_name(heading: Str) -> Text {
  name = heading.trim().lower_ascii()
  match name {
    "tmax" => "high"
    "tmin" => "low"
    "prcp" => "rain"
    else => name
  }
}

fn is_missing(cell: Str) -> Bool { cell == "" or cell == "M" }

fn parse_temperature(cell: Str, units: Units) -> Temperature? {
  if is_missing(cell) { return none }
  degrees = Degrees.read(cell) else fail Problem.bad_degrees
  if not (units.limits().coldest <= degrees <= units.limits().hottest) { fail Problem.impossible }
  Temperature(degrees)
}

fn parse_rain(cell: Str, units: Units) -> Rain? {
  // A missing reading never passes for a dry day.
  claim if cell == "" or cell == "M" { succeeds and result is none }

  if is_missing(cell) { return none }
  if cell == "T" { return 0 }
  depth = Depth.read(cell) else fail Problem.bad_rain
  if not (0 <= depth <= units.limits().wettest) { fail Problem.impossible }
  Rain(depth)
}

// Only the rain column can be absent, and then all of its readings are missing.
fn cell_in(reader: csv.Reader, column: Str) -> Str { (reader.get(column) else "").trim() }

fn add_row(edit rows: Map<Date, Day>, reader: csv.Reader, units: Units) {
  date = Date.parse(cell_in(reader, "date")) else fail Problem.bad_date
  if rows.has(date) { fail Problem.repeated_date }

  day = Day {
    high: parse_temperature(cell_in(reader, "high"), units),
    low: parse_temperature(cell_in(reader, "low"), units),
    rain: parse_rain(cell_in(reader, "rain"), units),
  }

  if day.high is some(high) and day.low is some(low) and low > high { fail Problem.low_above_high }
  rows[date] = day
}

// The rows may come in any order, and a date with no row has no readings.
pub fn parse(text: Str, units: Units) -> Station {
  var reader = csv.named_reader(text, ',')
  reader.rename_columns(column_name)
  if not ["date", "high", "low"].all(name => reader.names.has(name)) {
    fail BadLine { line: 1, problem: :missing_column }
  }

  var rows = Map<Date, Day>()
  while reader.next() {
    add_row(edit rows, reader, units) catch problem { fail BadLine { line: reader.line, problem } }
  }

  Station.of(rows)
}
