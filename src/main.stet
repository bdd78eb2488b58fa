// The command line. This is the only module that reads or writes anything.
import cli
import io
import time { Date }
import ./almanac { Almanac }
import ./chart
import ./normals { Years }
import ./recent { Days }
import ./records { Topic }
import ./remarks { Remark }
import ./sample
import ./station { Station }
import ./station_file
import ./units { Units }
import ./wording

// Puts this year's weather in context.
data Options { command: Command }

type Command =
  | chart(file: cli.FileOrDash, ChartOptions)  // draw the year as an SVG picture
  | sample(SampleOptions)  // print sixty years of invented weather, to try the other commands on

data ChartOptions {
  out: cli.File?,  // save the picture here, in place of printing it
  title: Text = "This year against the records",  // the picture's heading
  callouts: Size = 6,  // the most remarks to make
  about: Topic?,  // make only this kind of remark
  recent: Days?,  // lead with the best remark from this many days, ending with the last date shown
  script: Bool,  // give the remarks as text, in order, in place of the picture
  units: Units = :us,  // the file's units: °F and inches, or °C and millimeters
  through: Date?,  // show that date's year, as it stood on that date
  normals: Years?,  // the years to average, such as 1991-2020 (default: the thirty before)
}

data SampleOptions {
  seed: Int = 1,  // each number gives different weather
}

Options is cli.Cli { command as "COMMAND" }

ChartOptions is cli.Cli {
  out as "-o --out",
  about as "--about",
  recent as "--recent DAYS",
  units as "--units",
  through as "--through DATE",
  normals as "--normals YEARS"
}

SampleOptions is cli.Cli

type OutputIsStationFile {}

OutputIsStationFile is Shown {
  fn text(self) -> LogLine { "--out names the station's file" }
}

fn is_station_file(path: Path) -> Bool {
  io.stat(path) is some(found)
    and found.kind is :file
    and station_file.has_headings(io.read(path).utf8_lossy())
}

// Reads the station, and refuses an --out that would replace its file or another station's.
fn read_station(file: cli.FileOrDash, options: ChartOptions) -> Station {
  // The input is protected whatever is in it, so this comes before any complaint about its rows.
  if file.path() is some(input)
      and options.out is some(out)
      and io.is_same_file(input, out.path()) {
    fail OutputIsStationFile {}
  }

  // Only dates and numbers are read, so a station's name in another encoding does no harm.
  contents = io.reader_or_stdin(file.path()).read_all()
  station = station_file.parse(contents.utf8_lossy(), options.units)

  // Any other station's file, or one that came through a pipe, is recognized by its headings.
  if options.out is some(out) and is_station_file(out.path()) { fail OutputIsStationFile {} }
  station
}

fn script_text(year: Almanac, chosen: [Remark]) -> Text {
  chosen.map(remark => "{wording.describe(remark, year.through, year.units).line()}\n").join("")
}

// Returns the SVG, and warns of any callouts that it has no room for.
fn picture_text(year: Almanac, title: Str, chosen: [Remark]) -> Text {
  picture = chart.draw(year, title, chosen)
  if picture.left_out > 0 {
    io.print_error("thisyear: no room for {picture.left_out} of the callouts")
  }

  picture.source
}

fn run_chart(file: cli.FileOrDash, options: ChartOptions) {
  year = Almanac.of(read_station(file, options), options.units, options.through, options.normals)
  chosen = recent.choose(year, remarks.find(year, options.about), options.callouts, options.recent)
  output = if options.script {
    script_text(year, chosen)
  } else {
    picture_text(year, options.title, chosen)
  }

  io.save_or_print(options.out?.path(), add => add(output))
}

fn run(command: Command) {
  match command {
    :chart(file, options) => run_chart(file, options)
    :sample(options) => io.with_stdout(add => add(sample.weather(options.seed)))
  }
}

fn main() -> u8 {
  options = cli.read<Options>("thisyear") catch e { return cli.report(e) }
  run(options.command) catch e { return io.report(1, "thisyear: {e}") }
  0
}
