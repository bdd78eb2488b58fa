// The command line. This is the only module that reads or writes anything.
import cli
import io
import ./sample

// Puts this year's weather in context.
data Options { command: Command }

type Command =
  | sample(SampleOptions)  // print sixty years of invented weather, to try the other commands on

data SampleOptions {
  seed: Int = 1,  // each number gives different weather
}

Options is cli.Cli { command as "COMMAND" }
SampleOptions is cli.Cli

fn run(command: Command) {
  match command {
    :sample(options) => io.with_stdout(add => add(sample.weather(options.seed)))
  }
}

fn main() -> u8 {
  options = cli.read<Options>("thisyear") catch e { return cli.report(e) }
  run(options.command) catch e { return io.report(1, "thisyear: {e}") }
  0
}
