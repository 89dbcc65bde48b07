// The command line and the files. No other module uses a port.
import cli
import io
import system
import ./input
import ./monitoring { Monitoring }
import ./summary

// Searches dropout times for a hidden repeat interval, and draws them on a spiral as SVG.
data Options {
  dropouts: cli.File,  // a time on each line, as 2026-03-02T09:15:00Z or Unix seconds
  spans: cli.File,     // when monitoring ran, with a start and an end on each line
}

Options is cli.Cli { dropouts as "DROPOUTS", spans as "SPANS" }

data Failure { exit_code: u8, message: Text }

const bad_input: u8 = 1
const cannot_start: u8 = 2

fn load<T: Owned>(path: Path, parse: fn(Str) -> T fails input.BadLine) -> T {
  text = io.read_text(path) catch e { fail Failure { exit_code: cannot_start, message: "{e}" } }
  parse(text) catch e {
    fail Failure { exit_code: bad_input, message: "{path}:{e.number}: {e.problem.message}" }
  }
}

fn run(options: Options) {
  dropouts = load(options.dropouts.path(), text => input.dropouts(text))
  spans = load(options.spans.path(), text => input.spans(text))
  monitoring = Monitoring.of(spans)
    else fail Failure { exit_code: bad_input, message: "there are no monitored spans" }
  io.print_error(summary.record_lines(dropouts, monitoring).join("\n"))
}

fn main() -> u8 {
  options = cli.read<Options>("spiral") catch e { return cli.report(e) }
  run(options) catch failure {
    return io.report(failure.exit_code, "spiral: {system.unquoted_line(failure.message)}")
  }

  0
}
