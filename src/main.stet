// The command line and the files. No other module uses a port.
import cli
import io
import system
import tzdata
import zone { Zone }
import ./analysis
import ./branches { Branch, Files }
import ./cautions { Given }
import ./chart
import ./folding { Range }
import ./input
import ./listing
import ./monitoring { Monitoring, Time }
import ./overview
import ./polling
import ./settings { Settings, ShuffleCount }
import ./summary
import ./survey { Job }
import ./words
import ./work

type Period = Duration where it >= 1s, "has to be at least 1s"
type Gap = Duration where it >= 0s, "can't be negative"
type Resolution = Duration where 1ms <= it <= 24h, "has to be from 1ms to 24h"

// Searches dropout times for a hidden repeat interval, and draws them on a spiral as SVG.
data Options {
  dropouts: cli.File,  // TIME or TIME,NAME on each line, as 2026-03-02T09:15:00Z or Unix seconds
  spans: cli.File,  // when monitoring ran, with START,END or START,END,NAME on each line
  out: cli.File?,  // where to save the SVG, in place of printing it
  branch: Text?,  // give this branch's full chart and summary, as it would get alone
  zone: Text?,  // the zone to read and show local times in, such as Europe/London
  shortest: Period?,  // the shortest period to try (default 10m, or less for a short record)
  longest: Period?,  // the longest period to try (default and at most half the record)
  burst: Gap?,  // dropouts that are closer than this count as one (default 2m)
  resolution: Resolution?,  // the polling or rounding step (detected up to 1m, and at 5m)
  shuffles: ShuffleCount = 99,  // how many shuffled records a rhythm has to beat
  seed: Int = 1,  // chooses the shuffles
}

Options is cli.Cli {
  dropouts as "DROPOUTS",
  spans as "SPANS",
  out as "-o --out FILE",
  branch as "--branch NAME",
  zone as "--zone NAME",
  shortest as "--shortest TIME",
  longest as "--longest TIME",
  burst as "--burst TIME",
  resolution as "--resolution TIME"
}

data TooShort { shortest: Int }
data Failure { exit_code: u8, message: Text }

const bad_input: u8 = 1
const cannot_start: u8 = 2
const cannot_write: u8 = 3

fn at_line(path: Path, bad: input.BadLine) -> Failure {
  Failure { exit_code: bad_input, message: "{path}:{bad.number}: {bad.problem.message()}" }
}

fn load<T: Owned>(path: Path, parse: fn(Str) -> T fails input.BadLine) -> T {
  text = io.read_text(path) catch e { fail Failure { exit_code: cannot_start, message: "{e}" } }
  parse(text) catch e { fail at_line(path, e) }
}

// The zones are built in, so that the same files give the same chart on any computer.
fn load_zone(options: Options) -> Zone? {
  name = try options.zone
  tzdata.load(name)
    else fail Failure { exit_code: cannot_start, message: "no time zone is named \"{name}\"" }
}

const milliseconds_hint =
  "spiral: every name is three digits. If those are milliseconds, write a dot for the comma."

fn load_files(options: Options, clocks: Zone?) -> Files {
  claim if succeeds {
    any input.dropouts(_, _) returned listed { result.dropouts == listed }
      and any input.spans(_, _) returned listed { result.spans == listed }
  }

  (dropouts, spans) = (options.dropouts.path(), options.spans.path())
  lines = load(dropouts, text => input.dropouts(text, clocks))

  // The same logger's spans would be refused, so the hint can't wait for them.
  if branches.may_be_milliseconds(lines) { io.print_error(milliseconds_hint) }
  files = Files { dropouts: lines, spans: load(spans, text => input.spans(text, clocks)) }

  has_names = not files.names().is_empty()
  input.check_names(files.dropouts, is_required: has_names) catch e { fail at_line(dropouts, e) }
  input.check_names(files.spans, is_required: false) catch e { fail at_line(spans, e) }
  if files.unmonitored() is some(name) {
    fail Failure { exit_code: bad_input, message: "there are no monitored spans for \"{name}\"" }
  }

  files
}

// Fills in the defaults, which depend on the record.
fn choose_settings(options: Options, dropouts: [Time], monitoring: Monitoring) -> Settings {
  length = monitoring.extent().length()
  resolution =
    options.resolution.map(step => step.ms()) else polling.apparent_resolution(dropouts, monitoring)

  // Three repeats take two periods.
  longest = min(options.longest.map(period => period.ms()) else length, length / 2)
  usual = min(600_000, min(length / 100, longest / 4))
  fitting = min(max(usual, 2 * resolution), longest)
  shortest = options.shortest.map(period => period.ms()) else max(fitting, 1000)
  if shortest > length / 2 { fail TooShort { shortest } }
  if shortest > longest {
    fail Failure { exit_code: cannot_start, message: "--shortest is above --longest" }
  }

  range = Range { shortest, longest }
  Settings {
    range,
    burst: options.burst.map(gap => gap.ms()) else 120_000,
    resolution,
    shuffles: options.shuffles,
    seed: options.seed,
  }
}

fn check_not_input(out: Path, input_file: Path) {
  is_input = io.is_same_file(out, input_file) catch e {
    fail Failure { exit_code: cannot_start, message: "{e}" }
  }

  if is_input {
    fail Failure { exit_code: cannot_start, message: "--out is an input" }
  }
}

const slow_warning = "spiral: this will take a while. Raise --shortest to speed it up."

fn Options.given(self) -> Given {
  Given { resolution: @resolution is not none, burst: @burst is not none }
}

fn save_chart(options: Options, picture: Str) {
  io.save_or_print(options.out?.path(), add => add(picture)) catch e {
    fail Failure { exit_code: cannot_write, message: "{e}" }
  }
}

// For files without names, or the branch that was asked for.
fn report_alone(options: Options, files: Files, clocks: Zone?) {
  // The chart and the summary are of the dropouts that were read, and of the same analysis.
  claim before analysis.analyze(searched, _, _) {
    searched == files.dropouts.filter(line => line.name == options.branch).map(line => line.value)
  }

  claim before chart.svg(drawn, _, shown, _, _, _) {
    any analysis.analyze(searched, _, _) returned found {
      drawn == searched and identical(shown, found)
    }
  }

  // Both have the cautions that this analysis and these options call for.
  claim before cautions.lines(counted, _, judged, flags) {
    flags.resolution == (options.resolution is not none)
      and flags.burst == (options.burst is not none)
      and any analysis.analyze(searched, _, _) returned found {
        counted == searched and identical(judged, found)
      }
  }

  claim before chart.svg(_, _, _, drawn, _, _) {
    any cautions.lines(_, _, _, _) returned due { drawn == due }
  }

  claim before summary.text(_, _, told, printed, _, _) {
    any chart.svg(_, _, shown, drawn, _, _) returned _ {
      identical(told, shown) and printed == drawn
    }
  }

  Branch { dropouts, monitoring } = files.branch(options.branch)
    else fail Failure { exit_code: bad_input, message: "there are no monitored spans" }
  settings = choose_settings(options, dropouts, monitoring) catch TooShort(short) {
    message = "the record is too short for three repeats {words.duration(short.shortest)} apart"
    fail Failure { exit_code: bad_input, message }
  }

  if work.is_slow(dropouts, monitoring, settings) { io.print_error(slow_warning) }
  found = analysis.analyze(dropouts, monitoring, settings)
  doubts = cautions.lines(dropouts, monitoring, found, options.given())
  save_chart(options, chart.svg(dropouts, monitoring, found, doubts, options.branch, clocks))
  io.print_error(summary.text(dropouts, monitoring, found, doubts, options.branch, clocks))
}

fn job_for(options: Options, files: Files, name: Text) -> Job {
  branch = files.branch(name) else panic("every branch has a span")
  settings = choose_settings(options, branch.dropouts, branch.monitoring) catch TooShort(_) {
    return Job { name, branch, settings: none }
  }

  Job { name, branch, settings }
}

fn report_branches(options: Options, files: Files, clocks: Zone?) {
  // Each branch is searched once, with its own dropouts and spans.
  claim before survey.search(searched) {
    searched.size == files.names().size and every at, job in searched {
      job.name == files.names()[at]
        and files.branch(job.name) == job.branch
        and job.branch.dropouts
          == files.dropouts.filter(line => line.name == job.name).map(line => line.value)
    }
  }

  claim before listing.text(told, _) {
    any overview.svg(shown, _, _) returned _ { identical(told, shown) }
  }

  jobs = files.names().map(name => job_for(options, files, name))
  if survey.is_slow(jobs) { io.print_error(slow_warning) }
  findings = listing.ordered(survey.search(jobs))
  save_chart(options, overview.svg(findings, options.given(), clocks))
  io.print_error(listing.text(findings, options.given()))
}

fn run(options: Options) {
  // Both reports are of the files that were read.
  claim before report_alone(_, used, _) {
    any load_files(_, _) returned loaded { used == loaded }
  }

  claim before report_branches(_, used, _) {
    any load_files(_, _) returned loaded { used == loaded }
  }

  clocks = load_zone(options)
  if options.out is some(out) {
    check_not_input(out.path(), options.dropouts.path())
    check_not_input(out.path(), options.spans.path())
  }

  files = load_files(options, clocks)
  names = files.names()
  if options.branch is some(name) and not names.has(name) {
    fail Failure { exit_code: cannot_start, message: "no branch is named \"{name}\"" }
  }

  if options.branch is none and not names.is_empty() {
    report_branches(options, files, clocks)
  } else {
    report_alone(options, files, clocks)
  }
}

fn main() -> u8 {
  options = cli.read<Options>("spiral") catch e { return cli.report(e) }
  run(options) catch failure {
    return io.report(failure.exit_code, "spiral: {system.unquoted_line(failure.message)}")
  }

  0
}
