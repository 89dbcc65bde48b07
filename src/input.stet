// Reads the two input files. Both skip blank lines, and anything after a # that isn't in a name.
import time
import zone { LocalTime, Zone }
import ./monitoring { Span, Time }
import ./words

pub type Problem =
  | bad_time
  | no_zone
  | skipped
  | repeated(Int, Int)  // the offsets before and after the clocks went back, in seconds
  | bad_span
  | no_comma
  | backwards
  | empty_name
  | no_name

pub fn Problem.message(self) -> Text {
  match self {
    :bad_time => "expected a time such as 2026-03-02T09:15:00Z, or Unix seconds"
    :no_zone => "the time has no offset, so give its zone, as in --zone Europe/London"
    :skipped => "the zone's clocks skipped this time, so check --zone, or add the time's offset"
    :repeated(first, second) => {
      choices = "{words.offset(first)} for the first, or {words.offset(second)} for the second"
      "the zone's clocks showed this time twice, so add its offset: {choices}"
    }
    :bad_span => "expected a start time and an end time"
    :no_comma => "expected a start time and an end time, with a comma since a time holds a space"
    :backwards => "the span ends before it starts"
    :empty_name => "the branch's name is empty"
    :no_name => "expected a branch's name, since other lines have one"
  }
}

pub data BadLine { number: Int, problem: Problem }

// A dropout or a span, and the branch that it's for.
pub data Line<T> { number: Int, value: T, name: Text? }

type Seconds = Decimal(3)
type FineSeconds = Decimal(9)  // These only reach the year 2262.

fn parse_seconds(field: Str) -> Seconds? {
  Seconds.read(field) else Seconds.from_decimal(try FineSeconds.read(field), :floor)
}

// A local time is written just as one in UTC is, less the Z.
fn parse_local(field: Str) -> LocalTime? {
  as_utc = try time.parse("{field}Z")
  LocalTime { date: time.date(as_utc), time: time.time_of_day(as_utc) }
}

spec fn is_shown_only_at(once: Moment, wall: LocalTime, clocks: Zone) -> Bool {
  every moment: Moment { clocks.shows(moment, wall) == (moment == once) }
}

// Lines may be in any order, so nothing says which moment a repeated time means. A guess could put
// a dropout an hour out, or paint an hour that nobody monitored.
fn only_moment(wall: LocalTime, clocks: Zone) -> Moment {
  // It's refused unless the clocks showed it exactly once.
  claim if 0 < wall.date.year < 9999 {
    succeeds == any once: Moment { is_shown_only_at(once, wall, clocks) }
  }

  // Whenever the monitor wrote this time, no other moment is put in its place.
  claim if succeeds and 0 < wall.date.year < 9999 {
    every written: Moment {
      if clocks.shows(written, wall) { result == written }
    }
  }

  match clocks.to_moment(wall) {
    :unique(moment) => moment
    :skipped(_, _) => fail Problem.skipped
    :ambiguous(first, second) =>
      fail Problem.repeated(clocks.offset_at(first).seconds, clocks.offset_at(second).seconds)
  }
}

fn parse_time(field: Str, clocks: Zone?) -> Time {
  // A time with an offset, or Unix seconds, owes nothing to the zone. Any other needs one.
  claim if time.parse(field) is some(moment) {
    succeeds and result == moment.ms()
  } else if parse_seconds(field) is some(seconds) {
    if Time.of(seconds.units) is none { fails } else { succeeds and result == seconds.units }
  } else if clocks is some(given) and parse_local(field) is some(wall) {
    if 0 < wall.date.year < 9999 {
      if succeeds {
        is_shown_only_at(Moment.from_ms(result), wall, given)
      } else {
        every once: Moment { not is_shown_only_at(once, wall, given) }
      }
    }
  } else {
    fails
  }

  ms = if time.parse(field) is some(moment) {
    Int(moment.ms())
  } else if parse_seconds(field) is some(seconds) {
    seconds.units
  } else {
    wall = parse_local(field) else fail Problem.bad_time
    Int(only_moment(wall, clocks else fail Problem.no_zone).ms())
  }

  Time.of(ms) else fail Problem.bad_time
}

fn parse_span(line: Str, clocks: Zone?) -> Span {
  fields = if line.has(',') { line.split(',').list() } else { line.words().list() }
  [start, end] = fields else {
    has_spaced_time = fields.size > 2 and fields.any(word => time.Date.parse(word) is not none)
    fail if has_spaced_time { Problem.no_comma } else { Problem.bad_span }
  }

  first = parse_time(start.trim(), clocks)
  last = parse_time(end.trim(), clocks)
  if last < first { fail Problem.backwards }
  Span { first, last }
}

// Cuts a line into its fields and the name that follows that many, if it has one.
fn cut_name(line: Str, fields: Int) -> (Str, Str?) {
  var commas = 0
  for at, byte in line.bytes {
    if byte == '#' { return (line[..at].trim(), none) }
    if byte == ',' { commas += 1 }
    if commas == fields { return (line[..at].trim(), line[at + 1..].trim()) }
  }

  (line.trim(), none)
}

fn parse_lines<T: Owned>(
  text: Str,
  fields: Int,
  parse: fn(Str) -> T fails Problem,
) -> List<Line<T>> {
  var lines = List<Line<T>>()
  with_lf = text.replace("\r\n", "\n").replace("\r", "\n")
  for index, line in with_lf.lines() {
    (content, name) = cut_name(line, fields)
    if content.is_empty() and name is none { continue }
    number = index + 1
    value = parse(content) catch problem { fail BadLine { number, problem } }
    lines.push(Line { number, value, name })
  }

  lines
}

// Each line has one time, and then perhaps a comma and a name. A time with no offset is read on
// `clocks`.
pub fn dropouts(text: Str, clocks: Zone? = none) -> List<Line<Time>> {
  parse_lines(text, 1, line => parse_time(line, clocks))
}

// Each line has a start and an end, with a comma between them, or spaces if they hold none. If it's
// a comma, another may follow with a name.
pub fn spans(text: Str, clocks: Zone? = none) -> List<Line<Span>> {
  parse_lines(text, 2, line => parse_span(line, clocks))
}

// Fails at the first name that's empty, or that's missing though it's required.
pub fn check_names<T: Owned>(lines: [Line<T>], is_required: Bool) {
  for line in lines {
    number = line.number
    if line.name == "" { fail BadLine { number, problem: :empty_name } }
    if line.name is none and is_required { fail BadLine { number, problem: :no_name } }
  }
}
