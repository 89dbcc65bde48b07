// Reads the two input files. Both skip blank lines, and anything after a # that isn't in a name.
import time
import ./monitoring { Span, Time }

pub table Problem | message: Str {
  bad_time        | "expected a time such as 2026-03-02T09:15:00Z, or Unix seconds"
  bad_span        | "expected a start time and an end time"
  backwards       | "the span ends before it starts"
  empty_name      | "the branch's name is empty"
  no_name         | "expected a branch's name, since other lines have one"
}

pub data BadLine { number: Int, problem: Problem }

// A dropout or a span, and the branch that it's for.
pub data Line<T> { number: Int, value: T, name: Text? }

type Seconds = Decimal(3)
type FineSeconds = Decimal(9)  // These only reach the year 2262.

fn parse_seconds(field: Str) -> Seconds? {
  Seconds.read(field) else Seconds.from_decimal(try FineSeconds.read(field), :floor)
}

fn parse_time(field: Str) -> Time {
  ms = if time.parse(field) is some(moment) {
    Int(moment.ms())
  } else {
    (parse_seconds(field) else fail Problem.bad_time).units
  }

  Time.of(ms) else fail Problem.bad_time
}

fn parse_span(line: Str) -> Span {
  fields = if line.has(',') { line.split(',').list() } else { line.words().list() }
  [start, end] = fields else fail Problem.bad_span
  first = parse_time(start.trim())
  last = parse_time(end.trim())
  if last < first { fail Problem.backwards }
  Span { first, last }
}

// Cuts a line into its fields and the name that follows that many, if it has one.
fn cut_name(line: Str, fields: Int) -> (Str, Str?) {
  var commas = 0
  for at, byte in line.bytes {
    if byte == '#' { return (line[..at].trim(), none) }
    if byte == ',' { commas += 1 }
    if commas == fields { return (line[..at].trim(), line[at + 1..].trim()) }
  }

  (line.trim(), none)
}

fn parse_lines<T: Owned>(
  text: Str,
  fields: Int,
  parse: fn(Str) -> T fails Problem,
) -> List<Line<T>> {
  var lines = List<Line<T>>()
  with_lf = text.replace("\r\n", "\n").replace("\r", "\n")
  for index, line in with_lf.lines() {
    (content, name) = cut_name(line, fields)
    if content.is_empty() and name is none { continue }
    number = index + 1
    value = parse(content) catch problem { fail BadLine { number, problem } }
    lines.push(Line { number, value, name })
  }

  lines
}

// Each line has one time, and then perhaps a comma and a name.
pub fn dropouts(text: Str) -> List<Line<Time>> { parse_lines(text, 1, line => parse_time(line)) }

// Each line has a start and an end, with a comma or spaces between them. If it's a comma, another
// may follow with a name.
pub fn spans(text: Str) -> List<Line<Span>> { parse_lines(text, 2, line => parse_span(line)) }

// Fails at the first name that's empty, or that's missing though it's required.
pub fn check_names<T: Owned>(lines: [Line<T>], is_required: Bool) {
  for line in lines {
    number = line.number
    if line.name == "" { fail BadLine { number, problem: :empty_name } }
    if line.name is none and is_required { fail BadLine { number, problem: :no_name } }
  }
}
