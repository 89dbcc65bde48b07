// Reads the two input files. Both skip blank lines, and anything after a #.
import time
import ./monitoring { Span, Time }

pub table Problem | message: Str {
  bad_time        | "expected a time such as 2026-03-02T09:15:00Z, or Unix seconds"
  bad_span        | "expected a start time and an end time"
  backwards       | "the span ends before it starts"
}

pub data BadLine { number: Int, problem: Problem }

type Seconds = Decimal(3)
type FineSeconds = Decimal(9)  // These only reach the year 2262.

fn parse_seconds(field: Str) -> Seconds? {
  Seconds.read(field) else Seconds.from_decimal(try FineSeconds.read(field), :floor)
}

fn parse_time(field: Str) -> Time {
  ms = if time.parse(field) is some(moment) {
    Int(moment.ms())
  } else {
    (parse_seconds(field) else fail Problem.bad_time).units
  }

  Time.of(ms) else fail Problem.bad_time
}

fn parse_span(line: Str) -> Span {
  fields = if line.has(',') { line.split(',').list() } else { line.words().list() }
  [start, end] = fields else fail Problem.bad_span
  first = parse_time(start.trim())
  last = parse_time(end.trim())
  if last < first { fail Problem.backwards }
  Span { first, last }
}

fn parse_lines<T: Owned>(text: Str, parse: fn(Str) -> T fails Problem) -> List<T> {
  var items = List<T>()
  with_lf = text.replace("\r\n", "\n").replace("\r", "\n")
  for index, line in with_lf.lines() {
    content = line.cut('#').0.trim()
    if content.is_empty() { continue }
    item = parse(content) catch problem { fail BadLine { number: index + 1, problem } }
    items.push(item)
  }

  items
}

// Each line has one time.
pub fn dropouts(text: Str) -> List<Time> { parse_lines(text, line => parse_time(line)) }

// Each line has a start and an end, with a comma or spaces between them.
pub fn spans(text: Str) -> List<Span> { parse_lines(text, line => parse_span(line)) }
