// When monitoring was running.
part proofs/monitoring

// Milliseconds since 1970, in the years 0 to 9999.
pub type Time = Int where -62_167_219_200_000 <= it <= 253_402_300_799_999

// Includes both ends, since a log often stops at the very moment of a dropout.
pub data Span { first: Time, last: Time } where first <= last

pub fn Span.length(self) -> Int { @last - @first + 1 }

pub spec fn is_covered(spans: [Span], time: Int) -> Bool {
  any span in spans { span.first <= time <= span.last }
}

spec fn are_apart(spans: [Span]) -> Bool {
  every i in 0..spans.size, j in 0..spans.size {
    if i < j { spans[i].last + 1 < spans[j].first }
  }
}

// Sorts the spans, and joins those that overlap or touch.
fn merge(spans: [Span]) -> List<Span> {
  claim every time: Int { is_covered(result, time) == is_covered(spans, time) }
  claim are_apart(result)
  claim result.is_empty() == spans.is_empty()

  ordered = spans.sorted_by(span => span.first)
  var merged = List<Span>()
  for at, span in ordered {
    invariant every time: Int { is_covered(merged, time) == is_covered(ordered[..at], time) }
    invariant at == 0 or merged[merged.size - 1].first <= ordered[at - 1].first

    if merged.last() is some(previous) and span.first <= previous.last + 1 {
      merged[merged.size - 1] = Span { first: previous.first, last: max(previous.last, span.last) }
    } else {
      merged.push(span)
    }
  }

  merged
}

// Besides the wall clock there's a *monitored clock*, which starts at 0 and only ticks while
// monitoring runs. `readings` has what it shows as each span begins, and `total` at the end.
pub type Monitoring { pub readonly spans: List<Span>, readings: List<Int>, pub readonly total: Int }
  claim @spans.size > 0 and are_apart(@spans)
  claim @readings.size == @spans.size and @readings[0] == 0
  claim every i, span in @spans {
    @readings[i] + span.length() == if i + 1 < @spans.size { @readings[i + 1] } else { @total }
  }

// Returns none if there are no spans.
pub fn Monitoring.of(given: [Span]) -> Monitoring? {
  claim (result is none) == given.is_empty()
  claim if result is some(monitoring) {
    every time: Int {
      is_covered(monitoring.spans, time) == is_covered(given, time)
    }
  }

  if given.is_empty() { return none }
  spans = merge(given)
  var readings = List<Int>(), total = 0
  for at, span in spans {
    invariant readings.size == at and (if at == 0 { total } else { readings[0] }) == 0

    readings.push(total)
    total += span.length()
  }

  Monitoring { spans, readings, total }
}

// From the first monitored moment to the last, with the gaps.
pub fn Monitoring.extent(self) -> Span {
  Span { first: @spans[0].first, last: @spans[@spans.size - 1].last }
}

// Reads the monitored clock, or returns none if nobody was monitoring at that time.
pub fn Monitoring.reading_at(self, time: Time) -> Int? {
  claim (result is not none) == is_covered(@spans, time)

  index = @spans.partition_point(span => span.last < time)
  span = try @spans.get(index)
  if time < span.first { none } else { @readings[index] + time - span.first }
}

// The reverse of `reading_at`.
pub fn Monitoring.time_at(self, reading: Int) -> Time {
  require 0 <= reading < @total
  claim is_covered(@spans, result)

  index = @readings.partition_point(start => start <= reading) - 1
  @spans[index].first + reading - @readings[index]
}

// A *stray* is a dropout that nobody was monitoring.
pub fn Monitoring.count_strays(self, dropouts: [Time]) -> Size {
  dropouts.count(time => @reading_at(time) is none)
}
