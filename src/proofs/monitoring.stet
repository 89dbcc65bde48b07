part of monitoring

// `total` is the number of monitored moments.
pub proof fn total_counts_moments(monitoring: Monitoring, from: Int, to: Int) {
  require every span in monitoring.spans { from <= span.first and span.last < to }
  claim range_list(from, to).count(time => is_covered(monitoring.spans, time)) == monitoring.total

  spans = monitoring.spans
  last = spans.size - 1
  reading_counts_moments(monitoring, from, last)
  count_through_span(spans, from, last, to)
}

proof fn reading_counts_moments(monitoring: Monitoring, from: Int, index: Int) {
  require 0 <= index < monitoring.spans.size and from <= monitoring.spans[0].first
  decreases index
  claim range_list(from, monitoring.spans[index].first)
      .count(time => is_covered(monitoring.spans, time))
    == monitoring.readings[index]

  spans = monitoring.spans
  if index > 0 {
    reading_counts_moments(monitoring, from, index - 1)
    count_through_span(spans, from, index - 1, spans[index].first)
  }
}

// A span, with the gap that follows it, adds just its length.
proof fn count_through_span(spans: [Span], from: Int, index: Int, to: Int) {
  require are_apart(spans),
    0 <= index < spans.size,
    from <= spans[index].first,
    spans[index].last < to
  require index + 1 == spans.size or to <= spans[index + 1].first
  claim range_list(from, to).count(time => is_covered(spans, time))
    == range_list(from, spans[index].first).count(time => is_covered(spans, time))
      + spans[index].last
      + 1
      - spans[index].first

  (first, end) = (spans[index].first, spans[index].last + 1)
  range_list_join(from, first, end)
  count_range(range_list(end, to), time => is_covered(spans, time))
}
