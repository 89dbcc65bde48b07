part of polling

// If `numbers` covers the monitored ticks, and `hits` lists those that have a dropout, their sizes
// are the two counts in the rule.
proof fn counts_decide_the_quarter(
  dropouts: [Time],
  monitoring: Monitoring,
  start: Int,
  spread: Int,
  numbers: Monitoring,
  hits: [Int],
) {
  require 0 <= start < 300_000, 0 <= spread <= 5000, hits.all_distinct(n => n)
  require every n: Int {
    is_covered(numbers.spans, n) == is_watched(monitoring.spans, start + n * 300_000, spread)
  }

  require every n: Int {
    hits.has(n)
      == (is_covered(numbers.spans, n) and has_dropout(dropouts, start + n * 300_000, spread))
  }

  require every n in hits { is_covered(numbers.spans, n) }
  claim is_under_a_quarter(dropouts, monitoring.spans, start, spread)
    == (4 * hits.size < numbers.total)

  spans = monitoring.spans
  from = spans[0].first.floor_div(300_000) - 2
  to = spans[spans.size - 1].last.floor_div(300_000) + 1
  prove every span in numbers.spans {
    is_covered(numbers.spans, span.first) and is_covered(numbers.spans, span.last)
  }

  total_counts_moments(numbers, from, to)
  size_counts_members(hits, from, to)
}

proof fn size_counts_members(numbers: [Int], from: Int, to: Int) {
  require numbers.all_distinct(n => n), every n in numbers { from <= n < to }
  claim range_list(from, to).count(n => numbers.has(n)) == numbers.size

  if numbers.last() is some(last) {
    rest = numbers[..numbers.size - 1]
    size_counts_members(rest, from, to)
    count_differs_at(range_list(from, to), last - from, n => numbers.has(n), n => rest.has(n))
  }
}
