expect dropouts("1970-01-01T01:00:02+01:00\r\n\n# note\n 7.25 # again\n7.25") == [2000, 7250, 7250]
expect dropouts("\u{feff}-1\n") == [-1000]
expect dropouts("").is_empty()
expect dropouts("# log\r1772409700\r1772409800\r") == [1_772_409_700_000, 1_772_409_800_000]
expect dropouts("1772409700.123456") == [1_772_409_700_123]
expect dropouts("1\n\nnoon") fails BadLine { number: 3, problem: :bad_time }
expect dropouts("1772442900000") fails BadLine { number: 1, problem: :bad_time }
expect dropouts("2026-03-02T09:15:00") fails BadLine { number: 1, problem: :bad_time }

expect spans("1, 2\n3\t3") == [Span { first: 1000, last: 2000 }, Span { first: 3000, last: 3000 }]
expect spans("1") fails BadLine { number: 1, problem: :bad_span }
expect spans("1,2,3") fails BadLine { number: 1, problem: :bad_span }
expect spans("2 1") fails BadLine { number: 1, problem: :backwards }

test "any text is either read or refused" (text: Text) {
  _ = dropouts(text) catch BadLine(_) { [] }
  _ = spans(text) catch BadLine(_) { [] }
}

table Ending | text: Str {
  lf         | "\n"
  cr_lf      | "\r\n"
  cr         | "\r"
}

test "every line is read and numbered, however it ends" (lines: List<(u8?, Bool, Ending)>) {
  var text = "", times = List<Time>()
  for (second, has_comment, ending) in lines {
    if second is some(value) {
      text.add("{value}")
      times.push(1000 * Int(value))
    }

    text.add(if has_comment { "# note" } else { " " })
    text.add(ending.text)
  }

  expect dropouts(text) == times
  expect dropouts(text + "noon") fails BadLine { number: lines.size + 1, problem: :bad_time }
}

test "a time is the same in Unix seconds and as a date, with any decimals" (
  second: u32,
  nanos: u32,
) {
  decimals = (Int(nanos) % 1_000_000_000).zero_pad(9)
  fraction = decimals[..each(1..=9)]
  date = "{time.Timestamp.of(Moment.from_seconds(second))}".replace("Z", ".{fraction}Z")
  expect dropouts("{second}.{fraction}") == dropouts(date)
}
