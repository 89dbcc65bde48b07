fn times_in(text: Str) -> List<Time> { dropouts(text).map(line => line.value) }

expect times_in("1970-01-01T01:00:02+01:00\r\n\n# note\n 7.25 # again\n7.25") == [2000, 7250, 7250]
expect times_in("\u{feff}-1\n") == [-1000]
expect times_in("").is_empty()
expect times_in("# log\r1772409700\r1772409800\r") == [1_772_409_700_000, 1_772_409_800_000]
expect times_in("1772409700.123456") == [1_772_409_700_123]
expect dropouts("1\n\nnoon") fails BadLine { number: 3, problem: :bad_time }
expect dropouts("1772442900000") fails BadLine { number: 1, problem: :bad_time }
expect dropouts("2026-03-02T09:15:00") fails BadLine { number: 1, problem: :bad_time }

expect spans("1, 2\n3\t3").map(line => line.value)
  == [Span { first: 1000, last: 2000 }, Span { first: 3000, last: 3000 }]

expect spans("1") fails BadLine { number: 1, problem: :bad_span }
expect spans("1 2 3") fails BadLine { number: 1, problem: :bad_span }
expect spans("2 1") fails BadLine { number: 1, problem: :backwards }

expect dropouts("\n1 , Branch #12 \n# 2,Hull\n3 # late, again\n4,#4") == [
  Line { number: 2, value: 1000, name: "Branch #12" },
  Line { number: 4, value: 3000, name: none },
  Line { number: 5, value: 4000, name: "#4" },
]

expect spans("1,2,3\n1,2,Hull, Dock & Quay\n1,2 # all, always").map(line => line.name)
  == ["3", "Hull, Dock & Quay", none]

expect dropouts(",Hull") fails BadLine { number: 1, problem: :bad_time }
expect spans("1 2,Hull") fails BadLine { number: 1, problem: :bad_time }

expect check_names(dropouts("1\n2, \n3,"), false) fails BadLine { number: 2, problem: :empty_name }
expect check_names(dropouts("1,a\n2\n3,"), true) fails BadLine { number: 2, problem: :no_name }

test "a name is the rest of its line, whatever that holds" (text: Text) {
  name = text.replace("\r", ",").replace("\n", "#")
  expect dropouts("1,{name}\n").map(line => line.name) == [name.trim()]
  expect spans("1,2,{name}\n").map(line => line.name) == [name.trim()]
}

test "any text is either read or refused" (text: Text) {
  _ = dropouts(text) catch BadLine(_) { [] }
  _ = spans(text) catch BadLine(_) { [] }
}

table Ending | text: Str {
  lf         | "\n"
  cr_lf      | "\r\n"
  cr         | "\r"
}

test "every line is read and numbered, however it ends" (lines: List<(u8?, Bool, Ending)>) {
  var text = "", times = List<Time>()
  for (second, has_comment, ending) in lines {
    if second is some(value) {
      text.add("{value}")
      times.push(1000 * Int(value))
    }

    text.add(if has_comment { "# note" } else { " " })
    text.add(ending.text)
  }

  expect times_in(text) == times
  expect dropouts(text + "noon") fails BadLine { number: lines.size + 1, problem: :bad_time }
}

test "a time is the same in Unix seconds and as a date, with any decimals" (
  second: u32,
  nanos: u32,
) {
  decimals = (Int(nanos) % 1_000_000_000).zero_pad(9)
  fraction = decimals[..each(1..=9)]
  date = "{time.Timestamp.of(Moment.from_seconds(second))}".replace("Z", ".{fraction}Z")
  expect times_in("{second}.{fraction}") == times_in(date)
}
