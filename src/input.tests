import tzdata

fn times_in(text: Str, clocks: Zone? = none) -> List<Time> {
  dropouts(text, clocks).map(line => line.value)
}

expect times_in("1970-01-01T01:00:02+01:00\r\n\n# note\n 7.25 # again\n7.25") == [2000, 7250, 7250]
expect times_in("\u{feff}-1\n") == [-1000]
expect times_in("").is_empty()
expect times_in("# log\r1772409700\r1772409800\r") == [1_772_409_700_000, 1_772_409_800_000]
expect times_in("1772409700.123456") == [1_772_409_700_123]
expect dropouts("1\n\nnoon") fails BadLine { number: 3, problem: :bad_time }
expect dropouts("1772442900000") fails BadLine { number: 1, problem: :bad_time }
expect dropouts("2026-03-02T09:15:00") fails BadLine { number: 1, problem: :no_zone }

expect spans("1, 2\n3\t3").map(line => line.value)
  == [Span { first: 1000, last: 2000 }, Span { first: 3000, last: 3000 }]

expect spans("1") fails BadLine { number: 1, problem: :bad_span }
expect spans("1 2 3") fails BadLine { number: 1, problem: :bad_span }
expect spans("2 1") fails BadLine { number: 1, problem: :backwards }

expect dropouts("\n1 , Branch #12 \n# 2,Hull\n3 # late, again\n4,#4") == [
  Line { number: 2, value: 1000, name: "Branch #12" },
  Line { number: 4, value: 3000, name: none },
  Line { number: 5, value: 4000, name: "#4" },
]

expect spans("1,2,3\n1,2,Hull, Dock & Quay\n1,2 # all, always").map(line => line.name)
  == ["3", "Hull, Dock & Quay", none]

expect dropouts(",Hull") fails BadLine { number: 1, problem: :bad_time }
expect spans("1 2,Hull") fails BadLine { number: 1, problem: :bad_time }

expect check_names(dropouts("1\n2, \n3,"), false) fails BadLine { number: 2, problem: :empty_name }
expect check_names(dropouts("1,a\n2\n3,"), true) fails BadLine { number: 2, problem: :no_name }

test "a name is the rest of its line, whatever that holds" (text: Text) {
  name = text.replace("\r", ",").replace("\n", "#")
  expect dropouts("1,{name}\n").map(line => line.name) == [name.trim()]
  expect spans("1,2,{name}\n").map(line => line.name) == [name.trim()]
}

test "any text is either read or refused" (text: Text) {
  clocks: Zone? = if each(false, true) { london() } else { none }
  _ = dropouts(text, clocks) catch BadLine(_) { [] }
  _ = spans(text, clocks) catch BadLine(_) { [] }
}

table Ending | text: Str {
  lf         | "\n"
  cr_lf      | "\r\n"
  cr         | "\r"
}

test "every line is read and numbered, however it ends" (lines: List<(u8?, Bool, Ending)>) {
  var text = "", times = List<Time>()
  for (second, has_comment, ending) in lines {
    if second is some(value) {
      text.add("{value}")
      times.push(1000 * Int(value))
    }

    text.add(if has_comment { "# note" } else { " " })
    text.add(ending.text)
  }

  expect times_in(text) == times
  expect dropouts(text + "noon") fails BadLine { number: lines.size + 1, problem: :bad_time }
}

test "a time is the same in Unix seconds and as a date, with any decimals" (
  second: u32,
  nanos: u32,
) {
  decimals = (Int(nanos) % 1_000_000_000).zero_pad(9)
  fraction = decimals[..each(1..=9)]
  date = "{time.Timestamp.of(Moment.from_seconds(second))}".replace("Z", ".{fraction}Z")
  expect times_in("{second}.{fraction}") == times_in(date)
}

test "only Unix seconds have a limit of nine decimals" {
  expect times_in("1970-01-01T00:01:40.1239999999Z") == [100_123]
  expect dropouts("100.1239999999") fails BadLine { number: 1, problem: :bad_time }
}

fn named(name: Str) -> Zone { tzdata.load(name) else panic("the zone exists") }

fn london() -> Zone { named("Europe/London") }

test "a time with no offset is on the zone's clock, and the others are as they were" {
  (written, utc) = each(
    ("2026-01-06 09:15:00", "2026-01-06T09:15:00Z"),
    ("2026-07-06 09:15:00", "2026-07-06T08:15:00Z"),
    ("2026-07-06T00:15:00.123456789", "2026-07-05T23:15:00.123Z"),
    ("2026-03-29 00:59:59.9999", "2026-03-29T00:59:59.999Z"),
    ("2026-03-29 02:00:00", "2026-03-29T01:00:00Z"),
    ("2026-10-25 00:59:59.9999", "2026-10-24T23:59:59.999Z"),
    ("2026-10-25 02:00:00", "2026-10-25T02:00:00Z"),
    ("2126-07-06 09:15:00", "2126-07-06T08:15:00Z"),
    ("2016-12-31 23:59:60", "2016-12-31T23:59:60Z"),
    ("2026-07-06 09:15:00Z", "2026-07-06T09:15:00Z"),
    ("2026-10-25 01:30:00+01:00", "2026-10-25T00:30:00Z"),
    ("2026-03-29 01:30:00-05:00", "2026-03-29T06:30:00Z"),
    ("1783329300", "2026-07-06T09:15:00Z"),
  )

  expect times_in(written, london()) == times_in(utc)
  expect spans("0, {written} ,Hull", london()) == spans("0,{utc},Hull")
}

test "a time that the clocks skipped or showed twice is refused" {
  clock = each("01:00:00", "01:30:00", "01:59:59.9999")
  expect dropouts("1\n2026-03-29 {clock}", london()) fails BadLine { number: 2, problem: :skipped }
  expect spans("1,2026-10-25 {clock}", london()) fails BadLine {
    number: 1,
    problem: :repeated(3600, 0),
  }
}

expect dropouts("2011-12-30 12:00:00", named("Pacific/Apia")) fails BadLine {
  problem: :skipped,
  ..,
}

expect dropouts("2026-04-05 01:45:00", named("Australia/Lord_Howe")) fails BadLine {
  problem: :repeated(39_600, 37_800),
  ..,
}

test "a local time has to be whole, and on the calendar" {
  text = each("2026-07-06", "2026-07-06 09:15", "2026-02-30 09:15:00", "0000-01-01 00:00:00")
  expect dropouts(text, named("Asia/Kolkata")) fails BadLine { number: 1, problem: :bad_time }
}

test "a span whose times hold a space needs its comma" {
  (start, end) = ("2026-07-06T09:15:00", "2026-07-07T09:15:00")
  (spaced_start, spaced_end) = (start.replace("T", " "), end.replace("T", " "))
  expect spans("{start} {end}", london()) == spans("{spaced_start},{spaced_end}", london())

  line = each("{spaced_start} {spaced_end}", "{start} {spaced_end}", "{spaced_start} 1783415700")
  expect spans(line, london()) fails BadLine { number: 1, problem: :no_comma }

  // A date and its time aren't taken for a start and an end.
  expect spans(spaced_start, london()) fails BadLine { number: 1, problem: :bad_time }
}

// On the clock, this seems to end before it starts.
expect spans("2026-07-06 09:15:00,2026-07-06 08:45:00Z", london())[0].value.length() == 1_800_001

test "a moment in any zone is read back from its clock time, unless that came twice" (
  pick: u16,
  second: u32,
) {
  names = tzdata.names()
  clocks = named(names[Int(pick) % names.size])
  change = clocks.next_change(Moment.from_seconds(second)) else Moment.from_seconds(second)
  moment = change + each(-3h, -1h, -1ms, 0s, 59m, 1h)
  written = clocks.format("%F %T%.f", moment)
  times = times_in(written, clocks) catch BadLine { problem: :repeated(before, after), .. } {
    back = 1s * (before - after)
    twin = if moment < change { moment + back } else { moment - back }
    expect twin != moment and clocks.format("%F %T%.f", twin) == written
    return
  }

  expect times == [moment.ms()]
}
