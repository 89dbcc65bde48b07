import tzdata

fn shown(utc: Str, name: Str) -> Text {
  moment = time.parse(utc) else panic("it's a time")
  timestamp(moment.ms(), tzdata.load(name))
}

expect shown("2026-07-05T23:00:00Z", "Europe/London") == "2026-07-06T00:00:00+01:00"
expect shown("2026-03-02T09:15:00Z", "UTC") == "2026-03-02T09:15:00+00:00"
expect shown("2026-03-02T01:15:00.25Z", "America/St_Johns") == "2026-03-01T21:45:00.25-03:30"

// The offset tells the two 01:30s apart.
expect shown("2026-10-25T00:30:00Z", "Europe/London") == "2026-10-25T01:30:00+01:00"
expect shown("2026-10-25T01:30:00Z", "Europe/London") == "2026-10-25T01:30:00+00:00"

// A router may log such times before its clock is set.
expect shown("1970-01-01T00:00:00Z", "Africa/Monrovia") == "1969-12-31T23:15:30-00:44:30"
expect shown("0000-01-01T00:00:00Z", "America/New_York") == "0000-01-01T00:00:00+00:00"
expect shown("9999-12-31T23:59:59Z", "Asia/Kolkata") == "9999-12-31T23:59:59+00:00"

test "a time that's shown in any zone is read back as the same moment" (pick: u16, ms: Time) {
  names = tzdata.names()
  clocks = tzdata.load(names[Int(pick) % names.size])

  // Since 1973, no offset has had seconds, which a file can't give.
  at = each(ms.abs(), ms.abs() % 2_000_000_000_000)
  since_1973 = Time.of(at + 94_694_400_000) else at
  expect time.parse(timestamp(since_1973, clocks)) == Moment.from_ms(since_1973)
}
