import ./samples { day, hour, minute }

const axes = Axes { range: Range { shortest: hour, longest: 4 * hour }, highest: 1600 }

expect axes.x(F64(2 * hour)) == (left + right) / 2.0
expect axes.y(400) == (top + bottom) / 2.0
expect axes.marker(F64(minute), 1600)[0].text().contains("← 1m")
expect axes.marker(F64(day), 1600)[0].text().contains("1d →")

test "a range of one period still has a tick" {
  narrow = Axes { ..axes, range: Range { shortest: 97 * minute, longest: 97 * minute } }
  expect narrow.period_ticks().count(part => part.text().contains("1h 37m")) == 1
}
