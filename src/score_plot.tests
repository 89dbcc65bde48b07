import ./samples { day, hour, minute, nonstop, quick_settings, timer }
import ./settings { Settings }

const axes = Axes {
  frame: full_size,
  range: Range { shortest: hour, longest: 4 * hour },
  highest: 1600,
}

expect axes.x(F64(2 * hour)) == (full_size.left + full_size.right) / 2.0
expect axes.y(400) == (full_size.top + full_size.bottom) / 2.0
expect axes.marker(F64(minute), 1600)[0].text().contains("← 1m")
expect axes.marker(F64(day), 1600)[0].text().contains("1d →")

test "a range of one period still has a tick" {
  narrow = Axes { ..axes, range: Range { shortest: 97 * minute, longest: 97 * minute } }
  expect narrow.period_ticks().count(part => part.text().contains("1h 37m")) == 1
}

test "a bar above every score is still inside the frame, and no stem clears it" {
  settings = Settings { ..quick_settings(hour, 4 * hour), burst: 0 }
  found = analysis.analyze(timer(nonstop(1), 97 * minute), nonstop(1), settings)
  frame = Frame { left: 50.0, right: 90.0, top: 0.0, bottom: 100.0 }
  plot = draw_in(frame, found, 600_000, none).map(part => part.text()).join("")
  expect plot.contains("class='bar' d='M50 7.42L90 7.42'") and plot.contains("class='winner' d=''")
}
