import ./monitoring { Time }
import ./samples { hour, minute, monitored, second }

const hourly = Beat { anchor: 0.0, period: F64(hour), columns: 60 }

test "an account has the period that its runs share, and the turns of the longest" {
  // It restarts after 12 turns, 20m late.
  times = List<Time>.filled_by(32, turn => turn * hour + if turn < 12 { 0 } else { 20 * minute })
  monitoring = monitored([(0, 31 * hour + 20 * minute)])
  record = Record { times, monitoring, resolution: second }
  account = narrowing(record, hourly)[0]
  expect account.runs.map(run => run.size) == [12, 20]
  expect (account.period, account.most_turns) == (F64(hour), 20.0)

  // The first run's extent takes in the turn that was due before the restart.
  expect account.hit_rate == 32.0 / 33.0
}

test "there's no account without two repeats to give it a period" {
  monitoring = monitored([(0, 30 * hour)])
  record = Record { times: List<Time>.filled(each(0, 1), hour), monitoring, resolution: second }
  expect narrowing(record, hourly).is_empty()
  expect on_lines(record, hourly, record.tally(hourly).hits, 1) is none
}
