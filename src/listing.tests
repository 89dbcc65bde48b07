import ./branches { Branch }
import ./monitoring { Time }
import ./samples { day, flapping, hour, minute, nonstop, quick_settings, second, timer }
import ./survey { Job }

fn job(name: Str, dropouts: [Time]) -> Job {
  settings = quick_settings(hour, 2 * hour, second)
  Job { name, branch: Branch { dropouts, monitoring: nonstop(1) }, settings }
}

// These loose hourly repeats are just enough to beat the shuffles alone.
const weak: List<Time> = [hour, 2 * hour + minute, 11 * hour + minute, 12 * hour]

test "a doubtful branch keeps its other lines, but gets no period or caution on polling" {
  set_time_limit(120s)
  lucky = job("Hull", flapping(weak, 4, second) + [2 * day])
  rest = """
      Many dropouts were merged into bursts. To look for a faster timer, lower --burst.
      Not scored: 1 outside the monitored spans.
    """
  expect text(survey.search([lucky]), Given {}) == """
    Branches with a rhythm: 1 of 1.
    Hull: every 1h, 4 of 25 monitored repeats.
      If your monitor only checks every 1h, this may be its clock: give --resolution 1h.
    {rest}
    """
  among_many = survey.search(List.filled(60, lucky))[..1]
  expect text(among_many, Given {})
    == "Branches with a rhythm: 0 of 1.\nHull: doubtful, see --branch.\n{rest}"
}

test "rhythms go by their printed period, then come the doubtful, and ties go by name" {
  set_time_limit(120s)
  every_ms = [("a", 97 * minute), ("b", 97 * minute - 20), ("c", 61 * minute), ("D", 110 * minute)]
  var jobs = every_ms.map(((name, period)) => job(name, timer(nonstop(1), period)))
  jobs += [job("É", []), Job { ..job("Z", []), settings: none }, job("A", []), job("e", [])]
  jobs += List.filled(60, job("y", weak)) + [job("x", weak)]
  var names = ordered(survey.search(jobs)).map(finding => finding.job.name)
  names.dedup()
  expect names == ["c", "a", "b", "D", "x", "y", "A", "Z", "e", "É"]
}
