import ./samples { hour, minute, monitored, polled, quick_settings }

// Bursts that are this crowded keep to every other tick for a long time, by chance.
test "shuffles have the same chance as the record to pass for a timer that restarts" {
  set_time_limit(120s)
  var with_runs = 0, alarms = 0
  for seed in 100..140 {
    var rng = random.new(-seed)
    chosen = Settings { ..quick_settings(10 * minute, hour, minute), seed }
    dropouts = shuffles.scatter(140, monitored([(0, 5 * hour - 1)]), 2 * minute, minute, edit rng)
    bursts = chosen.bursts(polled(dropouts, minute), monitored([(minute, 5 * hour)]))
    score = restarts.best_score(bursts.record())
    with_runs += Int(score > 0)
    alarms += Int(restart_scores(bursts, chosen).all(other => score > other))
  }

  expect with_runs >= 20 and alarms <= 8
}
