// What a record's shuffles score. Each gets the same search as the record, so that it has as many
// chances to be lucky.
import random { Rng }
import ./beat { Record }
import ./bursts { Bursts }
import ./folding { Search }
import ./monitoring { Monitoring, Time }
import ./restarts
import ./score { Score }
import ./settings { Settings }
import ./shuffles

fn draw_shuffles(bursts: Bursts, count: Size, edit rng: Rng) -> List<List<Time>> {
  claim result.size == count

  log = bursts.log
  var records = List<List<Time>>()
  for _ in 0..count {
    records.push(
      shuffles.scatter(bursts.starts.size, log.monitoring, bursts.gap, log.tick, edit rng)
    )
  }

  records
}

// The score of each shuffle's best trial period.
pub fn trial_scores(bursts: Bursts, settings: Settings, edit rng: Rng) -> List<Score> {
  claim result.size == settings.shuffles

  monitoring = bursts.log.monitoring
  search = Search { monitoring, range: settings.range, resolution: settings.resolution }
  search.best_scores(draw_shuffles(bursts, settings.shuffles, edit rng))
}

// The scores of more shuffles like those of an analysis, which draws its own from stream 0.
pub fn fresh_scores(
  dropouts: [Time],
  monitoring: Monitoring,
  settings: Settings,
  stream: Int,
) -> List<Score> uses nothing {
  require stream > 0
  claim result.size == settings.shuffles

  var rng = random.stream(settings.seed, stream)
  trial_scores(settings.bursts(dropouts, monitoring), settings, edit rng)
}

// The score of each shuffle's runs, when it's searched for a timer that restarts.
pub fn restart_scores(bursts: Bursts, settings: Settings) -> List<Score> {
  claim result.size == settings.shuffles

  var rng = random.new(settings.seed)
  draw_shuffles(bursts, settings.shuffles, edit rng).map(scattered => {
    times = shuffles.round(scattered, bursts.log.monitoring, bursts.log.tick)
    restarts.best_score(Record { ..bursts.record(), times })
  })
}
