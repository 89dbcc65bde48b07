// Searches every branch alone, and decides which rhythms clear the higher bar.
import ./analysis { Analysis }
import ./branches { Branch }
import ./chance
import ./luck { Yardstick }
import ./rhythm { Rhythm }
import ./score { Score }
import ./settings { Settings }
import ./work

// A branch that's too short to search has no settings.
pub data Job { name: Text, branch: Branch, settings: Settings? }

// `alone` is what the branch gets by itself, and `bar` is what it has to beat among the others.
pub type Finding { pub readonly job: Job, pub readonly alone: Analysis?, pub readonly bar: Score }
  claim (@alone is none) == (@job.settings is none)
  claim if @alone is some(alone) and @job.settings is some(settings) {
    identical(alone, analysis.analyze(@job.branch.dropouts, @job.branch.monitoring, settings))
  }
  claim if @alone is some(alone) { alone.shuffle_scores.all(score => score <= @bar) }
  claim if @alone is some(alone) and alone.fit is some(fit) {
    every repeat in fit.repeats { @job.branch.dropouts.has(repeat.time) }
  }

// What's announced. Both of its scores have to clear the bar, as they had to beat the shuffles.
pub fn Finding.rhythm(self) -> read Rhythm? {
  claim (result is not none)
    == (@alone is some(alone)
      and alone.fit is some(fit)
      and alone.best_score() > @bar
      and fit.score > @bar)
  claim if result is some(rhythm) {
    @alone is some(alone) and alone.rhythm() is some(own) and identical(rhythm, own)
  }

  alone = try @alone
  rhythm = try alone.rhythm()
  if alone.best_score() > @bar and rhythm.score > @bar { rhythm } else { none }
}

pub fn Finding.is_doubtful(self) -> Bool {
  @alone is some(alone) and alone.rhythm() is not none and @rhythm() is none
}

fn is_bar_raised(jobs: [Job]) -> Bool { jobs.count(job => job.settings is not none) > 1 }

pub fn is_slow(jobs: [Job]) -> Bool {
  steps = jobs.sum(job => {
    settings = job.settings else return 0.0
    work.steps(job.branch.dropouts, job.branch.monitoring, settings)
  })

  // Raising the bar takes as many shuffles again.
  (if is_bar_raised(jobs) { 2.0 * steps } else { steps }) > work.slow_steps
}

fn search_alone(job: Job) -> Finding {
  settings = job.settings else return Finding { job, alone: none, bar: 0 }
  alone = analysis.analyze(job.branch.dropouts, job.branch.monitoring, settings)
  Finding { job, bar: alone.score_to_beat(), alone }
}

// The luck of the luckiest fresh shuffle of any branch.
fn greatest_luck(findings: [Finding]) -> F64 {
  var greatest = -F64.infinity()
  for at, finding in findings {
    alone = finding.alone else continue
    branch = finding.job.branch
    fresh = chance.fresh_scores(branch.dropouts, branch.monitoring, alone.settings, at + 1)
    greatest = max(greatest, Yardstick.of(alone.shuffle_scores).luck(fresh))
  }

  greatest
}

fn Finding.raised(self, luck: F64) -> Finding {
  alone = @alone else return self
  Finding { ..self, bar: max(@bar, Yardstick.of(alone.shuffle_scores).score_with(luck)) }
}

// Has a finding for each job, in the same order.
pub fn search(jobs: [Job]) -> List<Finding> uses nothing {
  claim result.size == jobs.size
  claim every at, finding in result { identical(finding.job, jobs[at]) }

  // With one branch to search, the bar isn't raised.
  claim if jobs.count(job => job.settings is not none) == 1 {
    every finding in result { not finding.is_doubtful() }
  }

  findings = jobs.map(job => search_alone(job))
  if not is_bar_raised(jobs) { return findings }
  luck = greatest_luck(findings)
  findings.map(finding => finding.raised(luck))
}
