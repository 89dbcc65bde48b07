// What was found in each branch, in words. The terminal and the chart both show these.
import ./cautions { Given }
import ./summary
import ./survey { Finding }
import ./words

// Rhythms come first, by their printed period. Then come the doubtful, and then the rest.
fn rank(finding: Finding) -> (Int, Int) {
  if finding.rhythm() is some(rhythm) { return (0, words.rounded(rhythm.beat.period)) }
  if finding.is_doubtful() { (1, 0) } else { (2, 0) }
}

pub fn ordered(findings: [Finding]) -> List<Finding> {
  findings.sorted_by(finding => (rank(finding), finding.job.name[..]))
}

pub fn headline(findings: [Finding]) -> Text {
  announced = findings.count(finding => finding.rhythm() is not none)
  "Branches with a rhythm: {announced} of {findings.size}"
}

fn verdict(finding: Finding) -> Text {
  if finding.alone is none { return "too short to search" }
  if finding.is_doubtful() { return "doubtful, see --branch" }
  rhythm = finding.rhythm() else return "no rhythm"
  period = words.period(rhythm.beat.period)
  "every {period}, {rhythm.repeats.size} of {rhythm.chances} monitored repeats"
}

pub fn line(finding: Finding) -> Text { "{finding.job.name}: {verdict(finding)}." }

// Those that the branch gets alone, but the one on polling would give away a doubtful period.
pub fn cautions_for(finding: Finding, given: Given) -> List<Text> {
  alone = finding.alone else return []
  branch = finding.job.branch
  if finding.is_doubtful() {
    cautions.burst_lines(branch.dropouts, branch.monitoring, alone, given)
  } else {
    cautions.lines(branch.dropouts, branch.monitoring, alone, given)
  }
}

pub fn not_scored(finding: Finding) -> List<Text> {
  summary.not_scored(finding.job.branch.dropouts, finding.job.branch.monitoring)
}

pub fn text(findings: [Finding], given: Given) -> Text {
  var lines: List<Text> = ["{headline(findings)}."]
  for finding in findings {
    lines.push(line(finding))
    for note in cautions_for(finding, given) + not_scored(finding) { lines.push("  {note}") }
  }

  lines.join("\n")
}
