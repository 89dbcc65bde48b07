// What was found, in words. The terminal and the chart both show these.
import zone { Zone }
import ./analysis { Analysis }
import ./monitoring { Monitoring, Time }
import ./score
import ./words

pub const no_rhythm = "No rhythm found"

pub fn headline(analysis: Analysis) -> Text {
  claim (result == no_rhythm) == (analysis.rhythm() is none)
  claim if analysis.rhythm() is some(rhythm) { result.ends_with(words.period(rhythm.beat.period)) }

  rhythm = analysis.rhythm() else return no_rhythm
  "Dropouts repeat every " + words.period(rhythm.beat.period)
}

// The evidence for the headline, or against a rhythm.
pub fn evidence(analysis: Analysis) -> List<Text> {
  claim if analysis.rhythm() is some(rhythm) { result[0].starts_with("{rhythm.repeats.size} of ") }

  (best, settings) = (analysis.best_score(), analysis.settings)
  scored = "The best score, {score.text(best)},"
  shuffled = "{settings.shuffles} shuffled records"
  fit = analysis.fit else {
    as_good = analysis.shuffle_scores.count(other => other >= best)
    return ["{scored} was matched or beaten by {as_good} of {shuffled}."]
  }

  won = "{scored} beats all {shuffled}, whose best is {score.text(analysis.score_to_beat())}."
  rhythm = analysis.rhythm()
    else return [won, "But once its period is fitted, it only scores {score.text(fit.score)}."]

  margin = words.period(rhythm.margin())
  [
    "{rhythm.repeats.size} of {rhythm.chances} monitored repeats had a dropout within {margin}.",
    won,
  ]
}

// A line on the dropouts that nobody was monitoring, if there are any.
pub fn not_scored(dropouts: [Time], monitoring: Monitoring) -> List<Text> {
  strays = monitoring.count_strays(dropouts)
  if strays > 0 { ["Not scored: {strays} outside the monitored spans."] } else { [] }
}

// What was searched, and how.
pub fn method(
  dropouts: [Time],
  monitoring: Monitoring,
  analysis: Analysis,
  clocks: Zone?,
) -> List<Text> {
  settings = analysis.settings
  counted = dropouts.size.with_noun("dropout", "dropouts")
  bursts = analysis.bursts.with_noun("burst", "bursts")
  monitored = words.duration(monitoring.total)
  extent = words.duration(monitoring.extent().length())
  shortest = words.duration(settings.range.shortest)
  longest = words.duration(settings.range.longest)
  resolution = words.duration(settings.resolution, 1)
  seed = "seed {settings.seed}"
  lines: List<Text> = [
    "Monitoring began at {words.timestamp(monitoring.extent().first, clocks)}.",
    "{counted} in {bursts}, with {monitored} monitored out of {extent}.",
    "Tried periods from {shortest} to {longest}, with times good to {resolution} and {seed}.",
  ]

  lines + not_scored(dropouts, monitoring)
}

// The last line of details, for a branch that was asked for by name.
pub fn branch_line(name: Str) -> Text { "Branch: {name}." }

pub fn text(
  dropouts: [Time],
  monitoring: Monitoring,
  analysis: Analysis,
  cautions: [Text],
  branch: Text?,
  clocks: Zone?,
) -> Text {
  var details = cautions + evidence(analysis) + method(dropouts, monitoring, analysis, clocks)
  if branch is some(name) { details.push(branch_line(name)) }
  "{headline(analysis)}.\n{details.join("\n")}"
}
