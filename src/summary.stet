// What was found, in words.
import ./monitoring { Monitoring, Time }
import ./words

pub fn record_lines(dropouts: [Time], monitoring: Monitoring) -> List<Text> {
  counted = dropouts.size.with_noun("dropout", "dropouts")
  monitored = words.duration(monitoring.total)
  extent = words.duration(monitoring.extent().length())
  var lines: List<Text> = ["{counted}, with {monitored} monitored out of {extent}."]
  strays = dropouts.count(time => monitoring.reading_at(time) is none)
  if strays > 0 {
    lines.push("Not scored: {strays} outside the monitored spans.")
  }

  lines
}
