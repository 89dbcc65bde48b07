// Sorts the lines of the two files by the branch that they're for.
import ./input { Line }
import ./monitoring { Monitoring, Span, Time, is_covered }

pub data Files { dropouts: List<Line<Time>>, spans: List<Line<Span>> }

// The branches, in code point order.
pub fn Files.names(self) -> List<Text> {
  given = @dropouts.filter_map(line => line.name) + @spans.filter_map(line => line.name)
  Set.of(given.filter(name => name != "")).keys().sorted()
}

// The first branch that has no span at all.
pub fn Files.unmonitored(self) -> Text? {
  if @spans.any(line => line.name is none) { return none }
  watched = Set.of(@spans.filter_map(line => line.name))
  @names().first_where(name => not watched.has(name))
}

// What files with only one branch's lines would hold.
pub data Branch { dropouts: List<Time>, monitoring: Monitoring }

// Files without names are one branch, whose `name` is none. Returns none if it has no span.
pub fn Files.branch(self, name: Text?) -> Branch? {
  dropouts = @dropouts.filter(line => line.name == name).map(line => line.value)
  spans = @spans.filter(line => line.name is none or line.name == name).map(line => line.value)
  Branch { dropouts, monitoring: try Monitoring.of(spans) }
}
