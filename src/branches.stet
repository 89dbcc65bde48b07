// Sorts the lines of the two files by the branch that they're for.
import ./input { Line }
import ./monitoring { Monitoring, Span, Time, is_covered }

pub data Files { dropouts: List<Line<Time>>, spans: List<Line<Span>> }

// The branches, in code point order.
pub fn Files.names(self) -> List<Text> {
  claim every name: Text {
    result.has(name)
      == (name != ""
        and (any line in @dropouts { line.name == name }
          or any line in @spans { line.name == name }))
  }

  claim every name in result { result.count(other => other == name) == 1 }

  given = @dropouts.filter_map(line => line.name) + @spans.filter_map(line => line.name)
  Set.of(given.filter(name => name != "")).keys().sorted()
}

// The first branch that has no span at all.
pub fn Files.unmonitored(self) -> Text? {
  if @spans.any(line => line.name is none) { return none }
  watched = Set.of(@spans.filter_map(line => line.name))
  @names().first_where(name => not watched.has(name))
}

// True if the names could all be milliseconds, which some loggers write as in 00:15:00,123.
pub fn may_be_milliseconds(dropouts: [Line<Time>]) -> Bool {
  not dropouts.is_empty() and dropouts.all(line => {
    line.name is some(name) and name.size == 3 and name.bytes.all(byte => byte.is_digit())
  })
}

// What files with only one branch's lines would hold.
pub data Branch { dropouts: List<Time>, monitoring: Monitoring }

// Files without names are one branch, whose `name` is none. Returns none if it has no span.
pub fn Files.branch(self, name: Text?) -> Branch? {
  claim if result is some(branch) {
    branch.dropouts == @dropouts.filter(line => line.name == name).map(line => line.value)
  }

  claim if result is some(branch) {
    every time: Int {
      is_covered(branch.monitoring.spans, time) == any line in @spans {
        (line.name is none or line.name == name) and line.value.first <= time <= line.value.last
      }
    }
  }

  dropouts = @dropouts.filter(line => line.name == name).map(line => line.value)
  spans = @spans.filter(line => line.name is none or line.name == name).map(line => line.value)
  Branch { dropouts, monitoring: try Monitoring.of(spans) }
}
