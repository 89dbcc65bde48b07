// Plots the score of each trial period against the best that any shuffle reached.
import markup
import ./analysis { Analysis }
import ./drawing { Point, number }
import ./folding { Range }
import ./score { Score }
import ./words

const left = 1020.0
const right = 1560.0
const top = 200.0
const bottom = 600.0

// Scores go up by their square root, or a strong rhythm would flatten the shuffles against the
// axis.
data Axes { range: Range, highest: Score }

// The trials at the ends of the range may lie a hair outside it.
fn Axes.x(self, period: F64) -> F64 {
  left + (right - left) * @range.position(period).clamp(0.0, 1.0)
}

fn Axes.y(self, score: Score) -> F64 {
  bottom - (bottom - top) * (F64(score) / F64(@highest)).sqrt()
}

fn Axes.period_ticks(self) -> List<Html> {
  (shortest, longest) = (@range.shortest, @range.longest)
  var lengths = drawing.round_lengths.filter(length => shortest <= length <= longest)
  if lengths.size < 2 { lengths = [shortest, longest] }

  var ticks = List<Html>(), free_from = 0.0
  for length in lengths {
    x = @x(F64(length))
    if x < free_from { continue }
    free_from = x + 44.0
    ticks.push(drawing.line(Point { x, y: bottom }, Point { x, y: bottom + 6.0 }, "axis"))
    ticks.push(drawing.label(Point { x, y: bottom + 22.0 }, "note middle", words.duration(length)))
  }

  ticks
}

fn Axes.score_ticks(self) -> List<Html> {
  var ticks = List<Html>(), free_from = bottom - 30.0, decade = 100
  while decade <= @highest {
    for value in [decade, 2 * decade, 5 * decade] {
      y = @y(value)
      if value > @highest or y > free_from { continue }
      free_from = y - 30.0
      ticks.push(drawing.line(Point { x: left, y }, Point { x: right, y }, "grid"))
      ticks.push(drawing.label(Point { x: left - 8.0, y: y + 4.0 }, "note end", "{value / 100}"))
    }

    decade *= 10
  }

  ticks
}

// Points at the rhythm's period, or says which way it lies.
fn Axes.marker(self, period: F64, height: Score) -> List<Html> {
  at = Point { x: @x(period), y: @y(height) - 6.0 }
  is_below = period < 0.99 * F64(@range.shortest)
  is_above = period > 1.01 * F64(@range.longest)
  name = words.period(period)
  if is_below {
    return [drawing.label(Point { x: left, y: top }, "repeat", "← {name}")]
  }

  if is_above {
    return [drawing.label(Point { x: right, y: top }, "repeat end", "{name} →")]
  }

  label_at = Point { x: at.x.clamp(left + 45.0, right - 25.0), y: at.y - 16.0 }
  [
    drawing.path("repeat", "M{at.pair()}l-6 -10h12Z"),
    drawing.label(label_at, "repeat middle heading", name),
  ]
}

pub fn draw(analysis: Analysis) -> Html {
  to_beat = analysis.score_to_beat()
  tallest = max(analysis.best_score(), to_beat)
  axes = Axes { range: analysis.settings.range, highest: max(tallest + tallest / 6, 100) }

  var winners = "", losers = ""
  for peak in analysis.curve.filter_map(peak => peak) {
    stem = "M{number(axes.x(peak.period))} {bottom}V{number(axes.y(peak.score))}"
    if peak.score > to_beat { winners.add(stem) } else { losers.add(stem) }
  }

  bar = axes.y(to_beat)
  var parts = axes.score_ticks() + axes.period_ticks()
  parts.append([
    drawing.label(Point { x: left - 40.0, y: top - 24.0 }, "heading", "Score of each trial period"),
    drawing.path("loser", losers),
    drawing.path("winner", winners),
    drawing.path("axis", "M{left} {top}V{bottom}H{right}"),
    drawing.line(Point { x: left, y: bar }, Point { x: right, y: bar }, "bar"),
    drawing.label(
      Point { x: right, y: bar - 7.0 },
      "bar-label end",
      "best of {analysis.settings.shuffles} shuffles",
    ),
    drawing.label(
      Point { x: (left + right) / 2.0, y: bottom + 46.0 },
      "note middle",
      "Periods are on a logarithmic scale, and scores on a square-root scale.",
    ),
  ])

  if analysis.rhythm() is some(rhythm) {
    parts.append(axes.marker(rhythm.beat.period, analysis.best_score()))
  }

  "<g id='scores'>{parts}</g>"
}
