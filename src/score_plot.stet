// Plots the score of each trial period against the best that any shuffle reached.
import markup
import ./analysis { Analysis }
import ./drawing { Point, number }
import ./folding { Range }
import ./score { Score }
import ./words

// The edges of the area that the scores are drawn in.
pub data Frame { left: F64, right: F64, top: F64, bottom: F64 }

const full_size = Frame { left: 1020.0, right: 1560.0, top: 200.0, bottom: 600.0 }

// Scores go up by their square root, or a strong rhythm would flatten the shuffles against the
// axis.
data Axes { frame: Frame, range: Range, highest: Score }

fn Axes.new(frame: Frame, analysis: Analysis, bar: Score) -> Axes {
  tallest = max(analysis.best_score(), bar)
  Axes { frame, range: analysis.settings.range, highest: max(tallest + tallest / 6, 100) }
}

// The trials at the ends of the range may lie a hair outside it.
fn Axes.x(self, period: F64) -> F64 {
  @frame.left + (@frame.right - @frame.left) * @range.position(period).clamp(0.0, 1.0)
}

fn Axes.y(self, score: Score) -> F64 {
  @frame.bottom - (@frame.bottom - @frame.top) * (F64(score) / F64(@highest)).sqrt()
}

fn Axes.period_ticks(self) -> List<Html> {
  (shortest, longest) = (@range.shortest, @range.longest)
  var lengths = drawing.round_lengths.filter(length => shortest <= length <= longest)
  if lengths.size < 2 { lengths = [shortest, longest] }

  var ticks = List<Html>(), free_from = 0.0
  for length in lengths {
    x = @x(F64(length))
    if x < free_from { continue }
    free_from = x + 44.0
    ticks.push(
      drawing.line(Point { x, y: @frame.bottom }, Point { x, y: @frame.bottom + 6.0 }, "axis")
    )
    ticks.push(
      drawing.label(Point { x, y: @frame.bottom + 22.0 }, "note middle", words.duration(length))
    )
  }

  ticks
}

fn Axes.score_ticks(self) -> List<Html> {
  var ticks = List<Html>(), free_from = @frame.bottom - 30.0, decade = 100
  while decade <= @highest {
    for value in [decade, 2 * decade, 5 * decade] {
      y = @y(value)
      if value > @highest or y > free_from { continue }
      free_from = y - 30.0
      ticks.push(drawing.line(Point { x: @frame.left, y }, Point { x: @frame.right, y }, "grid"))
      ticks.push(
        drawing.label(Point { x: @frame.left - 8.0, y: y + 4.0 }, "note end", "{value / 100}")
      )
    }

    decade *= 10
  }

  ticks
}

// Points at the rhythm's period, or says which way it lies.
fn Axes.marker(self, period: F64, height: Score) -> List<Html> {
  at = Point { x: @x(period), y: @y(height) - 6.0 }
  is_below = period < 0.99 * F64(@range.shortest)
  is_above = period > 1.01 * F64(@range.longest)
  name = words.period(period)
  if is_below {
    return [drawing.label(Point { x: @frame.left, y: @frame.top }, "repeat", "← {name}")]
  }

  if is_above {
    return [drawing.label(Point { x: @frame.right, y: @frame.top }, "repeat end", "{name} →")]
  }

  label_at = Point { x: at.x.clamp(@frame.left + 45.0, @frame.right - 25.0), y: at.y - 16.0 }
  [
    drawing.path("repeat", "M{at.pair()}l-6 -10h12Z"),
    drawing.label(label_at, "repeat middle heading", name),
  ]
}

fn Axes.grid(self) -> List<Html> {
  at = Point { x: @frame.left - 40.0, y: @frame.top - 24.0 }
  @score_ticks() + @period_ticks() + [drawing.label(at, "heading", "Score of each trial period")]
}

// A stem for each trial period, which is dark if it clears the bar.
fn Axes.scores(self, analysis: Analysis, bar: Score) -> List<Html> {
  Frame { left, right, top, bottom } = @frame
  var winners = "", losers = ""
  for peak in analysis.curve.filter_map(peak => peak) {
    stem = "M{number(@x(peak.period))} {bottom}V{number(@y(peak.score))}"
    if peak.score > bar { winners.add(stem) } else { losers.add(stem) }
  }

  [
    drawing.path("loser", losers),
    drawing.path("winner", winners),
    drawing.path("axis", "M{left} {top}V{bottom}H{right}"),
    drawing.line(Point { x: left, y: @y(bar) }, Point { x: right, y: @y(bar) }, "bar"),
  ]
}

pub const scales = "Periods are on a logarithmic scale, and scores on a square-root scale."

pub fn draw(analysis: Analysis) -> Html {
  Frame { left, right, bottom, .. } = full_size
  bar = analysis.score_to_beat()
  axes = Axes(full_size, analysis, bar)
  var parts = axes.grid() + axes.scores(analysis, bar)
  parts.append([
    drawing.label(
      Point { x: right, y: axes.y(bar) - 7.0 },
      "bar-label end",
      "best of {analysis.settings.shuffles} shuffles",
    ),
    drawing.label(Point { x: (left + right) / 2.0, y: bottom + 46.0 }, "note middle", scales),
  ])

  if analysis.rhythm() is some(rhythm) {
    parts.append(axes.marker(rhythm.beat.period, analysis.best_score()))
  }

  "<g id='scores'>{parts}</g>"
}

// The plot of one branch among many, with the `period` that's announced for it. The bar's label
// goes beside the frame, where no stem or marker can reach it.
pub fn draw_in(frame: Frame, analysis: Analysis, bar: Score, period: F64?) -> List<Html> {
  axes = Axes(frame, analysis, bar)
  var parts = axes.grid() + axes.scores(analysis, bar)
  parts.push(
    drawing.label(Point { x: frame.right + 6.0, y: axes.y(bar) + 4.0 }, "bar-label", "bar")
  )
  if period is some(announced) { parts.append(axes.marker(announced, analysis.best_score())) }
  parts
}
