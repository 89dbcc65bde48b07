// Lays out the whole picture of one record.
import markup
import zone { Zone }
import ./analysis { Analysis }
import ./beat { Beat, fewest_columns }
import ./drawing { Point }
import ./monitoring { Monitoring, Time }
import ./score_plot
import ./spiral { Kind, Spiral }
import ./summary

pub const style: Html = embed "style.html"

// With no rhythm, the spiral shows how little the best trial has to offer.
pub fn trial_winding(analysis: Analysis, start: Time) -> Beat {
  if analysis.best is some(peak) { return Beat.of(peak) }
  range = analysis.settings.range
  Beat {
    anchor: F64(start),
    period: F64(max(range.longest / 4, range.shortest)),
    columns: fewest_columns,
  }
}

pub const line_height = 21.0

pub fn paragraph(top: Point, class: Str, lines: [Text]) -> List<Html> {
  List.filled_by(lines.size, i => {
    drawing.label(Point { ..top, y: top.y + line_height * F64(i) }, class, lines[i])
  })
}

// Each line of a legend starts at `at`, on its baseline.
pub fn band_key(at: Point) -> List<Html> {
  [
    drawing.path("monitored", "M{at.x} {at.y - 11.0}h18v12h-18Z"),
    drawing.label(Point { ..at, x: at.x + 28.0 }, "key", "monitored, and blank where it wasn't"),
  ]
}

// This isn't a <circle>, so that the file has exactly one of those for each dropout.
pub fn dot_key(at: Point, kind: Kind) -> List<Html> {
  [
    drawing.path(kind.class, "M{at.x + 4.0} {at.y - 5.0}a5 5 0 0 0 10 0a5 5 0 0 0 -10 0Z"),
    drawing.label(Point { ..at, x: at.x + 28.0 }, "key", kind.meaning),
  ]
}

// Explains the band, and the kinds of dot that the spiral has.
fn legend(analysis: Analysis, spiral: Spiral, has_strays: Bool) -> List<Html> {
  (x, y) = (980.0, 706.0)
  heading = if analysis.rhythm() is not none {
    "The spiral is wound at the rhythm's period"
  } else if analysis.best is not none {
    "The spiral is wound at the best trial period, so any line-up may be luck"
  } else {
    "No trial period scored, so the spiral is wound at an arbitrary one"
  }

  scale = if spiral.is_to_scale() { "" } else { " Long before or after monitoring, it's squeezed." }
  var parts: List<Html> = [
    drawing.label(Point { x, y }, "heading", heading),
    drawing.label(
      Point { x, y: y + 24.0 },
      "note",
      "Time runs clockwise, from the middle outward.{scale}",
    ),
  ]

  parts += band_key(Point { x, y: y + 53.0 })
  var kinds: List<Kind> = [:other]
  if analysis.rhythm() is not none { kinds.push(:repeat) }
  if has_strays { kinds.push(:stray) }
  for index, kind in kinds {
    parts += dot_key(Point { x, y: y + 77.0 + 24.0 * F64(index) }, kind)
  }

  parts
}

// A long name starts further left, as far as the spiral's labels allow.
fn details(method: [Text], branch: Text?) -> List<Html> {
  top = Point { x: 980.0, y: 880.0 }
  var parts = paragraph(top, "note", method)
  if branch is some(name) {
    line = summary.branch_line(name)
    x = (1590.0 - drawing.room_for(line, 13.0)).clamp(680.0, top.x)
    parts.push(
      drawing.verbatim(Point { x, y: top.y + line_height * F64(method.size) }, "note", line)
    )
  }

  parts
}

pub fn svg(
  dropouts: [Time],
  monitoring: Monitoring,
  analysis: Analysis,
  cautions: [Text],
  branch: Text? = none,
  clocks: Zone? = none,
) -> Text uses nothing {
  proved require if analysis.fit is some(fit) {
    every repeat in fit.repeats { dropouts.has(repeat.time) }
  }

  // The spiral has all the dropouts, and picks out as many as the summary counts.
  claim Spiral.draw.calls.size == 1
  claim before Spiral.draw(_, drawn, track, picked, _) {
    drawn == dropouts
      and track.spans == monitoring.spans
      and picked.size == (analysis.rhythm()?.repeats.size else 0)
  }

  headline = summary.headline(analysis)
  beat = analysis.rhythm()?.beat else trial_winding(analysis, monitoring.extent().first)
  spiral = Spiral.new(beat, dropouts, monitoring)
  has_strays = dropouts.any(time => monitoring.reading_at(time) is none)
  method = summary.method(dropouts, monitoring, analysis, clocks)
  repeats = analysis.rhythm()?.times() else []

  // Cautions push the headline up as well as the evidence down, which has to clear the spiral.
  pushed = line_height * F64(cautions.size)
  top = 56.0 - pushed / 2.0
  evidence =
    paragraph(Point { x: 40.0, y: top + 30.0 + pushed }, "evidence", summary.evidence(analysis))
  picture: Html = """
    <svg xmlns="http://www.w3.org/2000/svg" viewBox="0 0 1600 990" role="img">
    <title>{headline}</title>
    {style}<rect width="1600" height="990" fill="white"/>
    {drawing.label(Point { x: 40.0, y: top }, "title", headline)}
    {paragraph(Point { x: 40.0, y: top + 30.0 }, "caution", cautions)}{evidence}
    {spiral.draw(dropouts, monitoring, repeats, clocks)}
    {score_plot.draw(analysis)}
    {legend(analysis, spiral, has_strays)}
    {details(method, branch)}
    </svg>

    """
  picture.xml()
}
