// Lays out the whole picture of one record.
import markup
import zone { Zone }
import ./analysis { Analysis }
import ./drawing { Point, line_height, paragraph }
import ./keys { band_key, dot_key, special_kinds }
import ./monitoring { Monitoring, Time }
import ./score_plot
import ./spiral { Kind, Spiral }
import ./summary
import ./winding { Reason, Winding }

// Explains the band, and the kinds of dot that the spiral has.
fn legend(reason: Reason, spiral: Spiral, has_strays: Bool) -> List<Html> {
  (x, y) = (980.0, 706.0)
  scale = if spiral.is_to_scale() { "" } else { " Long before or after monitoring, it's squeezed." }
  var parts: List<Html> = [
    drawing.label(Point { x, y }, "heading", winding.heading(reason)),
    drawing.label(
      Point { x, y: y + 24.0 },
      "note",
      "Time runs clockwise, from the middle outward.{scale}",
    ),
  ]

  parts += band_key(Point { x, y: y + 53.0 })
  kinds: List<Kind> =
    [:other] + special_kinds(has_rhythm: reason == :rhythm, has_strays: has_strays)
  for index, kind in kinds {
    parts += dot_key(Point { x, y: y + 77.0 + 24.0 * F64(index) }, kind)
  }

  parts
}

// A long name starts further left, as far as the spiral's labels allow.
fn details(method: [Text], branch: Text?) -> List<Html> {
  top = Point { x: 980.0, y: 880.0 }
  var parts = paragraph(top, "note", method)
  if branch is some(name) {
    line = summary.branch_line(name)
    x = (1590.0 - drawing.room_for(line, 13.0)).clamp(680.0, top.x)
    parts.push(
      drawing.verbatim(Point { x, y: top.y + line_height * F64(method.size) }, "note", line)
    )
  }

  parts
}

pub fn svg(
  dropouts: [Time],
  monitoring: Monitoring,
  analysis: Analysis,
  cautions: [Text],
  branch: Text? = none,
  clocks: Zone? = none,
) -> Text uses nothing {
  proved require if analysis.fit is some(fit) {
    every repeat in fit.repeats { dropouts.has(repeat.time) }
  }

  // The spiral has all the dropouts, and picks out as many as the summary counts.
  claim Spiral.draw.calls.size == 1
  claim before Spiral.draw(_, drawn, track, picked, _) {
    drawn == dropouts
      and track.spans == monitoring.spans
      and picked.size == (analysis.rhythm()?.repeats.size else 0)
  }

  headline = summary.headline(analysis)
  Winding { beat, reason } = Winding.of(analysis.rhythm()?.beat, analysis, monitoring.extent())
  spiral = Spiral.new(beat, dropouts, monitoring)
  has_strays = monitoring.count_strays(dropouts) > 0
  method = summary.method(dropouts, monitoring, analysis, clocks)
  repeats = analysis.rhythm()?.times() else []

  // Cautions push the headline up as well as the evidence down, which has to clear the spiral.
  pushed = line_height * F64(cautions.size)
  top = 56.0 - pushed / 2.0
  evidence =
    paragraph(Point { x: 40.0, y: top + 30.0 + pushed }, "evidence", summary.evidence(analysis))
  picture: Html = """
    <svg xmlns="http://www.w3.org/2000/svg" viewBox="0 0 1600 990" role="img">
    <title>{headline}</title>
    {drawing.style}<rect width="1600" height="990" fill="white"/>
    {drawing.label(Point { x: 40.0, y: top }, "title", headline)}
    {paragraph(Point { x: 40.0, y: top + 30.0 }, "caution", cautions)}{evidence}
    {spiral.draw(dropouts, monitoring, repeats, clocks)}
    {score_plot.draw(analysis)}
    {legend(reason, spiral, has_strays)}
    {details(method, branch)}
    </svg>

    """
  picture.xml()
}
