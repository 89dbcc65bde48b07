// Lays out the picture of a log with branches, which has a panel for each.
import markup
import zone { Zone }
import ./cautions { Given }
import ./drawing { Point, line_height, paragraph }
import ./keys { band_key, dot_key, special_kinds }
import ./listing
import ./score_plot
import ./spiral { Spiral }
import ./survey { Finding }
import ./winding { Winding }

const margin = 40.0
const header_height = 150.0
const page_width = 1600.0

// A panel has its lines, and then a body with the spiral on the left and the plot on the right.
const least_width = 800.0
const body_height = 400.0

const spiral_frame = spiral.Frame {
  center: Point { x: 205.0, y: 170.0 },
  inner: 26.0,
  outer: 150.0,
}

const plot_frame = score_plot.Frame { left: 450.0, right: 740.0, top: 50.0, bottom: 310.0 }

fn body(finding: Finding, clocks: Zone?) -> List<Html> {
  // The spiral has just this branch's dropouts, and picks out just the repeats that are announced.
  claim Spiral.dots.calls.size == 1
  claim before Spiral.dots(_, drawn, track, picked, _) {
    drawn == finding.job.branch.dropouts
      and track.spans == finding.job.branch.monitoring.spans
      and picked == (finding.rhythm()?.times() else [])
  }

  branch = finding.job.branch
  Winding { beat, reason } =
    Winding.of(finding.rhythm()?.beat, finding.alone, branch.monitoring.extent())
  wound = Spiral.new(beat, branch.dropouts, branch.monitoring, spiral_frame)
  repeats = finding.rhythm()?.times() else []
  var parts = wound.dots(branch.dropouts, branch.monitoring, repeats, clocks)
  parts.insert(0, wound.track(branch.monitoring))

  var captions: List<Text> = [winding.caption(reason)]
  if not wound.is_to_scale() {
    captions.push("Long before or after monitoring, time is squeezed.")
  }

  parts += paragraph(Point { ..spiral_frame.center, y: 356.0 }, "note middle", captions)

  if finding.alone is some(alone) {
    parts += score_plot.draw_in(plot_frame, alone, finding.bar, finding.rhythm()?.beat.period)
  }

  parts
}

// The branch's lines from the summary.
fn lines(finding: Finding, given: Given) -> List<Html> {
  cautions = listing.cautions_for(finding, given)
  under = Point { x: margin + 16.0, y: 28.0 + line_height }
  last = Point { ..under, y: under.y + line_height * F64(cautions.size) }
  [drawing.verbatim(Point { x: margin, y: 28.0 }, "heading", listing.line(finding))]
    + paragraph(under, "caution", cautions)
    + paragraph(last, "evidence", listing.not_scored(finding))
}

// Explains the band, the bar, and the kinds of dot that the panels have.
fn legend(findings: [Finding]) -> List<Html> {
  y = 88.0
  var parts = band_key(Point { x: margin, y }) + dot_key(Point { x: 370.0, y }, :other)
  has_rhythm = findings.any(finding => finding.rhythm() is not none)
  has_strays = findings.any(finding => {
    branch = finding.job.branch
    branch.monitoring.count_strays(branch.dropouts) > 0
  })

  for index, kind in special_kinds(has_rhythm, has_strays) {
    parts += dot_key(Point { x: 490.0 + 360.0 * F64(index), y }, kind)
  }

  parts + paragraph(Point { x: margin, y: y + 24.0 }, "note", [
    "Time runs clockwise, from the middle outward. {score_plot.scales}",
    "A rhythm has to clear the bar, which is as high as luck reached in any branch's shuffles.",
  ])
}

// The picture has a size of its own, or a browser would shrink many panels to fit its window.
pub fn svg(findings: [Finding], given: Given, clocks: Zone?) -> Text uses nothing {
  var panel_width = least_width
  for finding in findings {
    room = drawing.room_for(listing.line(finding), 15.0).ceil()
    panel_width = max(panel_width, margin + room + 10.0)
  }

  columns = if panel_width > least_width { 1 } else { 2 }
  width = max(page_width, panel_width)
  var panels = List<Html>(), top = header_height
  for row in findings.chunks(columns) {
    headers = row.map(finding => lines(finding, given))
    most_lines = headers.map(header => header.size).max() else panic("a row has a panel")
    drop = 20.0 + line_height * F64(most_lines)
    panels.push(drawing.path("axis", "M{margin} {top}H{width - margin}"))
    for column, finding in row {
      panels.push("""
        <g class='panel' transform='translate({F64(column) * panel_width} {top})'>
        {headers[column]}<g transform='translate(0 {drop})'>
        {body(finding, clocks)}</g></g>

        """)
    }

    top += drop + body_height
  }

  headline = listing.headline(findings)
  picture: Html = """
    <svg xmlns="http://www.w3.org/2000/svg" viewBox="0 0 {width} {top}" width="{width}" height="{top}" role="img">
    <title>{headline}</title>
    {drawing.style}<rect width="{width}" height="{top}" fill="white"/>
    {drawing.label(Point { x: margin, y: 56.0 }, "title", headline)}
    {legend(findings)}
    {panels}</svg>

    """
  picture.xml()
}
