// Lays out the whole picture.
import markup
import ./analysis { Analysis }
import ./beat { Beat, fewest_columns }
import ./drawing { Point }
import ./monitoring { Monitoring, Time }
import ./spiral { Spiral }
import ./summary

const style: Html = embed "style.html"

// With no rhythm, the spiral shows how little the best trial has to offer.
fn winding(analysis: Analysis) -> Beat {
  if analysis.rhythm is some(rhythm) { return rhythm.beat }
  if analysis.best is some(peak) { return Beat.of(peak) }
  range = analysis.settings.range
  Beat { anchor: 0.0, period: F64(max(range.longest / 4, range.shortest)), columns: fewest_columns }
}

fn paragraph(top: Point, class: Str, lines: [Text]) -> List<Html> {
  List.filled_by(lines.size, i => {
    drawing.label(Point { ..top, y: top.y + 21.0 * F64(i) }, class, lines[i])
  })
}

pub fn svg(dropouts: [Time], monitoring: Monitoring, analysis: Analysis) -> Text {
  headline = summary.headline(analysis)
  spiral = Spiral.new(winding(analysis), dropouts, monitoring)
  picture: Html = """
    <svg xmlns="http://www.w3.org/2000/svg" viewBox="0 0 1600 990" role="img">
    <title>{headline}</title>
    {style}<rect width="1600" height="990" fill="white"/>
    {drawing.label(Point { x: 40.0, y: 56.0 }, "title", headline)}
    {paragraph(Point { x: 40.0, y: 86.0 }, "evidence", summary.evidence(analysis))}
    {spiral.draw(dropouts, monitoring, analysis.rhythm is not none)}
    {paragraph(Point { x: 980.0, y: 910.0 }, "note", summary.method(dropouts, monitoring, analysis))}
    </svg>

    """
  picture.xml()
}
