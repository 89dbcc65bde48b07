// The keys in a legend, which say what the band and each kind of dot mean.
import markup
import ./drawing { Point }
import ./spiral { Kind }

// Each key starts at `at`, on its baseline.
pub fn band_key(at: Point) -> List<Html> {
  [
    drawing.path("monitored", "M{at.x} {at.y - 11.0}h18v12h-18Z"),
    drawing.label(Point { ..at, x: at.x + 28.0 }, "key", "monitored, and blank where it wasn't"),
  ]
}

// This isn't a <circle>, so that the file has exactly one of those for each dropout.
pub fn dot_key(at: Point, kind: Kind) -> List<Html> {
  [
    drawing.path(kind.class, "M{at.x + 4.0} {at.y - 5.0}a5 5 0 0 0 10 0a5 5 0 0 0 -10 0Z"),
    drawing.label(Point { ..at, x: at.x + 28.0 }, "key", kind.meaning),
  ]
}

// The kinds of dot that need a key besides the plain one, in the order that they're listed.
pub fn special_kinds(has_rhythm: Bool, has_strays: Bool) -> List<Kind> {
  var kinds = List<Kind>()
  if has_rhythm { kinds.push(:repeat) }
  if has_strays { kinds.push(:stray) }
  kinds
}
