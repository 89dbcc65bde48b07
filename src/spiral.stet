// Winds the timeline into a spiral, clockwise from the middle, with one turn for each period.
import markup
import math { tau }
import zone { Zone }
import ./beat { Beat }
import ./drawing { Point, number }
import ./monitoring { Monitoring, Span, Time, is_covered }
import ./words

// Where a spiral is drawn, and the radii at which it starts and ends.
pub data Frame { center: Point, inner: F64, outer: F64 }

const full_size = Frame { center: Point { x: 470.0, y: 550.0 }, inner: 78.0, outer: 362.0 }

// Turns that are closer than this are drawn touching, since a seam between them would only shimmer.
const finest_pitch = 4.0

// The beat points straight up. `logged` covers the spans and every dropout, but there's only room
// for `shown` between the middle and the rim. So what lies outside `near` may be squeezed.
pub type Spiral { frame: Frame, beat: Beat, near: Span, shown: Span, logged: Span }

fn widen(span: Span, margin: Int, limit: Span) -> Span {
  Span { first: max(span.first - margin, limit.first), last: min(span.last + margin, limit.last) }
}

pub fn Spiral.new(
  beat: Beat,
  dropouts: [Time],
  monitoring: Monitoring,
  frame: Frame = full_size,
) -> Spiral {
  extent = monitoring.extent()
  var logged = extent
  for time in dropouts {
    logged = Span { first: min(logged.first, time), last: max(logged.last, time) }
  }

  // A quarter of the record is half of the longest turn, so no squeezed dot lands on the band.
  near = widen(extent, extent.length() / 4, logged)
  shown = widen(extent, extent.length() / 2, logged)
  Spiral { frame, beat, near, shown, logged }
}

pub fn Spiral.is_to_scale(self) -> Bool { @shown == @logged }

// Maps what was logged onto what's shown.
fn Spiral.squeeze(self, time: Time) -> Int {
  edge = time.clamp(@near.first, @near.last)
  if time == edge { return time }
  (shown, logged) = if time < edge {
    (@shown.first, @logged.first)
  } else {
    (@shown.last, @logged.last)
  }

  beyond =
    (time - edge).mul_div(shown - edge, logged - edge, :half_even) else panic("the time was logged")
  edge + beyond
}

fn Spiral.turns_at(self, time: Int) -> F64 { (F64(time) - @beat.anchor) / @beat.period }

// How far the spiral moves outward in one turn.
fn Spiral.pitch(self) -> F64 {
  (@frame.outer - @frame.inner) * @beat.period / F64(@shown.length())
}

fn Spiral.radius(self, turns: F64) -> F64 {
  @frame.inner + (turns - @turns_at(@shown.first)) * @pitch()
}

fn Spiral.polar(self, turns: F64, radius: F64) -> Point {
  (center, angle) = (@frame.center, tau * (turns - turns.floor()))
  Point { x: center.x + radius * angle.sin(), y: center.y - radius * angle.cos() }
}

fn Spiral.place(self, time: Time) -> Point {
  @polar(@turns_at(time), @radius(@turns_at(@squeeze(time))))
}

// A path along the spiral, `outward` of its middle, that begins with `command`.
fn Spiral.edge(self, command: Str, from: F64, to: F64, outward: F64) -> Text {
  arcs = ((to - from).abs() * 24.0).ceil().to_int_clamped(1)
  sweep = Int(to > from)
  var steps = "{command}{@polar(from, @radius(from) + outward).pair()}"
  for arc in 1..=arcs {
    turns = from + (to - from) * F64(arc) / F64(arcs)
    radius = @radius(turns) + outward
    steps.add("A{number(radius)} {number(radius)} 0 0 {sweep} {@polar(turns, radius).pair()}")
  }

  steps
}

// The outline of the band that a monitored span paints.
fn Spiral.band(self, span: Span) -> Text {
  (from, to) = (@turns_at(span.first), @turns_at(span.last + 1))
  are_touching = @pitch() < finest_pitch
  half = if are_touching { @pitch() / 2.0 } else { min(0.38 * @pitch(), 12.0) }
  if are_touching and to - from > 1.0 {
    // The turns merge into a ring, which only has the last one outside and the first one inside.
    "{@edge("M", to - 1.0, to, half)}Z{@edge("M", from + 1.0, from, -half)}Z"
  } else {
    "{@edge("M", from, to, half)}{@edge("L", to, from, -half)}Z"
  }
}

// In the order that they're painted, so that the repeats end up on top.
pub table Kind | class: Str | meaning: Str {
  other        | "other"    | "dropout"
  stray        | "stray"    | "dropout outside the monitored spans"
  repeat       | "repeat"   | "dropout on the beat, one for each repeat"
}

data Mark { time: Time, kind: Kind }

// True if each repeat is a different one of the dropouts.
pub spec fn are_among(repeats: [Time], dropouts: [Time]) -> Bool {
  every i, repeat in repeats {
    dropouts.has(repeat) and every j in 0..i { repeats[j] != repeat }
  }
}

// If a repeat was logged twice, only one of the two is picked out.
fn marks(dropouts: [Time], monitoring: Monitoring, repeats: [Time]) -> List<Mark> {
  // Each dropout gets one mark, even if another has the same time, and there are no other marks.
  claim every time: Time {
    result.count(mark => mark.time == time) == dropouts.count(dropout => dropout == time)
  }

  // The repeats are picked out, and nothing else is.
  claim if are_among(repeats, dropouts) {
    result.count(mark => mark.kind == :repeat) == repeats.size
  }

  claim every mark in result {
    if mark.kind == :repeat { repeats.has(mark.time) }
  }

  // The rest show whether anybody was monitoring.
  claim every mark in result {
    mark.kind == :repeat or (mark.kind == :other) == is_covered(monitoring.spans, mark.time)
  }

  var marked = List<Mark>(), unpicked = Set.of(repeats)
  spec all = unpicked.size
  prove if are_among(repeats, dropouts) { all == repeats.size }
  for at, time in dropouts {
    invariant marked.map(mark => mark.time) == dropouts[..at]
    invariant marked.count(mark => mark.kind == :repeat) + unpicked.size == all
    invariant every left in unpicked { repeats.has(left) and not dropouts[..at].has(left) }

    kind: Kind = if unpicked.swap_remove(time) {
      :repeat
    } else if monitoring.reading_at(time) is none {
      :stray
    } else {
      :other
    }

    marked.push(Mark { time, kind })
  }

  marked.sorted_by(mark => Int(mark.kind))
}

// Ticks around the rim for the time since the top, and the length of a turn in the middle.
fn Spiral.dial(self, is_rhythm: Bool) -> List<Html> {
  (center, rim) = (@frame.center, @frame.outer + 16.0)
  var parts: List<Html> = [
    drawing.label(Point { ..center, y: center.y - 8.0 }, "note middle", "one turn"),
    drawing.label(
      Point { ..center, y: center.y + 12.0 },
      "turn middle",
      words.period(@beat.period),
    ),
  ]

  step =
    drawing.round_lengths.first_where(length => F64(length) * 12.5 > @beat.period) else return parts
  for index in 0..13 {
    turns = F64(index * step) / @beat.period
    if turns > 0.965 { break }
    text = if index > 0 {
      "+" + words.duration(index * step, 1)
    } else if is_rhythm {
      "due"
    } else {
      "0"
    }

    parts.push(drawing.line(@polar(turns, rim), @polar(turns, rim + 7.0), "axis"))

    // A label is wider than it's tall, so it needs more room at the sides.
    at = @polar(turns, rim + 20.0 + 18.0 * (tau * turns).sin().abs())
    parts.push(drawing.label(Point { ..at, y: at.y + 4.0 }, "note middle", text))
  }

  parts
}

pub fn Spiral.track(self, monitoring: Monitoring) -> Html {
  drawing.path("monitored", monitoring.spans.map(span => @band(span)).join("\n"))
}

// There are no `repeats` unless there's a rhythm.
pub fn Spiral.dots(
  self,
  dropouts: [Time],
  monitoring: Monitoring,
  repeats: [Time],
  clocks: Zone?,
) -> List<Html> {
  proved require are_among(repeats, dropouts)
  claim marks.calls.size == 1
  claim before marks(marked, track, picked) {
    marked == dropouts and track.spans == monitoring.spans and picked == repeats
  }

  claim drawing.dot.calls.size == dropouts.size
  claim before drawing.dot(at, _, _, _) {
    any time in dropouts { identical(at, @place(time)) }
  }

  size = (48.0 * @frame.outer / full_size.outer / F64(dropouts.size).sqrt()).clamp(1.1, 5.0)
  marks(dropouts, monitoring, repeats).map(mark => {
    drawing.dot(@place(mark.time), size, mark.kind.class, words.timestamp(mark.time, clocks))
  })
}

pub fn Spiral.draw(
  self,
  dropouts: [Time],
  monitoring: Monitoring,
  repeats: [Time],
  clocks: Zone?,
) -> Html {
  proved require are_among(repeats, dropouts)
  claim Spiral.dots.calls.size == 1
  claim before Spiral.dots(wound, drawn, track, picked, _) {
    identical(wound, self)
      and drawn == dropouts
      and track.spans == monitoring.spans
      and picked == repeats
  }

  (track, dots) = (@track(monitoring), @dots(dropouts, monitoring, repeats, clocks))
  dial = @dial(is_rhythm: not repeats.is_empty())
  "<g id='track'>{track}</g>\n<g id='dial'>{dial}</g>\n<g id='dropouts'>{dots}</g>\n"
}
