// Finds where a stair comes closest to the ceiling.
//
// The pitch surface is made of level lines across the stair. The opening is a rectangle, so such a
// line passes under the ceiling only if one of its ends does. It's enough to follow the two sides.
import ./geometry { Point }
import ./job { Job }
import ./stair { Span }

// The edges of the opening.
pub type Rim = head | foot | wall | room

// How far a point is past one edge of the opening. If that's above 0, it's under the ceiling.
pub fn beyond(job: Job, rim: Rim, point: Point) -> Int {
  match rim {
    :head => -point.x
    :foot => point.x - job.opening_length
    :wall => -point.y
    :room => point.y - job.opening_width
  }
}

// Whether the point that's `part / whole` of the way along a side of a span has its headroom.
// Everything is multiplied by `whole`, so that nothing is rounded.
spec fn is_clear_at(job: Job, span: Span, a: Point, b: Point, part: Int, whole: Int) -> Bool {
  x = a.x * (whole - part) + b.x * part
  y = a.y * (whole - part) + b.y * part
  level = span.low * (whole - part) + span.high * part
  ceiling = job.height - job.floor_depth - job.lower_finish
  is_in_opening = 0 <= x <= job.opening_length * whole and 0 <= y <= job.opening_width * whole
  is_in_opening or ceiling * whole - level >= job.headroom * whole
}

// Whether every point along both sides of a span has its headroom.
pub spec fn is_clear(job: Job, span: Span) -> Bool {
  every part: Int, whole: Int {
    if 0 <= part <= whole and whole > 0 {
      is_clear_at(job, span, span.start.inner, span.end.inner, part, whole)
        and is_clear_at(job, span, span.start.outer, span.end.outer, part, whole)
    }
  }
}

// The highest level that a side of a span reaches past one edge of the opening, rounded up, given
// how far past that edge it starts and ends.
fn highest_beyond(span: Span, start: Int, end: Int) -> Int? {
  claim every part: Int, whole: Int {
    if 0 <= part <= whole and start * (whole - part) + end * part > 0 {
      result is some(top) and span.low * (whole - part) + span.high * part <= top * whole
    }
  }

  if end > 0 { return span.high }
  if start <= 0 { return none }
  span.low + ((span.high - span.low) * start).ceil_div(start - end)
}

fn higher(a: Int?, b: Int?) -> Int? {
  first = a else return b
  max(first, b else first)
}

fn highest_on_side(job: Job, span: Span, a: Point, b: Point) -> Int? {
  head = highest_beyond(span, beyond(job, :head, a), beyond(job, :head, b))
  foot = highest_beyond(span, beyond(job, :foot, a), beyond(job, :foot, b))
  wall = highest_beyond(span, beyond(job, :wall, a), beyond(job, :wall, b))
  room = highest_beyond(span, beyond(job, :room, a), beyond(job, :room, b))
  higher(higher(head, foot), higher(wall, room))
}

// A point that's past an edge has at least the headroom of the highest point past that edge.
proof fn past_rim(job: Job, span: Span, rim: Rim, a: Point, b: Point, part: Int, whole: Int) {
  require 0 <= part <= whole, whole > 0
  claim if beyond(job, rim, a) * (whole - part) + beyond(job, rim, b) * part > 0 {
    highest_beyond(span, beyond(job, rim, a), beyond(job, rim, b)) is some(top)
      and if job.ceiling() - top >= job.headroom {
        job.ceiling() * whole - (span.low * (whole - part) + span.high * part)
          >= job.headroom * whole
      }
  }
}

proof fn side_is_clear(job: Job, span: Span, a: Point, b: Point, part: Int, whole: Int) {
  require 0 <= part <= whole, whole > 0
  claim if highest_on_side(job, span, a, b) is some(top) {
    if job.ceiling() - top >= job.headroom { is_clear_at(job, span, a, b, part, whole) }
  } else {
    is_clear_at(job, span, a, b, part, whole)
  }

  // A point that's outside the opening is past one of its four edges.
  past_rim(job, span, :head, a, b, part, whole)
  past_rim(job, span, :foot, a, b, part, whole)
  past_rim(job, span, :wall, a, b, part, whole)
  past_rim(job, span, :room, a, b, part, whole)
}

// The least headroom over a span, rounded down, or none if all of it is below the opening.
pub fn over_span(job: Job, span: Span) -> Int? {
  claim if result is none or (result is some(room) and room >= job.headroom) { is_clear(job, span) }

  inner = highest_on_side(job, span, span.start.inner, span.end.inner)
  outer = highest_on_side(job, span, span.start.outer, span.end.outer)
  prove every part: Int, whole: Int {
    if 0 <= part <= whole
        and whole > 0
        and (higher(inner, outer) is none
          or (higher(inner, outer) is some(top) and job.ceiling() - top >= job.headroom)) {
      is_clear_at(job, span, span.start.inner, span.end.inner, part, whole)
        and is_clear_at(job, span, span.start.outer, span.end.outer, part, whole)
    }
  } by {
    side_is_clear(job, span, span.start.inner, span.end.inner, part, whole)
    side_is_clear(job, span, span.start.outer, span.end.outer, part, whole)
  }

  job.ceiling() - try higher(inner, outer)
}

// The least headroom over a whole stair, or none if all of it is below the opening.
pub fn least(job: Job, pitch: [Span]) -> Int? {
  claim if result is none or (result is some(room) and room >= job.headroom) {
    every span in pitch { is_clear(job, span) }
  }

  var tightest: Int? = none
  for span in pitch {
    if over_span(job, span) is some(room) { tightest = min(room, tightest else room) }
  }

  tightest
}
