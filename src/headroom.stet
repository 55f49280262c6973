// Finds where a stair comes closest to the ceiling.
//
// The pitch surface is made of level lines across the stair. The opening is a rectangle, so such a
// line passes under the ceiling only if one of its ends does. It's enough to follow the two sides.
part headroom_proofs

import ./geometry { Point }
import ./job { Job }
import ./stair { Span }

// The edges of the opening.
pub type Rim = head | foot | wall | room

// How far a point is past one edge of the opening. If that's above 0, it's under the ceiling.
pub fn beyond(job: Job, rim: Rim, point: Point) -> Int {
  match rim {
    :head => -point.x
    :foot => point.x - job.opening_length
    :wall => -point.y
    :room => point.y - job.opening_width
  }
}

// A fraction of the way along or across a span. Its numbers can be of any size.
pub spec data Share { part: Int, whole: Int }

spec fn Share.is_valid(self) -> Bool { 0 <= @part <= @whole and @whole > 0 }

// The value that's this share of the way from `a` to `b`. It's multiplied by `whole`, so that
// nothing is rounded.
spec fn Share.between(self, a: Int, b: Int) -> Int { a * (@whole - @part) + b * @part }

// Whether a point has its headroom. Its place and its level are multiplied by `scale`.
spec fn has_headroom(job: Job, x: Int, y: Int, level: Int, scale: Int) -> Bool {
  ceiling = job.height - job.floor_depth - job.lower_finish
  is_in_opening = 0 <= x <= job.opening_length * scale and 0 <= y <= job.opening_width * scale
  is_in_opening or ceiling * scale - level >= job.headroom * scale
}

// Whether a point along a side of a span, from `a` to `b`, has its headroom.
spec fn is_clear_at(job: Job, span: Span, a: Point, b: Point, at: Share) -> Bool {
  level = at.between(span.low, span.high)
  has_headroom(job, at.between(a.x, b.x), at.between(a.y, b.y), level, at.whole)
}

spec fn side_is_clear(job: Job, span: Span, a: Point, b: Point) -> Bool {
  every at: Share {
    if at.is_valid() { is_clear_at(job, span, a, b, at) }
  }
}

// Whether every point along both sides of a span has its headroom.
pub spec fn is_clear(job: Job, span: Span) -> Bool {
  side_is_clear(job, span, span.start.inner, span.end.inner)
    and side_is_clear(job, span, span.start.outer, span.end.outer)
}

// Whether a side of a span is nowhere above `level` while it's past one edge of the opening, given
// how far past that edge it starts and ends.
spec fn stays_below(span: Span, start: Int, end: Int, level: Int) -> Bool {
  every at: Share {
    if at.is_valid() and at.between(start, end) > 0 {
      at.between(span.low, span.high) <= level * at.whole
    }
  }
}

// The highest level that a side of a span reaches past one edge of the opening, rounded up.
fn highest_beyond(span: Span, start: Int, end: Int) -> Int? {
  claim every level: Int {
    stays_below(span, start, end, level) == ((result else level) <= level)
  } by {
    highest_is_exact(span, start, end, level)
  }

  if end > 0 { return span.high }
  if start <= 0 { return none }
  span.low + ((span.high - span.low) * start).ceil_div(start - end)
}

fn higher(a: Int?, b: Int?) -> Int? {
  first = a else return b
  max(first, b else first)
}

// The highest level that leaves enough headroom below the ceiling.
spec fn highest_allowed(job: Job) -> Int {
  job.height - job.floor_depth - job.lower_finish - job.headroom
}

fn highest_on_side(job: Job, span: Span, a: Point, b: Point) -> Int? {
  claim side_is_clear(job, span, a, b)
    == ((result else highest_allowed(job)) <= highest_allowed(job))

  proof side_is_clear_past_each_rim(job, span, a, b)
  head = highest_beyond(span, beyond(job, :head, a), beyond(job, :head, b))
  foot = highest_beyond(span, beyond(job, :foot, a), beyond(job, :foot, b))
  wall = highest_beyond(span, beyond(job, :wall, a), beyond(job, :wall, b))
  room = highest_beyond(span, beyond(job, :room, a), beyond(job, :room, b))
  higher(higher(head, foot), higher(wall, room))
}

// The least headroom over a span, rounded down, or none if all of it is below the opening.
pub fn over_span(job: Job, span: Span) -> Int? {
  claim is_clear(job, span) == ((result else job.headroom) >= job.headroom)

  inner = highest_on_side(job, span, span.start.inner, span.end.inner)
  outer = highest_on_side(job, span, span.start.outer, span.end.outer)
  job.ceiling() - try higher(inner, outer)
}

// The least headroom over a whole stair, or none if all of it is below the opening.
pub fn least(job: Job, pitch: [Span]) -> Int? {
  claim ((result else job.headroom) >= job.headroom) == every span in pitch { is_clear(job, span) }

  var tightest: Int? = none
  for span in pitch {
    if over_span(job, span) is some(room) { tightest = min(room, tightest else room) }
  }

  tightest
}
