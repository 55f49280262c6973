// Why a few divisions settle the headroom at every point of a span.
part of headroom

// Someone walks between the sides, and not on them.
pub proof fn is_clear_between_the_sides(job: Job, span: Span, along: Share, across: Share) {
  require is_clear(job, span), along.is_valid(), across.is_valid()

  spec inner_x = along.between(span.start.inner.x, span.end.inner.x)
  spec inner_y = along.between(span.start.inner.y, span.end.inner.y)
  spec outer_x = along.between(span.start.outer.x, span.end.outer.x)
  spec outer_y = along.between(span.start.outer.y, span.end.outer.y)
  claim has_headroom(
    job,
    across.between(inner_x, outer_x),
    across.between(inner_y, outer_y),
    along.between(span.low, span.high) * across.whole,
    along.whole * across.whole,
  )

  prove is_clear_at(job, span, span.start.inner, span.end.inner, along)
  prove is_clear_at(job, span, span.start.outer, span.end.outer, along)
}

pub proof fn is_clear_at_its_start(job: Job, span: Span) {
  require is_clear(job, span)
  claim has_headroom(job, span.start.inner.x, span.start.inner.y, span.low, 1)
  claim has_headroom(job, span.start.outer.x, span.start.outer.y, span.low, 1)

  spec start = Share { part: 0, whole: 1 }
  prove is_clear_at(job, span, span.start.inner, span.end.inner, start)
  prove is_clear_at(job, span, span.start.outer, span.end.outer, start)
}

// Compares the highest level past an edge with `level`, in a way that needs no rounding.
spec fn is_low_enough(span: Span, start: Int, end: Int, level: Int) -> Bool {
  if end > 0 { return span.high <= level }
  start <= 0 or (span.high - span.low) * start <= (level - span.low) * (start - end)
}

proof fn point_is_low_enough(span: Span, start: Int, end: Int, level: Int, at: Share) {
  require is_low_enough(span, start, end, level), at.is_valid(), at.between(start, end) > 0
  claim at.between(span.low, span.high) <= level * at.whole

  if end > 0 { return }
  spec climb = span.high - span.low
  prove climb * at.part <= (level - span.low) * at.whole
}

proof fn highest_is_exact(span: Span, start: Int, end: Int, level: Int) {
  claim is_low_enough(span, start, end, level) == stays_below(span, start, end, level)

  if is_low_enough(span, start, end, level) {
    prove every at: Share {
      if at.is_valid() and at.between(start, end) > 0 {
        at.between(span.low, span.high) <= level * at.whole
      }
    } by {
      point_is_low_enough(span, start, end, level, at)
    }

    return
  }

  // A side that's too high is too high at its end, or just before it passes into the opening.
  spec fine = span.high - span.low + 1
  spec at = if end > 0 {
    Share { part: 1, whole: 1 }
  } else {
    Share { part: start * fine - 1, whole: (start - end) * fine }
  }

  prove at.is_valid() and at.between(start, end) > 0
  prove at.between(span.low, span.high) > level * at.whole
}

// A point that's outside the opening is past one of its four edges.
proof fn side_is_clear_past_each_rim(job: Job, span: Span, a: Point, b: Point) {
  spec level = highest_allowed(job)
  claim side_is_clear(job, span, a, b)
    == (stays_below(span, -a.x, -b.x, level)
      and stays_below(span, a.x - job.opening_length, b.x - job.opening_length, level)
      and stays_below(span, -a.y, -b.y, level)
      and stays_below(span, a.y - job.opening_width, b.y - job.opening_width, level))
}
