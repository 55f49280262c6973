// Straightens a stair out along its walking line, so that one side view can show all of its
// headroom. Distances are along that line, from the first nosing.
import ./geometry { mm_between }
import ./headroom { Rim, beyond }
import ./stair { Span, Stair }

// A span of the pitch surface, from the distance `start` to the distance `end`.
pub data Stretch { span: Span, start: F64, end: F64 }

pub fn stretches(stair: Stair) -> List<Stretch> {
  var found = List<Stretch>(), start = -F64(stair.stride())
  for span in stair.pitch {
    end = start + walked(stair, span)
    found.push(Stretch { span, start, end })
    start = end
  }

  found
}

fn walked(stair: Stair, span: Span) -> F64 {
  if span.step == 0 { return mm_between(span.start, span.end) }

  step = stair.steps[span.step - 1]
  pieces = F64(step.corners.size + 1)
  match step.kind {
    // A wedge's spans share its depth, which is the chord of the walking line's arc.
    :wedge => F64(stair.pivot.walking_diameter()) * (stair.layout.fan.angle() / 2.0).sin() / pieces

    // A landing's level spans share what the stride up to the next step leaves of the walk.
    :landing if span.low == span.high => {
      width = stair.job.stair_width
      F64(width * step.corners.size - min(stair.stride(), width)) / pieces
    }
    else => mm_between(span.start, span.end)
  }
}

// The distance of each step's nosing, from the bottom up.
pub fn nosings(stair: Stair) -> List<F64> {
  var firsts = stretches(stair)
  firsts.dedup_by(stretch => stretch.span.step)
  firsts[1..].map(stretch => stretch.start)
}

// A part of the walking line where some of the stair's width is under the ceiling. `level` is the
// pitch surface's at its end, which is where it's highest.
pub data Cover { start: F64, end: F64, level: F64 }

// They're in order, and don't touch.
pub fn covers(stair: Stair) -> List<Cover> {
  var merged = List<Cover>()
  pieces = stretches(stair).flat_map(stretch => covers_of(stair, stretch))
  for piece in pieces.sorted_by(each => each.start) {
    if merged.last() is some(last) and piece.start <= last.end {
      merged[merged.size - 1] = Cover {
        start: last.start,
        end: max(last.end, piece.end),
        level: max(last.level, piece.level),
      }
    } else {
      merged.push(piece)
    }
  }

  merged
}

fn covers_of(stair: Stair, stretch: Stretch) -> List<Cover> {
  span = stretch.span
  var found = List<Cover>()
  for (a, b) in [(span.start.inner, span.end.inner), (span.start.outer, span.end.outer)] {
    for rim in Rim.all {
      first = beyond(stair.job, rim, a)
      last = beyond(stair.job, rim, b)
      if first <= 0 and last <= 0 { continue }

      // These are shares of the span. Where it crosses the rim, only one part is covered.
      from = if first > 0 { 0.0 } else { F64(first) / F64(first - last) }
      to = if last > 0 { 1.0 } else { F64(first) / F64(first - last) }
      found.push(Cover {
        start: between(stretch.start, stretch.end, from),
        end: between(stretch.start, stretch.end, to),
        level: between(F64(span.low), F64(span.high), to),
      })
    }
  }

  found
}

// This form is exact at both ends, so that covers which meet are merged.
fn between(a: F64, b: F64, share: F64) -> F64 { a * (1.0 - share) + b * share }
