import ./samples { AnyStair, ceiling_of, house }
import ./stair { Layout, lay_out }
import ./rise

fn least_for(job: Job, layout: Layout) -> Int? { least(job, lay_out(job, layout).pitch) }

const straight = Layout { shape: :straight, count: 15, going: 250 }

test "headroom is measured from the line of the nosings, at the opening's edge" {
  // The nosing of step 3 is at x = 3040, and its level is 541. The next is 180 higher.
  expect least_for(Job { ..house(), opening_length: 3040 }, straight) == 2435 - 541
  expect least_for(Job { ..house(), opening_length: 2915 }, straight) == 2435 - 541 - 90
}

test "the last stride on the lower floor needs headroom too" {
  expect least_for(Job { ..house(), opening_length: 3665 }, straight) == 2435 - 90
  expect least_for(Job { ..house(), opening_length: 3790 }, straight) == none
}

test "an opening has to be as wide as the stair" {
  expect least_for(Job { ..house(), opening_width: 900 }, straight) == none
  expect least_for(Job { ..house(), opening_width: 899 }, straight) == 2435 - 2705
}

test "a landing is level, and its far corners count" {
  half = Layout { shape: :half_landing, count: 15, going: 250, below: 6 }
  expect least_for(Job { ..house(), opening_length: 2690 }, half) == none
  expect least_for(Job { ..house(), opening_length: 2689 }, half) == 2435 - 1262
}

type Stride = Int where 0 <= it <= 350

// This goes by the steps alone, so it doesn't share a mistake in the pitch surface.
test "a ceiling that ends within a going of a nosing is measured from its flight's slope" (
  sample: AnyStair,
  stride: Stride,
) {
  stair = sample.stair()
  ahead = stride % sample.going
  for number in stair.layout.count - stair.layout.above()..=stair.layout.count {
    opening_length = stair.steps[number - 1].nosing.outer.x + ahead
    if opening_length == 0 { continue }

    job = Job { ..stair.job, opening_length, opening_width: 100_000 }
    room = least(job, stair.pitch) else panic("some of the stair is under the ceiling")
    height = stair.level(number) - stair.level(number - 1)
    tape = ceiling_of(job) - F64(stair.level(number) - height * ahead / sample.going)

    // A wedge's outer side falls more gently than the flight does.
    is_over_wedge = number > 1 and stair.steps[number - 2].kind is :wedge
    expect if is_over_wedge { F64(room) <= tape } else { F64(room) == tape }
  }
}

// Holds a tape over a grid of points that covers the whole width of the stair.
fn measured(job: Job, pitch: [Span]) -> F64? {
  var rooms = List<F64>()
  for span in pitch {
    for along in 0..=40 {
      for across in 0..=4 {
        start_x = span.start.inner.x * across + span.start.outer.x * (4 - across)
        start_y = span.start.inner.y * across + span.start.outer.y * (4 - across)
        end_x = span.end.inner.x * across + span.end.outer.x * (4 - across)
        end_y = span.end.inner.y * across + span.end.outer.y * (4 - across)
        x = start_x * (40 - along) + end_x * along
        y = start_y * (40 - along) + end_y * along
        if x < 0 or y < 0 or x > job.opening_length * 160 or y > job.opening_width * 160 {
          rooms.push(ceiling_of(job) - F64(span.low * (40 - along) + span.high * along) / 40.0)
        }
      }
    }
  }

  rooms.min_by(room => room)
}

test "it agrees with a tape held all over the stair" (sample: AnyStair) {
  stair = sample.stair()
  tape = measured(stair.job, stair.pitch)
  room = least(stair.job, stair.pitch)
  expect (room is none) == (tape is none)
  if room is some(exact) and tape is some(sampled) {
    // The grid can miss the tightest spot by a fortieth of a step, and the answer is rounded down.
    step = F64(stair.level(1) + 1)
    expect F64(exact) <= sampled <= F64(exact) + step / 40.0 + 1.0
  }
}

test "the pitch surface has no gaps, and passes through every nosing" (sample: AnyStair) {
  stair = sample.stair()
  for at in 1..stair.pitch.size { expect stair.pitch[at].start == stair.pitch[at - 1].end }
  for at, step in stair.steps {
    expect stair.pitch.any(span => span.start == step.nosing and span.low == stair.level(at + 1))
  }
}

test "the pitch surface follows other levels over the same plan" (sample: AnyStair) {
  stair = sample.stair()
  levels = rise.levels(stair.job, stair.layout.count)
  expect stair.pitch_through(levels) == stair.pitch

  moved = stair.pitch_through(List.filled_by(levels.size, step => levels[step] + step * step))
  expect moved.map(span => (span.start, span.end))
    == stair.pitch.map(span => (span.start, span.end))
  for at, step in stair.steps {
    level = levels[at + 1] + (at + 1) * (at + 1)
    expect moved.any(span => span.start == step.nosing and span.low == level)
  }
}
