// Divides the total rise into steps, and works out the framing's heights below the finishes.
import ./job { Job }

pub const max_steps = 100

pub type StepCount = Int where 1 <= it <= max_steps, "has to be from 1 to 100"

// The finished height of a step above the finished lower floor, which is step 0. Each level is
// rounded by itself, so that rounding errors don't build up along the stair.
pub fn level(job: Job, count: StepCount, step: Int) -> Int {
  require 0 <= step <= count
  claim if step == 0 { result == 0 }
  claim if step == count { result == job.total_rise() }

  (step * job.total_rise() + count / 2) / count
}

// The level of every step, from the lower floor to the upper one.
pub fn levels(job: Job, count: StepCount) -> List<Int> {
  claim result.size == count + 1
  claim every step in 0..count + 1 { result[step] == level(job, count, step) }

  List.filled_by(count + 1, step => level(job, count, step))
}

// Every step is the exact share of the rise, rounded down or up.
proof fn step_is_its_share(job: Job, count: StepCount, step: Int) {
  require 1 <= step <= count
  claim 0 <= level(job, count, step) - level(job, count, step - 1) - job.total_rise() / count <= 1
}

// The height of each step with the finishes on, from the bottom up.
pub fn step_heights(job: Job, count: StepCount) -> List<Int> {
  claim result.size == count
  claim result.sum() == job.height + job.upper_finish - job.lower_finish
  claim every a in result {
    every b in result { a - b <= 1 }
  }

  claim every at in 0..count {
    result[at] == level(job, count, at + 1) - level(job, count, at)
  }

  var heights = List<Int>()
  for step in 0..count {
    invariant heights.sum() == level(job, count, step)

    invariant every height in heights { 0 <= height - job.total_rise() / count <= 1 }

    proof step_is_its_share(job, count, step + 1)
    heights.push(level(job, count, step + 1) - level(job, count, step))
  }

  heights
}

// The height above the lower subfloor of the bare wood that carries a step. That's the lower
// subfloor for step 0, the upper subfloor for the last step, and a notch's seat in between.
pub fn seat_height(job: Job, count: StepCount, step: Int) -> Int {
  require 0 <= step <= count

  if step == 0 { return 0 }
  if step == count { return job.height }
  job.lower_finish + level(job, count, step) - job.tread
}

// Whether the seat of the last step but one has none of the upper floor's edge to be fixed to.
pub fn top_seat_misses_floor(job: Job, count: StepCount) -> Bool {
  // The same rule, measured down from the finished upper floor.
  spec drop = level(job, count, count) - level(job, count, count - 1) + job.tread
  claim result
    == (count > 1 and not (job.upper_finish <= drop < job.upper_finish + job.floor_depth))

  seat = seat_height(job, count, count - 1)
  count > 1 and (seat <= job.underside() or seat > job.height)
}

// Where a foot lands, once the carpenter has laid the right finish on a seat.
spec fn finished_surface(job: Job, count: StepCount, step: Int) -> Int {
  finish = if step == 0 {
    job.lower_finish
  } else if step == count {
    job.upper_finish
  } else {
    job.tread
  }

  seat_height(job, count, step) + finish
}

// The classic mistake is to forget a finish, which leaves an odd first or last step to trip on.
pub proof fn no_step_is_odd_once_finished(job: Job, count: StepCount, a: Int, b: Int) {
  require 1 <= a <= count, 1 <= b <= count
  claim (finished_surface(job, count, a) - finished_surface(job, count, a - 1))
      - (finished_surface(job, count, b) - finished_surface(job, count, b - 1))
    <= 1

  // Both are within a millimeter above the same share.
  step_is_its_share(job, count, a)
  step_is_its_share(job, count, b)
}
