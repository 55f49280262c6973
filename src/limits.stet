// Judges a stair against the job's limits. Only a stair that keeps them all becomes an Offer.
import ./headroom
import ./job { Job }
import ./measure
import ./rise { StepCount }
import ./rules {
  Limit, can_stand, is_allowed_height, is_deep_enough, is_shallow_enough, is_wide_at_narrow_end,
  keeps, keeps_depth, keeps_height, keeps_limits, keeps_space,
}
import ./stair { Layout, Span, Stair, Step, is_whole }

// `actual` is the worst measurement on the stair, rounded away from what's allowed.
pub data Breach { limit: Limit, actual: Int, allowed: Int }

pub type Offer { pub readonly stair: Stair }
  claim keeps_limits(@stair) and is_whole(@stair)

pub fn approve(take stair: Stair) -> Offer? {
  proved require is_whole(stair)
  claim (result is not none) == keeps_limits(old stair)
  claim if result is some(offer) { offer.stair == old stair }

  if breaches(stair).is_empty() { Offer { stair } } else { none }
}

// The harm, said of the steps themselves and not of the pitch surface.
pub proof fn nobody_hits_their_head(offer: Offer, at: Int) {
  require 0 <= at < offer.stair.layout.count

  spec job = offer.stair.job
  spec step = offer.stair.steps[at]
  spec level = rise.level(job, offer.stair.layout.count, at + 1)
  claim can_stand(job, step.nosing.inner, level) and can_stand(job, step.nosing.outer, level)
  claim every corner in step.corners {
    can_stand(job, corner.inner, level) and can_stand(job, corner.outer, level)
  }

  can_stand_where_clear(job, offer.stair.pitch)
}

// Turns the headroom over a pitch surface into headroom at its edges, which include the nosings.
pub proof fn can_stand_where_clear(job: Job, pitch: [Span]) {
  claim every span in pitch {
    if headroom.is_clear(job, span) {
      can_stand(job, span.start.inner, span.low) and can_stand(job, span.start.outer, span.low)
    }
  } by {
    headroom.is_clear_at_its_start(job, span)
  }
}

pub spec fn names(found: [Breach], limit: Limit) -> Bool {
  any breach in found { breach.limit == limit }
}

// Whether each breach quotes the figure that the job gave for its limit, and is on the wrong side.
pub spec fn quotes_the_job(job: Job, found: [Breach]) -> Bool {
  every breach in found {
    Breach { limit, actual, allowed } = breach
    match limit {
      :min_riser => actual < allowed and allowed == (job.min_riser else 0)
      :max_riser => actual > allowed and allowed == job.max_riser
      :tread => actual < allowed and allowed == job.tread + 1
      :min_going => actual < allowed and allowed == job.min_going
      :max_going => actual > allowed and job.max_going is some(most) and allowed == most
      :narrow_end => actual < allowed and allowed == job.narrow_end
      :length => actual > allowed and allowed == job.length
      :overrun => actual > allowed and allowed == 0
      :width => actual > allowed and allowed == job.width
      :clear_floor => actual < allowed and job.clear_floor is some(least) and allowed == least
      :headroom => actual < allowed and allowed == job.headroom
    }
  }
}

// Every limit that a stair breaks, each named once.
pub fn breaches(stair: Stair) -> List<Breach> {
  claim every limit: Limit { names(result, limit) == not keeps(stair, limit) }
  claim result.is_empty() == keeps_limits(stair)
  claim quotes_the_job(stair.job, result)

  step_count_breaches(stair.job, stair.layout.count)
    + depth_breaches(stair)
    + space_breaches(stair.job, stair.steps)
    + clear_floor_breaches(stair)
    + headroom_breaches(stair.job, stair.pitch)
}

fn at_least(limit: Limit, actual: Int, allowed: Int) -> List<Breach> {
  if actual < allowed { [Breach { limit, actual, allowed }] } else { [] }
}

fn at_most(limit: Limit, actual: Int, allowed: Int) -> List<Breach> {
  if actual > allowed { [Breach { limit, actual, allowed }] } else { [] }
}

// The limits on height that are broken if the total rise is shared among this many steps.
pub fn step_count_breaches(job: Job, count: StepCount) -> List<Breach> {
  claim every limit: Limit { names(result, limit) == not keeps_height(job, count, limit) }
  claim quotes_the_job(job, result)

  step_height_breaches(job, rise.step_heights(job, count))
}

// The limits that steps of these heights break, whether they're the program's or a student's.
pub fn step_height_breaches(job: Job, heights: [Int]) -> List<Breach> {
  claim every limit: Limit {
    names(result, limit) == not every height in heights { is_allowed_height(job, height, limit) }
  }

  claim quotes_the_job(job, result)

  lowest = heights.min() else panic("a stair has a step")
  highest = heights.max() else panic("a stair has a step")
  at_least(:min_riser, lowest, job.min_riser else 0)
    + at_most(:max_riser, highest, job.max_riser)
    + at_least(:tread, lowest, job.tread + 1)
}

// The limits on depth that a layout's straight treads break, wherever they're placed.
pub fn going_breaches(job: Job, layout: Layout) -> List<Breach> {
  claim quotes_the_job(job, result)

  if not layout.has_straight_tread() { return [] }
  going = layout.going
  at_least(:min_going, going, job.min_going) + at_most(:max_going, going, job.max_going else going)
}

fn depth_breaches(stair: Stair) -> List<Breach> {
  claim every limit: Limit { names(result, limit) == not keeps_depth(stair, limit) }
  claim quotes_the_job(stair.job, result)

  Stair { job, steps, .. } = stair
  var shallowest: Int = job.min_going, deepest = 0, narrowest: Int = job.narrow_end
  for at in 1..steps.size {
    invariant (shallowest >= job.min_going)
      == every done in 1..at { is_deep_enough(stair, steps[done - 1], steps[done].nosing) }
    invariant (deepest <= (job.max_going else deepest)) == every done in 1..at {
      is_shallow_enough(stair, steps[done - 1], steps[done].nosing)
    }

    invariant (narrowest >= job.narrow_end) == every done in 1..at {
      is_wide_at_narrow_end(job, steps[done - 1], steps[done].nosing)
    }

    step = steps[at - 1]
    (down, up) = measure.depth_range(stair, step, steps[at].nosing)
    shallowest = min(shallowest, down)
    if step.kind is not :landing { deepest = max(deepest, up) }
    if step.kind is :wedge {
      narrowest = min(narrowest, measure.narrow_end(step, steps[at].nosing))
    }
  }

  at_least(:min_going, shallowest, job.min_going)
    + at_most(:max_going, deepest, job.max_going else deepest)
    + at_least(:narrow_end, narrowest, job.narrow_end)
}

fn space_breaches(job: Job, steps: [Step]) -> List<Breach> {
  claim every limit: Limit { names(result, limit) == not keeps_space(job, steps, limit) }
  claim quotes_the_job(job, result)

  reach = measure.footprint(steps)
  at_most(:length, reach.length, job.length)
    + at_most(:overrun, reach.behind, 0)
    + at_most(:width, reach.width, job.width)
}

fn clear_floor_breaches(stair: Stair) -> List<Breach> {
  claim every limit: Limit {
    names(result, limit) == (limit is :clear_floor and not keeps(stair, :clear_floor))
  }

  claim quotes_the_job(stair.job, result)

  least = stair.job.clear_floor else return []
  at_least(:clear_floor, measure.clear_floor(stair), least)
}

pub fn headroom_breaches(job: Job, pitch: [Span]) -> List<Breach> {
  claim every limit: Limit {
    names(result, limit)
      == (limit is :headroom and not every span in pitch { headroom.is_clear(job, span) })
  }

  claim quotes_the_job(job, result)

  room = headroom.least(job, pitch) else return []
  at_least(:headroom, room, job.headroom)
}
