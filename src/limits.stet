// Judges a stair against the job's limits. Only a stair that keeps them all becomes an Offer.
import ./geometry { Edge, Point, squared_distance, squared_half_mm_between }
import ./headroom
import ./job { Job }
import ./rise { StepCount }
import ./rules {
  Limit, can_stand, edge_is_in_space, has_clear_floor, is_allowed_height, is_deep_enough,
  is_in_space, is_shallow_enough, is_wide_at_narrow_end, keeps, keeps_depth, keeps_height,
  keeps_limits, keeps_space,
}
import ./stair { Layout, Span, Stair, Step, is_whole }

// `actual` is the worst measurement on the stair, rounded away from what's allowed.
pub data Breach { limit: Limit, actual: Int, allowed: Int }

pub type Offer { pub readonly stair: Stair }
  claim keeps_limits(@stair) and is_whole(@stair)

pub fn approve(take stair: Stair) -> Offer? {
  proved require is_whole(stair)
  claim (result is not none) == keeps_limits(old stair)
  claim if result is some(offer) { offer.stair == old stair }

  if breaches(stair).is_empty() { Offer { stair } } else { none }
}

// The harm, said of the steps themselves and not of the pitch surface.
pub proof fn nobody_hits_their_head(offer: Offer, at: Int) {
  require 0 <= at < offer.stair.layout.count

  spec job = offer.stair.job
  spec step = offer.stair.steps[at]
  spec level = rise.level(job, offer.stair.layout.count, at + 1)
  claim can_stand(job, step.nosing.inner, level) and can_stand(job, step.nosing.outer, level)
  claim every corner in step.corners {
    can_stand(job, corner.inner, level) and can_stand(job, corner.outer, level)
  }

  prove every span in offer.stair.pitch {
    can_stand(job, span.start.inner, span.low) and can_stand(job, span.start.outer, span.low)
  } by {
    headroom.is_clear_at_its_start(job, span)
  }
}

pub spec fn names(found: [Breach], limit: Limit) -> Bool {
  any breach in found { breach.limit == limit }
}

// Whether each breach quotes the figure that the job gave for its limit, and is on the wrong side.
pub spec fn quotes_the_job(job: Job, found: [Breach]) -> Bool {
  every breach in found {
    Breach { limit, actual, allowed } = breach
    match limit {
      :min_riser => actual < allowed and allowed == (job.min_riser else 0)
      :max_riser => actual > allowed and allowed == job.max_riser
      :tread => actual < allowed and allowed == job.tread + 1
      :min_going => actual < allowed and allowed == job.min_going
      :max_going => actual > allowed and job.max_going is some(most) and allowed == most
      :narrow_end => actual < allowed and allowed == job.narrow_end
      :length => actual > allowed and allowed == job.length
      :overrun => actual > allowed and allowed == 0
      :width => actual > allowed and allowed == job.width
      :clear_floor => actual < allowed and job.clear_floor is some(least) and allowed == least
      :headroom => actual < allowed and allowed == job.headroom
    }
  }
}

// Every limit that a stair breaks, each named once.
pub fn breaches(stair: Stair) -> List<Breach> {
  claim every limit: Limit { names(result, limit) == not keeps(stair, limit) }
  claim result.is_empty() == keeps_limits(stair)
  claim quotes_the_job(stair.job, result)

  height_breaches(stair.job, stair.layout.count)
    + depth_breaches(stair)
    + space_breaches(stair.job, stair.steps)
    + clear_floor_breaches(stair)
    + headroom_breaches(stair.job, stair.pitch)
}

fn at_least(limit: Limit, actual: Int, allowed: Int) -> List<Breach> {
  if actual < allowed { [Breach { limit, actual, allowed }] } else { [] }
}

fn at_most(limit: Limit, actual: Int, allowed: Int) -> List<Breach> {
  if actual > allowed { [Breach { limit, actual, allowed }] } else { [] }
}

pub fn height_breaches(job: Job, count: StepCount) -> List<Breach> {
  claim every limit: Limit { names(result, limit) == not keeps_height(job, count, limit) }
  claim quotes_the_job(job, result)

  breaches_by_heights(job, rise.step_heights(job, count))
}

pub fn breaches_by_heights(job: Job, heights: [Int]) -> List<Breach> {
  claim every limit: Limit {
    names(result, limit) == not every height in heights { is_allowed_height(job, height, limit) }
  }

  claim quotes_the_job(job, result)

  lowest = heights.min() else panic("a stair has a step")
  highest = heights.max() else panic("a stair has a step")
  at_least(:min_riser, lowest, job.min_riser else 0)
    + at_most(:max_riser, highest, job.max_riser)
    + at_least(:tread, lowest, job.tread + 1)
}

// The limits on depth that a layout's straight treads break, wherever they're placed.
pub fn going_breaches(job: Job, layout: Layout) -> List<Breach> {
  claim quotes_the_job(job, result)

  if not layout.has_straight_tread() { return [] }
  going = layout.going
  at_least(:min_going, going, job.min_going) + at_most(:max_going, going, job.max_going else going)
}

// A tread's depth, rounded down and then up. A landing is as deep as the stair is wide, and a wedge
// is measured on the walking line.
pub fn depth_range(stair: Stair, step: Step, back: Edge) -> (Int, Int) {
  claim (result.0 >= stair.job.min_going) == is_deep_enough(stair, step, back)
  claim (step.kind is :landing or result.1 <= (stair.job.max_going else result.1))
    == is_shallow_enough(stair, step, back)

  if step.kind is :landing { return (stair.job.stair_width, stair.job.stair_width) }
  if step.kind is :wedge {
    chord = stair.layout.fan.depth(stair.pivot.walking_diameter())
    return (chord, chord + 1)
  }

  squared = squared_half_mm_between(step.nosing, back)
  down = squared.isqrt() / 2
  (down, if 4 * down * down == squared { down } else { down + 1 })
}

// A wedge's depth at the inner side of the stair, rounded down.
pub fn narrow_end(step: Step, back: Edge) -> Int {
  squared_distance(step.nosing.inner, back.inner).isqrt()
}

fn depth_breaches(stair: Stair) -> List<Breach> {
  claim every limit: Limit { names(result, limit) == not keeps_depth(stair, limit) }
  claim quotes_the_job(stair.job, result)

  Stair { job, steps, .. } = stair
  var shallowest: Int = job.min_going, deepest = 0, narrowest: Int = job.narrow_end
  for at in 1..steps.size {
    invariant (shallowest >= job.min_going)
      == every done in 1..at { is_deep_enough(stair, steps[done - 1], steps[done].nosing) }
    invariant (deepest <= (job.max_going else deepest)) == every done in 1..at {
      is_shallow_enough(stair, steps[done - 1], steps[done].nosing)
    }

    invariant (narrowest >= job.narrow_end) == every done in 1..at {
      is_wide_at_narrow_end(job, steps[done - 1], steps[done].nosing)
    }

    step = steps[at - 1]
    (down, up) = depth_range(stair, step, steps[at].nosing)
    shallowest = min(shallowest, down)
    if step.kind is not :landing { deepest = max(deepest, up) }
    if step.kind is :wedge {
      narrowest = min(narrowest, narrow_end(step, steps[at].nosing))
    }
  }

  at_least(:min_going, shallowest, job.min_going)
    + at_most(:max_going, deepest, job.max_going else deepest)
    + at_least(:narrow_end, narrowest, job.narrow_end)
}

// How far a stair reaches from the corner where it arrives. `behind` is toward the outside.
pub data Footprint { length: Int = 0, width: Int = 0, behind: Int = 0 }

fn Footprint.with_step(self, step: Step) -> Footprint {
  claim every job: Job, limit: Limit {
    result.fits(job, limit) == (@fits(job, limit) and is_in_space(job, step, limit))
  }

  var reach = @with_edge(step.nosing)
  for at, corner in step.corners {
    invariant every job: Job, limit: Limit {
      reach.fits(job, limit)
        == (@fits(job, limit)
          and edge_is_in_space(job, step.nosing, limit)
          and every done in step.corners[..at] { edge_is_in_space(job, done, limit) })
    }

    reach = reach.with_edge(corner)
  }

  reach
}

fn Footprint.with_edge(self, edge: Edge) -> Footprint {
  @with_point(edge.inner).with_point(edge.outer)
}

fn Footprint.with_point(self, point: Point) -> Footprint {
  Footprint {
    length: max(@length, point.x),
    width: max(@width, point.y),
    behind: max(@behind, -min(point.x, point.y)),
  }
}

spec fn Footprint.fits(self, job: Job, limit: Limit) -> Bool {
  match limit {
    :length => @length <= job.length
    :width => @width <= job.width
    :overrun => @behind <= 0
    else => true
  }
}

pub fn footprint(steps: [Step]) -> Footprint {
  claim every job: Job, limit: Limit { result.fits(job, limit) == keeps_space(job, steps, limit) }

  var reach = Footprint {}
  for step in steps { reach = reach.with_step(step) }

  reach
}

fn space_breaches(job: Job, steps: [Step]) -> List<Breach> {
  claim every limit: Limit { names(result, limit) == not keeps_space(job, steps, limit) }
  claim quotes_the_job(job, result)

  reach = footprint(steps)
  at_most(:length, reach.length, job.length)
    + at_most(:overrun, reach.behind, 0)
    + at_most(:width, reach.width, job.width)
}

// The distance from step 1's nosing, straight ahead, to the edge of the space. It's 0 if the nosing
// is past that edge.
pub fn clear_floor(stair: Stair) -> Int {
  claim result >= 0
  claim every least: Int {
    if least > 0 { (result >= least) == has_clear_floor(stair, least) }
  }

  Edge { inner, outer } = stair.steps[0].nosing
  ahead = match stair.layout.shape.quarters {
    0 => stair.job.length - max(inner.x, outer.x)
    1 => stair.job.width - max(inner.y, outer.y)
    else => min(inner.x, outer.x)
  }

  max(ahead, 0)
}

fn clear_floor_breaches(stair: Stair) -> List<Breach> {
  claim every limit: Limit {
    names(result, limit) == (limit is :clear_floor and not keeps(stair, :clear_floor))
  }

  claim quotes_the_job(stair.job, result)

  least = stair.job.clear_floor else return []
  at_least(:clear_floor, clear_floor(stair), least)
}

pub fn headroom_breaches(job: Job, pitch: [Span]) -> List<Breach> {
  claim every limit: Limit {
    names(result, limit)
      == (limit is :headroom and not every span in pitch { headroom.is_clear(job, span) })
  }

  claim quotes_the_job(job, result)

  room = headroom.least(job, pitch) else return []
  at_least(:headroom, room, job.headroom)
}
