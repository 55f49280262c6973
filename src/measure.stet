// Measures a placed stair. The limits are checked on these figures, and the text and the plan give
// the same ones.
import ./geometry { Edge, Point, squared_distance, squared_half_mm_between }
import ./job { Job }
import ./rules {
  Limit, edge_is_in_space, has_clear_floor, is_deep_enough, is_in_space, is_shallow_enough,
  keeps_space,
}
import ./stair { Stair, Step }

// A tread's depth, rounded down and then up. A landing is as deep as the stair is wide, and a wedge
// is measured on the walking line.
pub fn depth_range(stair: Stair, step: Step, back: Edge) -> (Int, Int) {
  claim (result.0 >= stair.job.min_going) == is_deep_enough(stair, step, back)
  claim (step.kind is :landing or result.1 <= (stair.job.max_going else result.1))
    == is_shallow_enough(stair, step, back)

  if step.kind is :landing { return (stair.job.stair_width, stair.job.stair_width) }
  if step.kind is :wedge {
    chord = stair.layout.fan.depth(stair.pivot.walking_diameter())
    return (chord, chord + 1)
  }

  squared = squared_half_mm_between(step.nosing, back)
  down = squared.isqrt() / 2
  (down, if 4 * down * down == squared { down } else { down + 1 })
}

// A wedge's depth at the inner side of the stair, rounded down.
pub fn narrow_end(step: Step, back: Edge) -> Int {
  squared_distance(step.nosing.inner, back.inner).isqrt()
}

// How far a stair reaches from the corner where it arrives. `behind` is toward the outside.
pub data Footprint { length: Int = 0, width: Int = 0, behind: Int = 0 }

fn Footprint.with_step(self, step: Step) -> Footprint {
  claim every job: Job, limit: Limit {
    result.fits(job, limit) == (@fits(job, limit) and is_in_space(job, step, limit))
  }

  var reach = @with_edge(step.nosing)
  for at, corner in step.corners {
    invariant every job: Job, limit: Limit {
      reach.fits(job, limit)
        == (@fits(job, limit)
          and edge_is_in_space(job, step.nosing, limit)
          and every done in step.corners[..at] { edge_is_in_space(job, done, limit) })
    }

    reach = reach.with_edge(corner)
  }

  reach
}

fn Footprint.with_edge(self, edge: Edge) -> Footprint {
  @with_point(edge.inner).with_point(edge.outer)
}

fn Footprint.with_point(self, point: Point) -> Footprint {
  Footprint {
    length: max(@length, point.x),
    width: max(@width, point.y),
    behind: max(@behind, -min(point.x, point.y)),
  }
}

spec fn Footprint.fits(self, job: Job, limit: Limit) -> Bool {
  match limit {
    :length => @length <= job.length
    :width => @width <= job.width
    :overrun => @behind <= 0
    else => true
  }
}

pub fn footprint(steps: [Step]) -> Footprint {
  claim every job: Job, limit: Limit { result.fits(job, limit) == keeps_space(job, steps, limit) }

  var reach = Footprint {}
  for step in steps { reach = reach.with_step(step) }

  reach
}

// The distance from step 1's nosing, straight ahead, to the edge of the space. It's 0 if the nosing
// is past that edge.
pub fn clear_floor(stair: Stair) -> Int {
  claim result >= 0
  claim every least: Int {
    if least > 0 { (result >= least) == has_clear_floor(stair, least) }
  }

  Edge { inner, outer } = stair.steps[0].nosing
  ahead = match stair.layout.shape.facing() {
    :end_of_length => stair.job.length - max(inner.x, outer.x)
    :end_of_width => stair.job.width - max(inner.y, outer.y)
    :start_of_length => min(inner.x, outer.x)
  }

  max(ahead, 0)
}
