// States what each of the job's limits asks of a stair. None of these functions ever runs. They're
// what the checks in limits.stet and the figures in measure.stet are proved against, so they
// mustn't call either.
import ./geometry { Edge, Point }
import ./headroom
import ./job { Job }
import ./rise { StepCount }
import ./stair { Stair, Step, chord_reaches }

pub type Limit =
  | min_riser
  | max_riser
  | tread  // a step has to be higher than its tread is thick
  | min_going
  | max_going
  | narrow_end
  | length
  | overrun  // a half turn's lower flight can pass the end of the space where the stair arrives
  | width
  | clear_floor
  | headroom

pub spec fn keeps_limits(stair: Stair) -> Bool {
  every limit: Limit { keeps(stair, limit) }
}

// Each limit, in the job's own terms.
pub spec fn keeps(stair: Stair, limit: Limit) -> Bool {
  match limit {
    :min_riser | :max_riser | :tread => keeps_height(stair.job, stair.layout.count, limit)
    :min_going | :max_going | :narrow_end => keeps_depth(stair, limit)
    :length | :overrun | :width => keeps_space(stair.job, stair.steps, limit)
    :clear_floor => if stair.job.clear_floor is some(least) { has_clear_floor(stair, least) }
    :headroom => every span in stair.pitch { headroom.is_clear(stair.job, span) }
  }
}

pub spec fn keeps_height(job: Job, count: StepCount, limit: Limit) -> Bool {
  every at in 0..count {
    is_allowed_height(job, rise.level(job, count, at + 1) - rise.level(job, count, at), limit)
  }
}

pub spec fn is_allowed_height(job: Job, height: Int, limit: Limit) -> Bool {
  match limit {
    :min_riser => height >= (job.min_riser else 0)
    :max_riser => height <= job.max_riser
    :tread => height > job.tread
    else => true
  }
}

pub spec fn keeps_depth(stair: Stair, limit: Limit) -> Bool {
  Stair { job, steps, .. } = stair
  every at in 1..steps.size {
    match limit {
      :min_going => is_deep_enough(stair, steps[at - 1], steps[at].nosing)
      :max_going => is_shallow_enough(stair, steps[at - 1], steps[at].nosing)
      :narrow_end => is_wide_at_narrow_end(job, steps[at - 1], steps[at].nosing)
      else => true
    }
  }
}

pub spec fn keeps_space(job: Job, steps: [Step], limit: Limit) -> Bool {
  every step in steps { is_in_space(job, step, limit) }
}

// The square of twice the distance between the middles of two edges.
spec fn doubled_depth_squared(front: Edge, back: Edge) -> Int {
  x = front.inner.x + front.outer.x - back.inner.x - back.outer.x
  y = front.inner.y + front.outer.y - back.inner.y - back.outer.y
  x * x + y * y
}

// Whether the wedges are at least this deep on the walking line. They never equal a whole length.
spec fn wedges_reach(stair: Stair, length: Int) -> Bool {
  chord_reaches(stair.layout.fan, stair.pivot.inner + stair.pivot.outer, length)
}

pub spec fn is_deep_enough(stair: Stair, step: Step, back: Edge) -> Bool {
  job = stair.job
  if step.kind is :landing { return job.stair_width >= job.min_going }
  if step.kind is :wedge { return wedges_reach(stair, job.min_going) }
  doubled_depth_squared(step.nosing, back) >= 4 * job.min_going * job.min_going
}

pub spec fn is_shallow_enough(stair: Stair, step: Step, back: Edge) -> Bool {
  most = stair.job.max_going else return true
  if step.kind is :wedge { return not wedges_reach(stair, most) }
  step.kind is :landing or doubled_depth_squared(step.nosing, back) <= 4 * most * most
}

pub spec fn is_wide_at_narrow_end(job: Job, step: Step, back: Edge) -> Bool {
  x = step.nosing.inner.x - back.inner.x
  y = step.nosing.inner.y - back.inner.y
  step.kind is not :wedge or x * x + y * y >= job.narrow_end * job.narrow_end
}

pub spec fn is_in_space(job: Job, step: Step, limit: Limit) -> Bool {
  edge_is_in_space(job, step.nosing, limit)
    and every corner in step.corners { edge_is_in_space(job, corner, limit) }
}

pub spec fn edge_is_in_space(job: Job, edge: Edge, limit: Limit) -> Bool {
  match limit {
    :length => edge.inner.x <= job.length and edge.outer.x <= job.length
    :width => edge.inner.y <= job.width and edge.outer.y <= job.width
    :overrun => edge.inner.x >= 0 and edge.inner.y >= 0 and edge.outer.x >= 0 and edge.outer.y >= 0
    else => true
  }
}

// Whether both ends of step 1's nosing are at least this far from the edge of the space that it
// faces.
pub spec fn has_clear_floor(stair: Stair, least: Int) -> Bool {
  first = stair.steps.first() else return true
  Edge { inner, outer } = first.nosing
  match stair.layout.shape {
    :straight => inner.x + least <= stair.job.length and outer.x + least <= stair.job.length
    :quarter_landing | :quarter_wedges => {
      inner.y + least <= stair.job.width and outer.y + least <= stair.job.width
    }
    :half_landing | :half_wedges => inner.x - least >= 0 and outer.x - least >= 0
  }
}

// Whether someone who steps off either end of step 1, square to its nosing, is still in the space
// after this far. It goes by the way that the nosing lies, and knows nothing of the shapes.
pub spec fn can_walk_off(job: Job, stair: Stair, distance: Int) -> Bool {
  first = stair.steps.first() else return false
  ends = first.nosing
  x = distance * (ends.inner.y - ends.outer.y).sign()
  y = distance * (ends.outer.x - ends.inner.x).sign()
  (x == 0) != (y == 0) and every end in [ends.inner, ends.outer] {
    0 <= end.x + x <= job.length and 0 <= end.y + y <= job.width
  }
}

// Whether someone as tall as the headroom limit can stand at this point, at this level.
pub spec fn can_stand(job: Job, point: Point, level: Int) -> Bool {
  is_below_opening = 0 <= point.x <= job.opening_length and 0 <= point.y <= job.opening_width
  is_below_opening or job.lower_finish + level + job.headroom <= job.height - job.floor_depth
}
