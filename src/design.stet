// Chooses the stair: the first shape that fits, in its most comfortable layout that fits.
import ./choices { Choices, has_choices }
import ./job { Job, Length }
import ./limits { Breach, Limit, Offer }
import ./rise { StepCount, max_steps }
import ./stair { Fan, Layout, Shape, Stair, half_turn_start, lay_out }

// The carpenter's rule of thumb is that two rises and a going make one stride.
const ideal_stride = 630
const ideal_rise = 175

// A stair that was tried, and what it broke. It has no shape if its step heights rule out them all.
pub data Miss { shape: Shape?, count: StepCount, breaches: List<Breach> }
  where not breaches.is_empty()

pub data Refusal { misses: List<Miss> } where not misses.is_empty()

// Whether a layout has this shape, count and going, and no choice that its shape ignores.
spec fn is_compact(shape: Shape, count: StepCount, going: Length, layout: Layout) -> Bool {
  (layout.shape, layout.count, layout.going) == (shape, count, going)
    and layout.below + layout.turn_treads() < count
    and (shape is not :straight or layout.below == 0)
    and (shape.has_wedges or layout.fan is :three)
}

// Whether a layout's going is one that the search has to try. That's any that's chosen. Otherwise
// it's --min-going, or a deeper one if a half turn would lack its clear floor at a millimeter less.
spec fn is_first_going(job: Job, choices: Choices, layout: Layout) -> Bool {
  layout.going == (choices.going else job.min_going)
    or (choices.going is none
      and layout.going > job.min_going
      and layout.shape.quarters == 2
      and job.clear_floor is some(least)
      and half_turn_start(job, layout, layout.going - 1) < least)
}

// Whether someone who steps off either end of step 1, square to its nosing, is still in the space
// after this far. It goes by the way that the nosing lies, and knows nothing of the shapes.
spec fn can_walk_off(job: Job, placed: Stair, distance: Int) -> Bool {
  first = placed.steps.first() else return false
  ends = first.nosing
  x = distance * (ends.inner.y - ends.outer.y).sign()
  y = distance * (ends.outer.x - ends.inner.x).sign()
  (x == 0) != (y == 0) and every end in [ends.inner, ends.outer] {
    0 <= end.x + x <= job.length and 0 <= end.y + y <= job.width
  }
}

// Fails with the nearest miss of each shape that can have the choices.
pub fn design(job: Job, choices: Choices = Choices {}) -> Offer {
  require not choices.shapes().is_empty()

  // An offer keeps its own job's limits, so that has to be the job that was given.
  claim if succeeds { result.stair.job == job }
  claim if succeeds { has_choices(result.stair.layout, choices) }
  claim if succeeds and job.clear_floor is some(least) { can_walk_off(job, result.stair, least) }

  // If a compact layout with the choices fits, there's a stair, and its shape is that one or a
  // better one.
  claim every layout: Layout {
    if is_compact(layout.shape, layout.count, layout.going, layout)
        and is_first_going(job, choices, layout)
        and has_choices(layout, choices)
        and fits(job, layout) {
      succeeds and Int(result.stair.layout.shape) <= Int(layout.shape)
    }
  }

  shapes = choices.shapes()
  counts: List<StepCount> = if choices.steps is some(count) { [count] } else { allowed_counts(job) }
  if counts.is_empty() {
    fail Refusal { misses: height_misses(job, choices, shapes[0]) }
  }

  for shape in shapes {
    if most_comfortable(job, choices, shape, counts) is some(layout) {
      return limits.approve(lay_out(job, layout)) else panic("the layout was found to fit")
    }
  }

  fail Refusal { misses: shapes.map(shape => nearest_miss(job, choices, shape, counts)) }
}

fn allowed_counts(job: Job) -> List<StepCount> {
  claim every count: StepCount {
    if every limit: Limit { limits.keeps_height(job, count, limit) } { result.has(count) }
  }

  var counts = List<StepCount>()
  for count in 1..=max_steps {
    if limits.height_breaches(job, count).is_empty() { counts.push(count) }
  }

  counts
}

// The two numbers of steps that come nearest, where one is too steep and the next too low. They
// have to hold any turn that's chosen, and of the shapes that can, `first` needs the fewest.
fn height_misses(job: Job, choices: Choices, first: Shape) -> List<Miss> {
  enough = job.total_rise().ceil_div(job.max_riser)
  fewest = if choices.below is none and choices.wedges is none {
    1
  } else {
    choices.fewest_steps(first)
  }

  counts: List<StepCount> = if enough > max_steps {
    [max_steps]
  } else if enough > fewest {
    [enough - 1, enough]
  } else {
    [fewest]
  }

  counts.map(count => {
    var breaches = limits.height_breaches(job, count)
    has_straight_tread = count > choices.fewest_steps(first) or (choices.below else 0) > 0
    if has_straight_tread and choices.going is some(going) {
      breaches.append(limits.going_breaches(job, going))
    }

    Miss { shape: none, count, breaches }
  })
}

// Every place and way that a shape can turn.
fn compact_layouts(shape: Shape, count: StepCount, going: Length) -> List<Layout> {
  claim every layout in result { layout.shape == shape }
  claim every layout: Layout {
    if is_compact(shape, count, going, layout) { result.has(layout) }
  }

  var layouts = List<Layout>()
  for at, fan in Fan.all {
    if fan is not :three and not shape.has_wedges { continue }
    layout = Layout { shape, count, going, fan }
    most_below = if shape is :straight { 0 } else { layout.above() }
    for below in 0..most_below + 1 {
      invariant every wanted: Layout {
        if is_compact(shape, count, going, wanted)
            and (Int(wanted.fan) < at or (wanted.fan == fan and wanted.below < below)) {
          layouts.has(wanted)
        }
      }

      layouts.push(Layout { ..layout, below })
    }
  }

  layouts
}

// The layouts that have the choices, with the shallowest treads that are allowed unless those are
// chosen too.
fn candidates(job: Job, choices: Choices, shape: Shape, counts: [StepCount]) -> List<Layout> {
  claim every layout in result { layout.shape == shape and has_choices(layout, choices) }
  claim every layout: Layout {
    if is_compact(shape, layout.count, choices.going else job.min_going, layout)
        and has_choices(layout, choices)
        and counts.has(layout.count) {
      result.has(layout)
    }
  }

  counts
    .flat_map(count => compact_layouts(shape, count, choices.going else job.min_going))
    .filter(layout => choices.allow(layout))
}

fn fits(job: Job, layout: Layout) -> Bool {
  claim result == limits.keeps_limits(lay_out(job, layout))
  claim if result {
    every limit: Limit { limits.keeps_height(job, layout.count, limit) }
  }

  claim if result and layout.shape.quarters == 2 and job.clear_floor is some(least) {
    half_turn_start(job, layout, layout.going) >= least
  }

  limits.breaches(lay_out(job, layout)).is_empty()
}

fn ideal_going(job: Job, count: StepCount) -> Length {
  going = max(ideal_stride - 2 * job.total_rise() / count, job.min_going)
  min(going, job.max_going else going)
}

// Deepens the treads just enough to leave the clear floor, if deeper ones leave more. They do in a
// half turn whose upper flight is the longer, as each of its extra treads moves step 1 back a
// going.
fn with_clear_floor(job: Job, layout: Layout) -> Layout {
  claim result == Layout { ..layout, going: result.going }
  claim every going: Length {
    if layout.shape.quarters == 2
        and job.clear_floor is some(wanted)
        and half_turn_start(job, layout, going) >= wanted
        and (going == layout.going
          or (going > layout.going and half_turn_start(job, layout, going - 1) < wanted)) {
      result.going == going
    }
  }

  least = job.clear_floor else return layout
  extra_treads = layout.above() - layout.below
  if layout.shape.quarters < 2 or extra_treads <= 0 { return layout }
  Layout { ..layout, going: max(layout.going, (least - job.setback()).ceil_div(extra_treads)) }
}

// Deepens the treads of a layout that fits, as near to the ideal as still fits. Deeper treads only
// push a stair outward and deepen its wedges, so once one going is too deep, all deeper ones are.
fn deepened(job: Job, layout: Layout) -> Layout {
  claim result == Layout { ..layout, going: result.going }

  var low = layout.going, high = ideal_going(job, layout.count)
  while low < high {
    going = (low + high + 1) / 2
    if fits(job, Layout { ..layout, going }) { low = going } else { high = going - 1 }
  }

  Layout { ..layout, going: low }
}

// How many millimeters the stride and the rise are from the ideal.
fn discomfort(job: Job, count: StepCount, going: Length) -> Int {
  stride = 2 * job.total_rise() / count + going
  (stride - ideal_stride).abs() + (job.total_rise() / count - ideal_rise).abs()
}

// Lower is better. Comfort comes first, then fewer treads in the turn, even flights, fewer steps
// and the lower turn. No two of a shape's layouts tie, so the order of the search doesn't matter.
fn rank(job: Job, layout: Layout) -> (Int, Int, Int, Int, Int) {
  Layout { count, going, below, .. } = layout
  unevenness = (layout.above() - below).abs()
  (discomfort(job, count, going), layout.turn_treads(), unevenness, count, below)
}

// The candidates, each with the shallowest treads that could leave its clear floor.
fn first_tries(job: Job, choices: Choices, shape: Shape, counts: [StepCount]) -> List<Layout> {
  claim every layout in result { layout.shape == shape and has_choices(layout, choices) }
  claim every layout: Layout {
    if is_compact(shape, layout.count, layout.going, layout)
        and is_first_going(job, choices, layout)
        and has_choices(layout, choices)
        and counts.has(layout.count)
        and fits(job, layout) {
      result.has(layout)
    }
  } by {
    if is_compact(shape, layout.count, layout.going, layout)
        and is_first_going(job, choices, layout)
        and has_choices(layout, choices)
        and counts.has(layout.count)
        and fits(job, layout) {
      spec start = Layout { ..layout, going: choices.going else job.min_going }
      prove candidates(job, choices, shape, counts).has(start)
      prove if choices.going is none { with_clear_floor(job, start) == layout }
    }
  }

  found = candidates(job, choices, shape, counts)
  if choices.going is none { found.map(layout => with_clear_floor(job, layout)) } else { found }
}

fn most_comfortable(job: Job, choices: Choices, shape: Shape, counts: [StepCount]) -> Layout? {
  claim if result is some(layout) { layout.shape == shape and has_choices(layout, choices) }
  claim every layout: Layout {
    if is_compact(shape, layout.count, layout.going, layout)
        and is_first_going(job, choices, layout)
        and has_choices(layout, choices)
        and counts.has(layout.count)
        and fits(job, layout) {
      result is not none
    }
  }

  first_tries(job, choices, shape, counts)
    .filter(layout => fits(job, layout))
    .map(layout => if choices.going is none { deepened(job, layout) } else { layout })
    .min_by(layout => rank(job, layout))
}

// The layout that breaks the fewest limits, by the fewest millimeters. None of them may fit.
// A tie goes to the first that's listed: fewer steps, then fewer wedges, and then the lower turn.
fn nearest_miss(job: Job, choices: Choices, shape: Shape, counts: [StepCount]) -> Miss {
  var layouts = candidates(job, choices, shape, counts)
  if layouts.is_empty() {
    // The turn and the treads below it are more steps than the limits on their height allow.
    layouts.push(
      choices.lowest_turn(shape, choices.fewest_steps(shape), choices.going else job.min_going)
    )
  }

  misses = layouts.map(layout => {
    Miss { shape, count: layout.count, breaches: limits.breaches(lay_out(job, layout)) }
  })

  misses.min_by(miss => {
    (miss.breaches.size, miss.breaches.sum(breach => (breach.actual - breach.allowed).abs()))
  }) else panic("there's a layout")
}
