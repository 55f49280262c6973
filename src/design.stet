// Chooses the stair: the first shape that fits, in its most comfortable layout that fits.
//
// For each shape, `chosen_layouts` lists every number of steps and way to turn that the choices
// allow. `with_best_going` then settles each one's going, or finds that it can't fit.
import ./choices { Choices, has_choices }
import ./job { Job, Length }
import ./limits { Breach, Offer }
import ./rise { StepCount, max_steps }
import ./rules { Limit, can_walk_off }
import ./stair { Fan, Layout, Shape, half_turn_start, lay_out }

// The carpenter's rule of thumb is that two rises and a going make one stride.
const ideal_stride = 630
const ideal_rise = 175

// A stair that was tried, and what it broke. It has no shape if its step heights rule out them all.
pub data Miss { shape: Shape?, count: StepCount, breaches: List<Breach> }
  where not breaches.is_empty()

pub data Refusal { misses: List<Miss> } where not misses.is_empty()

// Whether a layout has enough steps for its turn, and sets nothing that its shape ignores.
spec fn is_well_formed(layout: Layout) -> Bool {
  layout.below + layout.turn_treads() < layout.count
    and (layout.shape is not :straight or layout.below == 0)
    and (layout.shape.has_wedges or layout.fan is :three)
}

// Whether a layout's going is one that the search has to try. That's any that's chosen. Otherwise
// it's --min-going, or a deeper one if a half turn would lack its clear floor at a millimeter less.
spec fn has_going_to_try(job: Job, choices: Choices, layout: Layout) -> Bool {
  layout.going == (choices.going else job.min_going)
    or (choices.going is none
      and layout.going > job.min_going
      and layout.shape.quarters == 2
      and job.clear_floor is some(least)
      and half_turn_start(job, layout, layout.going - 1) < least)
}

// The layouts that the search mustn't overlook.
spec fn must_try(job: Job, choices: Choices, layout: Layout) -> Bool {
  is_well_formed(layout) and has_going_to_try(job, choices, layout) and has_choices(layout, choices)
}

// Fails with the nearest miss of each shape that can have the choices.
pub fn design(job: Job, choices: Choices = Choices {}) -> Offer {
  require not choices.shapes().is_empty()

  // An offer keeps its own job's limits, so that has to be the job that was given.
  claim if succeeds { result.stair.job == job }
  claim if succeeds { has_choices(result.stair.layout, choices) }
  claim if succeeds and job.clear_floor is some(least) { can_walk_off(job, result.stair, least) }

  // If a layout that has to be tried fits, there's a stair, of that shape or a better one.
  claim every layout: Layout {
    if must_try(job, choices, layout) and fits(job, layout) {
      succeeds and Int(result.stair.layout.shape) <= Int(layout.shape)
    }
  }

  shapes = choices.shapes()
  counts: List<StepCount> = if choices.steps is some(count) { [count] } else { allowed_counts(job) }
  if counts.is_empty() {
    fail Refusal { misses: height_misses(job, choices, shapes[0]) }
  }

  for shape in shapes {
    if most_comfortable(job, choices, shape, counts) is some(layout) {
      return limits.approve(lay_out(job, layout)) else panic("the layout was found to fit")
    }
  }

  fail Refusal { misses: shapes.map(shape => nearest_miss(job, choices, shape, counts)) }
}

fn allowed_counts(job: Job) -> List<StepCount> {
  claim every count: StepCount {
    if every limit: Limit { rules.keeps_height(job, count, limit) } { result.has(count) }
  }

  var counts = List<StepCount>()
  for count in 1..=max_steps {
    if limits.step_count_breaches(job, count).is_empty() { counts.push(count) }
  }

  counts
}

// Every place and fan that a shape's turn can have. A straight stair has just one layout.
fn ways_to_turn(shape: Shape, count: StepCount, going: Length) -> List<Layout> {
  claim every layout in result { layout.shape == shape }
  claim every below: Size, fan: Fan {
    wanted = Layout { shape, count, going, below, fan }
    if is_well_formed(wanted) { result.has(wanted) }
  }

  var layouts = List<Layout>()
  for at, fan in Fan.all {
    if fan is not :three and not shape.has_wedges { continue }
    layout = Layout { shape, count, going, fan }
    most_below = if shape is :straight { 0 } else { layout.above() }
    for below in 0..most_below + 1 {
      invariant every wanted: Layout {
        if (wanted.shape, wanted.count, wanted.going) == (shape, count, going)
            and is_well_formed(wanted)
            and (Int(wanted.fan) < at or (wanted.fan == fan and wanted.below < below)) {
          layouts.has(wanted)
        }
      }

      layouts.push(Layout { ..layout, below })
    }
  }

  layouts
}

// The search starts from the shallowest treads that are allowed, unless their depth is chosen.
fn starting_going(job: Job, choices: Choices) -> Length { choices.going else job.min_going }

// A shape's layouts that have the choices, all at the starting going.
fn chosen_layouts(job: Job, choices: Choices, shape: Shape, counts: [StepCount]) -> List<Layout> {
  claim every layout in result { layout.shape == shape and has_choices(layout, choices) }
  claim every layout: Layout {
    if layout.shape == shape and counts.has(layout.count) and must_try(job, choices, layout) {
      result.has(Layout { ..layout, going: starting_going(job, choices) })
    }
  }

  counts
    .flat_map(count => ways_to_turn(shape, count, starting_going(job, choices)))
    .filter(layout => choices.allow(layout))
}

fn fits(job: Job, layout: Layout) -> Bool {
  claim result == rules.keeps_limits(lay_out(job, layout))
  claim if result {
    every limit: Limit { rules.keeps_height(job, layout.count, limit) }
  }

  claim if result and layout.shape.quarters == 2 and job.clear_floor is some(least) {
    half_turn_start(job, layout, layout.going) >= least
  }

  limits.breaches(lay_out(job, layout)).is_empty()
}

fn ideal_going(job: Job, count: StepCount) -> Length {
  going = max(ideal_stride - 2 * job.total_rise() / count, job.min_going)
  min(going, job.max_going else going)
}

// Deepens the treads just enough to leave the clear floor, if deeper ones leave more. They do in a
// half turn whose upper flight is the longer, as each of its extra treads moves step 1 back a
// going.
fn deepened_for_clear_floor(job: Job, layout: Layout) -> Layout {
  claim result == Layout { ..layout, going: result.going }
  claim every going: Length {
    if layout.shape.quarters == 2
        and job.clear_floor is some(wanted)
        and half_turn_start(job, layout, going) >= wanted
        and (going == layout.going
          or (going > layout.going and half_turn_start(job, layout, going - 1) < wanted)) {
      result.going == going
    }
  }

  least = job.clear_floor else return layout
  extra_treads = layout.above() - layout.below
  if layout.shape.quarters < 2 or extra_treads <= 0 { return layout }
  Layout { ..layout, going: max(layout.going, (least - job.setback()).ceil_div(extra_treads)) }
}

// Deepens the treads of a layout that fits, as near to the ideal as still fits. Deeper treads only
// push a stair outward and deepen its wedges, so once one going is too deep, all deeper ones are.
fn deepened_for_comfort(job: Job, layout: Layout) -> Layout {
  claim result == Layout { ..layout, going: result.going }

  var low = layout.going, high = ideal_going(job, layout.count)
  while low < high {
    going = (low + high + 1) / 2
    if fits(job, Layout { ..layout, going }) { low = going } else { high = going - 1 }
  }

  Layout { ..layout, going: low }
}

// The same layout at the most comfortable going that fits, or none if no going does. A chosen going
// is the only one that's tried.
fn with_best_going(job: Job, choices: Choices, start: Layout) -> Layout? {
  if choices.going is not none {
    return if fits(job, start) { start } else { none }
  }

  shallowest = deepened_for_clear_floor(job, start)
  if fits(job, shallowest) { deepened_for_comfort(job, shallowest) } else { none }
}

// How many millimeters the stride and the rise are from the ideal.
fn discomfort(job: Job, count: StepCount, going: Length) -> Int {
  stride = 2 * job.total_rise() / count + going
  (stride - ideal_stride).abs() + (job.total_rise() / count - ideal_rise).abs()
}

// Lower is better. Comfort comes first, then fewer treads in the turn, even flights, fewer steps
// and the lower turn. No two of a shape's layouts tie, so the order of the search doesn't matter.
fn rank(job: Job, layout: Layout) -> (Int, Int, Int, Int, Int) {
  Layout { count, going, below, .. } = layout
  unevenness = (layout.above() - below).abs()
  (discomfort(job, count, going), layout.turn_treads(), unevenness, count, below)
}

fn most_comfortable(job: Job, choices: Choices, shape: Shape, counts: [StepCount]) -> Layout? {
  claim if result is some(layout) { layout.shape == shape and has_choices(layout, choices) }
  claim every layout: Layout {
    if layout.shape == shape and counts.has(layout.count) and must_try(job, choices, layout) {
      if fits(job, layout) { result is not none }
    }
  }

  chosen_layouts(job, choices, shape, counts)
    .filter_map(start => with_best_going(job, choices, start))
    .min_by(layout => rank(job, layout))
}

// The numbers of steps on each side of --max-riser, where one is too steep and the next too low.
// There's only one if the other would be below `fewest` or above the most that are tried.
fn nearest_counts(job: Job, fewest: StepCount) -> List<StepCount> {
  enough = job.total_rise().ceil_div(job.max_riser)
  if enough > max_steps { return [max_steps] }
  if enough > fewest { [enough - 1, enough] } else { [fewest] }
}

// The misses if no number of steps keeps the limits on height. They name no shape, but have to hold
// any turn that's chosen. Of the shapes that can, `first` needs the fewest steps.
fn height_misses(job: Job, choices: Choices, first: Shape) -> List<Miss> {
  fewest = if choices.describe_a_turn() { choices.fewest_steps(first) } else { 1 }
  nearest_counts(job, fewest).map(count => {
    layout = choices.lowest_turn(first, count, starting_going(job, choices))
    breaches = limits.step_count_breaches(job, count) + limits.going_breaches(job, layout)
    Miss { shape: none, count, breaches }
  })
}

// The layout that breaks the fewest limits, by the fewest millimeters. None of them may fit.
// A tie goes to the first that's listed: fewer steps, then fewer wedges, and then the lower turn.
fn nearest_miss(job: Job, choices: Choices, shape: Shape, counts: [StepCount]) -> Miss {
  var layouts = chosen_layouts(job, choices, shape, counts)
  if layouts.is_empty() {
    // The turn and the treads below it are more steps than the limits on their height allow.
    layouts.push(
      choices.lowest_turn(shape, choices.fewest_steps(shape), starting_going(job, choices))
    )
  }

  misses = layouts.map(layout => {
    Miss { shape, count: layout.count, breaches: limits.breaches(lay_out(job, layout)) }
  })

  misses.min_by(miss => {
    (miss.breaches.size, miss.breaches.sum(breach => (breach.actual - breach.allowed).abs()))
  }) else panic("there's a layout")
}
