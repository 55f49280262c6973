import ./headroom
import ./measure
import ./samples { AnyStair, house, readme_job, wedge_depth }

fn in_space(length: Length, width: Length) -> Layout {
  design(Job { ..house(), length, width }).stair.layout
}

fn misses(job: Job, choices: Choices = Choices {}) -> List<Miss> {
  _ = design(job, choices) catch refusal { return refusal.misses }
  []
}

test "with room to spare, the stair is straight and has the ideal stride" {
  expect in_space(4500, 3000) == Layout { shape: :straight, count: 15, going: 270 }
}

test "it stays straight for as long as any straight stair fits" {
  expect in_space(3160, 3000) == Layout { shape: :straight, count: 14, going: 240 }
  expect in_space(3159, 3000).shape == :quarter_landing
}

test "tighter spaces get each of the other turns" {
  expect in_space(2600, 1800).shape == :half_landing
  expect in_space(3159, 1400).shape == :quarter_wedges
  expect in_space(2000, 2000).shape == :half_wedges
}

test "a short opening makes the stair steeper" {
  // The ideal going for 14 steps is 244, which would leave 1,995 mm of headroom.
  stair = design(Job { ..house(), opening_length: 2900 }).stair
  expect stair.layout == Layout { shape: :straight, count: 14, going: 243 }
}

test "with no limit on the deepest or the lowest step, the stride is still the ideal one" {
  job = Job { ..house(), min_riser: none, max_going: none, min_going: 100, length: 9000 }
  expect design(job).stair.layout == Layout { shape: :straight, count: 15, going: 270 }
}

test "comfort and refusals go by the rise between the finished floors" {
  // With its finishes, this rise is 15 x 175. Without them it would be 14 x 175.
  job = Job { ..house(), height: 2450, lower_finish: 0, upper_finish: 175, opening_length: 4500 }
  expect design(job).stair.layout == Layout { shape: :straight, count: 15, going: 280 }
  expect misses(Job { ..job, min_riser: 180, max_riser: 185 }).map(miss => miss.count) == [14, 15]
}

test "a hundred steps are tried, and no more" {
  tower = Job { ..house(), height: 19_995, length: 30_000, opening_length: 30_000 }
  expect design(tower).stair.layout.count == 100
  expect misses(Job { ..tower, height: 19_996 }).map(miss => miss.count) == [100]
  expect misses(Job { ..tower, height: 19_994, min_riser: 200 }).map(miss => miss.count)
    == [99, 100]
}

test "a tie in comfort goes to fewer wedges, and then to even flights" {
  // Four wedges fit as well, and would leave the flights with five treads each.
  even = Layout { shape: :quarter_wedges, count: 15, going: 270, below: 5, fan: :four }
  expect fits(house(), even)
  expect design(house(), Choices { shape: :quarter_wedges }).stair.layout
    == Layout { ..even, fan: :three }
}

test "a tie after that goes to fewer steps, and then to the lower turn" {
  // These steps are so low that 75 to 85 of them round to the same comfort. Any even number of them
  // has even flights.
  ramp = Job { ..house(), height: 294, tread: 0, min_riser: none, max_riser: 4 }
  roomy = Job {
    ..ramp,
    length: 30_000,
    width: 30_000,
    opening_length: 30_000,
    opening_width: 30_000,
  }

  expect design(roomy, Choices { shape: :quarter_landing }).stair.layout.count == 76

  // Its 13 straight treads are as even with seven below the landing as with six.
  higher = Layout { shape: :quarter_landing, count: 15, going: 270, below: 7 }
  job = Job { ..house(), opening_width: 3000 }
  expect fits(job, higher)
  expect design(job, Choices { shape: :quarter_landing }).stair.layout
    == Layout { ..higher, below: 6 }
}

test "a shape can be asked for" {
  expect design(house(), Choices { shape: :half_wedges }).stair.layout.shape == :half_wedges
}

test "limits on height that no number of steps meets are both named" {
  expect misses(Job { ..house(), min_riser: 185, max_riser: 190 }) == [
    Miss {
      shape: none,
      count: 14,
      breaches: [Breach { limit: :max_riser, actual: 194, allowed: 190 }],
    },
    Miss {
      shape: none,
      count: 15,
      breaches: [Breach { limit: :min_riser, actual: 180, allowed: 185 }],
    },
  ]
}

test "a small opening is refused for headroom, in every shape" {
  found = misses(Job { ..house(), opening_length: 1500, opening_width: 900 })
  expect found.filter_map(miss => miss.shape) == Shape.all
  expect found.all(miss => miss.breaches.map(breach => breach.limit) == [:headroom])
}

test "a turn with more wedges than there are steps is refused for their height" {
  [miss] = misses(
    Job { ..house(), height: 700, opening_length: 4000 },
    Choices { shape: :half_wedges },
  ) else panic("one shape was tried")
  expect miss.breaches.has(Breach { limit: :min_riser, actual: 100, allowed: 150 })
}

// The search rests on this, since it only deepens the treads of layouts that fit at the shallowest
// going that leaves their clear floor.
test "a layout that only just fits also fits with shallower treads" (
  sample: AnyStair,
  less: Slack,
) {
  stair = sample.offer().stair
  reach = measure.footprint(stair.steps)
  var deepest: Int = sample.going
  for at, step in stair.steps {
    if step.kind is not :wedge { continue }
    deepest = max(deepest, measure.depth_range(stair, step, stair.steps[at + 1].nosing).1)
  }

  going = max(sample.going - less, stair.job.setback() + 1)
  job = Job {
    ..stair.job,
    length: max(reach.length, 1),
    width: reach.width,
    min_going: going,
    max_going: deepest,
    headroom: headroom.least(stair.job, stair.pitch) else 100_000,
  }

  expect fits(job, stair.layout) and fits(job, Layout { ..stair.layout, going })
}

type Rise = Int where 300 <= it <= 3000
type Side = Int where 900 <= it <= 3600
type Slack = Int where 0 <= it <= 40
type Going = Int where 230 <= it <= 270
type Width = Int where 600 <= it <= 900
type Finish = Int where 0 <= it <= 40
type Headroom = Int where 1800 <= it <= 2100

data Site {
  height: Rise,
  length: Side,
  width: Side,
  opening_length: Side,
  opening_width: Side,
  stair_width: Width,
  min_going: Going,
  slack: Slack,
  lower_finish: Finish,
  upper_finish: Finish,
  nosing: Finish,
  headroom: Headroom,
}

fn Site.job(self) -> Job {
  Job {
    ..house(),
    height: @height,
    length: @length,
    width: @width,
    opening_length: @opening_length,
    opening_width: @opening_width,
    stair_width: @stair_width,
    min_going: @min_going,
    max_going: @min_going + @slack,
    lower_finish: @lower_finish,
    upper_finish: @upper_finish,
    nosing: @nosing,
    headroom: @headroom,
  }
}

test "no wedge that's offered breaks the limits on depth where people walk" (site: Site) {
  // There's plenty of room, so that it's the limits on depth that decide.
  job = Job { ..site.job(), length: 9000, width: 9000, opening_length: 9000, opening_width: 9000 }
  shape = each(Shape.quarter_wedges, Shape.half_wedges)
  offer = design(job, Choices { shape }) catch _ { return }
  expect F64(site.min_going) <= wedge_depth(offer.stair) <= F64(site.min_going + site.slack)
}

test "any of the README's 190 quarter landings can be chosen" {
  job = readme_job()
  good = all_stairs(job, :quarter_landing, Choices {})
    .map(placed => placed.layout)
    .filter(layout => fits(job, layout))
  expect good.size == 190
  for layout in good {
    choices = Choices { steps: layout.count, going: layout.going, below: layout.below }
    expect design(job, choices).stair.layout == layout
  }
}

fn limits_named(miss: Miss) -> List<Limit> { miss.breaches.map(breach => breach.limit) }

test "a chosen going never relaxes a limit" {
  expect design(house(), Choices { going: 240 }).stair.layout.going == 240
  expect design(house(), Choices { going: 320 }).stair.layout.going == 320
  for (going, limit) in [(239, Limit.min_going), (321, Limit.max_going)] {
    found = misses(house(), Choices { going })
    expect found.size == 5 and found.all(miss => limits_named(miss).has(limit))
  }
}

test "a stair with no straight tread is only held to the depths that it has" {
  low = Job { ..house(), height: 360, floor_depth: 100 }
  expect design(low, Choices { going: 100 }).stair.layout.shape == :quarter_landing
}

test "a short going doesn't give headroom to a stair with no straight tread" {
  // The ceiling ends 100 in front of the landing, which is within a stride of --min-going.
  low = Job { ..house(), height: 360, floor_depth: 100, opening_width: 1000, headroom: 200 }
  refused = misses(low, Choices { shape: :quarter_landing })
  expect refused.map(limits_named) == [[:headroom]]
  expect misses(low, Choices { shape: :quarter_landing, going: 100 }) == refused
}

test "with chosen steps of the wrong height, each shape that can have them gets a miss" {
  found = misses(house(), Choices { steps: 6, going: 230 })
  expect found.filter_map(miss => miss.shape) == Shape.all[..4]
  expect found.all(miss => miss.count == 6 and limits_named(miss) == [:max_riser, :min_going])
}

test "a turn that's chosen too high up misses with the fewest steps that hold it" {
  expect misses(house(), Choices { below: 20 }).map(miss => miss.count) == [22, 22, 24, 27]
  expect misses(house(), Choices { below: 20, wedges: 4 }).map(miss => miss.count) == [25, 29]
  expect misses(house(), Choices { below: 95 }).map(miss => miss.count) == [97, 97, 99]
}

test "if no number of steps keeps the limits on height, those that are named have the choices" {
  job = Job { ..house(), min_riser: 185, max_riser: 190 }
  expect misses(job, Choices { going: 250, below: 12 }) == misses(job)
  expect misses(job, Choices { below: 13 }) == misses(job)[1..]
  expect misses(job, Choices { below: 20, wedges: 4 }).map(miss => miss.count) == [25]
  expect misses(job, Choices { going: 230 }).map(limits_named)
    == [[:max_riser, :min_going], [:min_riser, :min_going]]

  // A single step has no tread, and a shape that's asked for doesn't change the numbers.
  expect misses(Job { ..job, height: 300 }, Choices { going: 330 }).map(limits_named)
    == [[:max_riser], [:min_riser, :max_going]]
  expect misses(Job { ..job, height: 300 }, Choices { shape: :half_wedges }).map(miss => miss.count)
    == [1, 2]
}

// A student's choices, drawn near enough to a site's own figures that they often fit.
data Wishes { more_steps: Nudge?, more_going: Slack?, below: Below?, fan: Fan? }

type Nudge = Int where -1 <= it <= 3
type Below = Int where 0 <= it <= 9

fn Wishes.choices(self, job: Job, shape: Shape?) -> Choices {
  Choices {
    shape,
    steps: @more_steps.map(more => max(job.total_rise().ceil_div(200) + more, 1)),
    going: @more_going.map(more => job.min_going + more - 2),
    below: @below,
    wedges: @fan.map(fan => fan.wedges),
  }
}

// Whether a stair has the choices, going by its placed steps as far as they can tell.
fn shows(placed: stair.Stair, choices: Choices) -> Bool {
  turn = placed.steps.find_where(step => step.kind is :wedge | :landing)
  wedges = placed.steps.count(step => step.kind is :wedge)
  (choices.steps is none or choices.steps == placed.steps.size)
    and (choices.going is none or choices.going == placed.layout.going)
    and (choices.below is none or choices.below == turn)
    and (choices.wedges is none
      or (wedges > 0 and choices.wedges == wedges / placed.layout.shape.quarters))
}

// Every stair of a shape with the choices. Its steps are from 150 to 200 high unless they're
// chosen, and its going is from --min-going to --max-going unless that is.
fn all_stairs(job: Job, shape: Shape, choices: Choices) -> List<stair.Stair> {
  total = job.height + job.upper_finish - job.lower_finish
  deepest = job.max_going else panic("these jobs have a deepest going")
  fans: List<Fan> = if shape.has_wedges { [:three, :four] } else { [:three] }
  var found = List<stair.Stair>()
  for count in (choices.steps else total.ceil_div(200))..=(choices.steps else total / 150) {
    for fan in fans {
      for below in 0..(if shape is :straight { 1 } else { count }) {
        for going in (choices.going else job.min_going)..=(choices.going else deepest) {
          layout = Layout { shape, count, going, below, fan }
          if layout.above() >= 0 { found.push(lay_out(job, layout)) }
        }
      }
    }
  }

  found.retain(placed => shows(placed, choices))
  found
}

// The order that NOTES.md gives. It's written apart from `rank`, so that a slip can't change both.
fn preference(job: Job, layout: Layout) -> (Int, Int, Int, Int, Int) {
  total = job.height + job.upper_finish - job.lower_finish
  comfort =
    (total / layout.count - 175).abs() + (2 * total / layout.count + layout.going - 630).abs()
  wedges = if layout.fan is :four { 4 } else { 3 }
  (comfort, wedges, (layout.above() - layout.below).abs(), layout.count, layout.below)
}

const preferred_shapes: List<Shape> = [
  :straight,
  :quarter_landing,
  :half_landing,
  :quarter_wedges,
  :half_wedges,
]

fn expect_the_best_of_all(job: Job, choices: Choices) {
  for shape in preferred_shapes.filter(each => choices.shape is none or choices.shape == each) {
    best = all_stairs(job, shape, choices)
      .filter(placed => limits.breaches(placed).is_empty())
      .min_by(placed => preference(job, placed.layout))
    if best is some(placed) {
      expect design(job, choices).stair == placed
      return
    }
  }

  expect leave_no_shape(choices) or not misses(job, choices).is_empty()
}

// The command rejects such choices before it searches. A shape by itself is never one of them.
fn leave_no_shape(choices: Choices) -> Bool {
  choices != Choices { shape: choices.shape } and choices.shapes().is_empty()
}

test "the search finds what trying every layout finds" (site: Site, shape: Shape?, wishes: Wishes) {
  set_time_limit(120s)
  job = site.job()
  for choices in [Choices { shape }, wishes.choices(job, shape)] {
    expect_the_best_of_all(job, choices)
  }
}

// How many limits were broken, and by how many millimeters in all.
fn distance(broken: [Breach]) -> (Int, Int) {
  (broken.size, broken.sum(each => max(each.actual, each.allowed) - min(each.actual, each.allowed)))
}

test "a refusal gives the breaches of a real layout, and none comes nearer" (
  site: Site,
  shape: Shape,
  wishes: Wishes,
) {
  job = site.job()
  for choices in [Choices { shape }, wishes.choices(job, shape)] {
    stairs = all_stairs(job, shape, Choices { ..choices, going: choices.going else site.min_going })
    if choices.steps is not none { expect leave_no_shape(choices) == stairs.is_empty() }
    if stairs.is_empty() and leave_no_shape(choices) { continue }
    [miss] = misses(job, choices) else continue
    if stairs.is_empty() { continue }

    tried = stairs.map(placed => (Int(placed.layout.count), limits.breaches(placed)))
    expect miss.shape == shape and tried.has((miss.count, miss.breaches))
    expect tried.all(((_, broken)) => distance(broken) >= distance(miss.breaches))
  }
}

test "a half turn's treads are deepened if that's what leaves the clear floor" {
  // Its upper flight has four more treads than its lower, so it leaves 40 and four goings.
  choices = Choices { shape: :half_landing, steps: 14, below: 4 }
  for (clear_floor, going) in [(1000, 244), (1001, 244), (1016, 244), (1017, 245), (1068, 257)] {
    job = Job { ..readme_job(), clear_floor: Length(clear_floor) }
    expect design(job, choices).stair.layout.going == going
  }
}

test "treads are never deepened past another limit, or away from a chosen going" {
  choices = Choices { shape: :half_landing, steps: 14, below: 4 }
  job = Job { ..readme_job(), clear_floor: 1068 }
  for refused in [
    misses(Job { ..job, clear_floor: 1069 }, choices),
    misses(Job { ..job, max_going: 256 }, choices),
    misses(job, Choices { ..choices, going: 256 }),
  ] {
    expect refused.map(limits_named) == [[:clear_floor]]
  }
}

test "deeper treads don't help a half turn whose flights are as long as each other" {
  choices = Choices { shape: :half_landing, steps: 14, below: 6 }
  expect misses(Job { ..house(), clear_floor: 40 }, choices) == []
  expect misses(Job { ..house(), clear_floor: 41 }, choices).map(limits_named) == [[:clear_floor]]
}

test "a stair that only just fits is found from its clear floor" (sample: AnyStair, less: Slack) {
  placed = sample.offer().stair
  reach = measure.footprint(placed.steps)
  job = Job {
    ..placed.job,
    length: max(reach.length + if sample.shape is :straight { 300 } else { 0 }, 1),
    min_going: max(sample.going - less, placed.job.setback() + 1),
  }

  clear_floor = Length.of(measure.clear_floor(lay_out(job, placed.layout))) else return
  choices = Choices {
    shape: sample.shape,
    steps: placed.layout.count,
    below: if sample.shape is :straight { none } else { placed.layout.below },
  }

  found = design(Job { ..job, clear_floor }, choices).stair
  expect measure.clear_floor(found) >= clear_floor
}

type ClearFloor = Int where 1 <= it <= 2000

test "with a clear floor, the search finds what trying every layout finds" (
  site: Site,
  shape: Shape?,
  wishes: Wishes?,
  clear_floor: ClearFloor,
) {
  set_time_limit(120s)
  job = Job { ..site.job(), clear_floor }
  choices = wishes.map(given => given.choices(job, shape)) else Choices { shape }
  expect_the_best_of_all(job, choices)
}

type Treads = Int where 0 <= it <= 5

test "a half turn that needs deeper treads is what trying every layout finds" (
  site: Site,
  below: Treads,
  longer_by: Treads,
  deeper_by: Slack,
) {
  set_time_limit(120s)
  shape = each(Shape.half_landing, Shape.half_wedges)

  // The stair has the steps for an upper flight that's so much longer, and the clear floor is what
  // that leaves with treads that are so much deeper.
  count = 2 * below + longer_by + if shape.has_wedges { 7 } else { 2 }
  job = Job {
    ..site.job(),
    height: 185 * count,
    width: 3600,
    opening_length: 3600,
    opening_width: 3600,
    clear_floor: site.job().setback() + longer_by * (site.min_going + deeper_by),
  }

  expect_the_best_of_all(job, Choices { shape })
}
