import ./headroom
import ./samples { AnyStair, house, wedge_depth }

fn in_space(length: Length, width: Length) -> Layout {
  design(Job { ..house(), length, width }).stair.layout
}

fn misses(job: Job, only: Shape? = none) -> List<Miss> {
  _ = design(job, only) catch refusal { return refusal.misses }
  []
}

test "with room to spare, the stair is straight and has the ideal stride" {
  expect in_space(4500, 3000) == Layout { shape: :straight, count: 15, going: 270 }
}

test "it stays straight for as long as any straight stair fits" {
  expect in_space(3160, 3000) == Layout { shape: :straight, count: 14, going: 240 }
  expect in_space(3159, 3000).shape == :quarter_landing
}

test "tighter spaces get each of the other turns" {
  expect in_space(2600, 1800).shape == :half_landing
  expect in_space(3159, 1400).shape == :quarter_wedges
  expect in_space(2000, 2000).shape == :half_wedges
}

test "a short opening makes the stair steeper" {
  // The ideal going for 14 steps is 244, which would leave 1,995 mm of headroom.
  stair = design(Job { ..house(), opening_length: 2900 }).stair
  expect stair.layout == Layout { shape: :straight, count: 14, going: 243 }
}

test "with no limit on the deepest or the lowest step, the stride is still the ideal one" {
  job = Job { ..house(), min_riser: none, max_going: none, min_going: 100, length: 9000 }
  expect design(job).stair.layout == Layout { shape: :straight, count: 15, going: 270 }
}

test "comfort and refusals go by the rise between the finished floors" {
  // With its finishes, this rise is 15 x 175. Without them it would be 14 x 175.
  job = Job { ..house(), height: 2450, lower_finish: 0, upper_finish: 175, opening_length: 4500 }
  expect design(job).stair.layout == Layout { shape: :straight, count: 15, going: 280 }
  expect misses(Job { ..job, min_riser: 180, max_riser: 185 }).map(miss => miss.count) == [14, 15]
}

test "a hundred steps are tried, and no more" {
  tower = Job { ..house(), height: 19_995, length: 30_000, opening_length: 30_000 }
  expect design(tower).stair.layout.count == 100
  expect misses(Job { ..tower, height: 19_996 }).map(miss => miss.count) == [100]
  expect misses(Job { ..tower, height: 19_994, min_riser: 200 }).map(miss => miss.count)
    == [99, 100]
}

test "a tie in comfort goes to fewer wedges, and then to even flights" {
  // Four wedges fit as well, and would leave the flights with five treads each.
  even = Layout { shape: :quarter_wedges, count: 15, going: 270, lower: 5, fan: :four }
  expect fits(house(), even)
  expect design(house(), :quarter_wedges).stair.layout == Layout { ..even, fan: :three }
}

test "a shape can be asked for" {
  expect design(house(), :half_wedges).stair.layout.shape == :half_wedges
}

test "limits on height that no number of steps meets are both named" {
  expect misses(Job { ..house(), min_riser: 185, max_riser: 190 }) == [
    Miss {
      shape: none,
      count: 14,
      breaches: [Breach { limit: :max_riser, actual: 194, allowed: 190 }],
    },
    Miss {
      shape: none,
      count: 15,
      breaches: [Breach { limit: :min_riser, actual: 180, allowed: 185 }],
    },
  ]
}

test "a small opening is refused for headroom, in every shape" {
  found = misses(Job { ..house(), opening_length: 1500, opening_width: 900 })
  expect found.filter_map(miss => miss.shape) == Shape.all
  expect found.all(miss => miss.breaches.map(breach => breach.limit) == [:headroom])
}

test "a turn with more wedges than there are steps is refused for their height" {
  [miss] = misses(Job { ..house(), height: 700, opening_length: 4000 }, :half_wedges)
    else panic("one shape was tried")
  expect miss.breaches.has(Breach { limit: :min_riser, actual: 100, allowed: 150 })
}

// The search rests on this, since it only deepens the treads of layouts that fit at --min-going.
test "a layout that only just fits also fits with shallower treads" (
  sample: AnyStair,
  less: Slack,
) {
  stair = sample.offer().stair
  reach = limits.footprint(stair.steps)
  var deepest: Int = sample.going
  for at, step in stair.steps {
    if step.kind is not :wedge { continue }
    deepest = max(deepest, limits.depth_range(stair, step, stair.steps[at + 1].nosing).1)
  }

  going = max(sample.going - less, stair.job.setback() + 1)
  job = Job {
    ..stair.job,
    length: max(reach.length, 1),
    width: reach.width,
    min_going: going,
    max_going: deepest,
    headroom: headroom.least(stair.job, stair.pitch) else 100_000,
  }

  expect fits(job, stair.layout) and fits(job, Layout { ..stair.layout, going })
}

type Rise = Int where 300 <= it <= 3000
type Side = Int where 900 <= it <= 3600
type Slack = Int where 0 <= it <= 40
type Going = Int where 230 <= it <= 270
type Width = Int where 600 <= it <= 900
type Finish = Int where 0 <= it <= 40
type Headroom = Int where 1800 <= it <= 2100

data Site {
  height: Rise,
  length: Side,
  width: Side,
  opening_length: Side,
  opening_width: Side,
  stair_width: Width,
  min_going: Going,
  slack: Slack,
  lower_finish: Finish,
  upper_finish: Finish,
  nosing: Finish,
  headroom: Headroom,
}

fn Site.job(self) -> Job {
  Job {
    ..house(),
    height: @height,
    length: @length,
    width: @width,
    opening_length: @opening_length,
    opening_width: @opening_width,
    stair_width: @stair_width,
    min_going: @min_going,
    max_going: @min_going + @slack,
    lower_finish: @lower_finish,
    upper_finish: @upper_finish,
    nosing: @nosing,
    headroom: @headroom,
  }
}

test "no wedge that's offered breaks the limits on depth where people walk" (site: Site) {
  // There's plenty of room, so that it's the limits on depth that decide.
  job = Job { ..site.job(), length: 9000, width: 9000, opening_length: 9000, opening_width: 9000 }
  offer = design(job, each(Shape.quarter_wedges, Shape.half_wedges)) catch _ { return }
  expect F64(site.min_going) <= wedge_depth(offer.stair) <= F64(site.min_going + site.slack)
}

// Every layout whose steps are from 150 to 200 high, with every going up to `deepest`.
fn all_layouts(job: Job, shape: Shape, deepest: Int) -> List<Layout> {
  total = job.height + job.upper_finish - job.lower_finish
  fans: List<Fan> = if shape.has_wedges { [:three, :four] } else { [:three] }
  var found = List<Layout>()
  for count in total.ceil_div(200)..=total / 150 {
    for fan in fans {
      for lower in 0..(if shape is :straight { 1 } else { count }) {
        for going in job.min_going..=deepest {
          layout = Layout { shape, count, going, lower, fan }
          if layout.upper() >= 0 { found.push(layout) }
        }
      }
    }
  }

  found
}

// The order that NOTES.md gives. It's written apart from `rank`, so that a slip can't change both.
fn preference(job: Job, layout: Layout) -> (Int, Int, Int, Int, Int) {
  total = job.height + job.upper_finish - job.lower_finish
  comfort =
    (total / layout.count - 175).abs() + (2 * total / layout.count + layout.going - 630).abs()
  wedges = if layout.fan is :four { 4 } else { 3 }
  (comfort, wedges, (layout.upper() - layout.lower).abs(), layout.count, layout.lower)
}

const preferred_shapes: List<Shape> = [
  :straight,
  :quarter_landing,
  :half_landing,
  :quarter_wedges,
  :half_wedges,
]

test "the search finds what trying every layout finds" (site: Site, only: Shape?) {
  set_time_limit(120s)
  job = site.job()
  for shape in preferred_shapes.filter(each => only is none or only == each) {
    best = all_layouts(job, shape, site.min_going + site.slack)
      .filter(layout => limits.approve(lay_out(job, layout)) is not none)
      .min_by(layout => preference(job, layout))
    if best is some(layout) {
      expect design(job, only).stair == lay_out(job, layout)
      return
    }
  }

  expect not misses(job, only).is_empty()
}

// How many limits were broken, and by how many millimeters in all.
fn distance(broken: [Breach]) -> (Int, Int) {
  (broken.size, broken.sum(each => max(each.actual, each.allowed) - min(each.actual, each.allowed)))
}

test "a refusal gives the breaches of a real layout, and none comes nearer" (
  site: Site,
  shape: Shape,
) {
  job = site.job()
  layouts = all_layouts(job, shape, site.min_going)
  [miss] = misses(job, shape) else return
  if layouts.is_empty() { return }

  tried = layouts.map(layout => (Int(layout.count), limits.breaches(lay_out(job, layout))))
  expect miss.shape == shape and tried.has((miss.count, miss.breaches))
  expect tried.all(((_, broken)) => distance(broken) >= distance(miss.breaches))
}
