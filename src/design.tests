import ./samples { house }

fn in_space(length: Length, width: Length) -> Layout {
  design(Job { ..house(), length, width }).stair.layout
}

fn misses(job: Job, only: Shape? = none) -> List<Miss> {
  _ = design(job, only) catch refusal { return refusal.misses }
  []
}

test "with room to spare, the stair is straight and has the ideal stride" {
  expect in_space(4500, 3000) == Layout { shape: :straight, count: 15, going: 270 }
}

test "it stays straight for as long as any straight stair fits" {
  expect in_space(3160, 3000) == Layout { shape: :straight, count: 14, going: 240 }
  expect in_space(3159, 3000).shape == :quarter_landing
}

test "tighter spaces get each of the other turns" {
  expect in_space(2600, 1800).shape == :half_landing
  expect in_space(3159, 1400).shape == :quarter_wedges
  expect in_space(2000, 2000).shape == :half_wedges
}

test "a short opening makes the stair steeper" {
  // The ideal going for 14 steps is 244, which would leave 1,995 mm of headroom.
  stair = design(Job { ..house(), opening_length: 2900 }).stair
  expect stair.layout == Layout { shape: :straight, count: 14, going: 243 }
}

test "a shape can be asked for" {
  expect design(house(), :half_wedges).stair.layout.shape == :half_wedges
}

test "limits on height that no number of steps meets are both named" {
  expect misses(Job { ..house(), min_riser: 185, max_riser: 190 }) == [
    Miss {
      shape: none,
      count: 14,
      breaches: [Breach { limit: :max_riser, actual: 194, allowed: 190 }],
    },
    Miss {
      shape: none,
      count: 15,
      breaches: [Breach { limit: :min_riser, actual: 180, allowed: 185 }],
    },
  ]
}

test "a small opening is refused for headroom, in every shape" {
  found = misses(Job { ..house(), opening_length: 1500, opening_width: 900 })
  expect found.filter_map(miss => miss.shape) == Shape.all
  expect found.all(miss => miss.breaches.map(breach => breach.limit) == [:headroom])
}

test "a turn with more wedges than there are steps is refused for their height" {
  [miss] = misses(Job { ..house(), height: 700, opening_length: 4000 }, :half_wedges)
    else panic("one shape was tried")
  expect miss.breaches.has(Breach { limit: :min_riser, actual: 100, allowed: 150 })
}

type Rise = Int where 300 <= it <= 3000
type Side = Int where 900 <= it <= 3600
type Slack = Int where 0 <= it <= 25

data Site {
  height: Rise,
  length: Side,
  width: Side,
  opening_length: Side,
  opening_width: Side,
  slack: Slack,
}

// Tries every layout, with every going.
fn all_that_fit(job: Job, shape: Shape, deepest: Length) -> List<Layout> {
  var found = List<Layout>()
  for count in max(job.height / 220, 1)..=job.height / 130 {
    for fan in Fan.all {
      for lower in 0..(if shape is :straight { 1 } else { count }) {
        for going in job.min_going..=deepest {
          layout = Layout { shape, count, going, lower, fan }
          if layout.upper() >= 0 and limits.approve(lay_out(job, layout)) is not none {
            found.push(layout)
          }
        }
      }
    }
  }

  found
}

test "the search finds what trying every layout finds" (site: Site) {
  set_time_limit(120s)
  deepest = 262 + site.slack
  job = Job {
    ..house(),
    height: site.height,
    length: site.length,
    width: site.width,
    opening_length: site.opening_length,
    opening_width: site.opening_width,
    stair_width: 800,
    min_going: 262,
    max_going: deepest,
  }

  for shape in Shape.all {
    least = all_that_fit(job, shape, deepest).map(layout => rank(job, layout).0).min()
    if least is some(best) {
      chosen = design(job).stair.layout
      expect chosen.shape == shape and rank(job, chosen).0 == best
      return
    }
  }

  expect not misses(job).is_empty()
}
