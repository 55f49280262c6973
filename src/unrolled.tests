import ./job { Job }
import ./samples { AnyStair, ceiling_of, house, wedge_depth }
import ./stair { Layout, Shape, lay_out }

test "a landing is as long as the walk around it" {
  stair = lay_out(house(), Layout { shape: :half_landing, count: 4, going: 250, below: 1 })
  expect nosings(stair) == [0.0, 250.0, 2050.0, 2300.0]
}

test "the slope above a narrow landing starts on it, and the walk never turns back" {
  stair_width = each(100, 250, 400)
  shape = each(Shape.quarter_landing, Shape.half_landing)
  narrow = lay_out(Job { ..house(), stair_width }, Layout { shape, count: 3, going: 250 })
  around = F64(stair_width * shape.quarters)
  slope =
    stretches(narrow).last_where(stretch => stretch.span.step == 1) else panic("there's a landing")
  expect stretches(narrow).all(stretch => stretch.start <= stretch.end)
  expect slope.span.start.outer.x == 290 + min(stair_width, 250)
  expect (slope.end - around).abs() < 1e-6
}

test "the ceiling ends where the opening begins" {
  job = Job { ..house(), opening_length: 2915 }
  stair = lay_out(job, Layout { shape: :straight, count: 15, going: 250 })
  expect covers(stair) == [Cover { start: -250.0, end: 625.0, level: 631.0 }]
}

test "the ceiling that's drawn has the headroom that's reported" (sample: AnyStair) {
  stair = sample.stair()
  drawn = covers(stair).last().map(cover => ceiling_of(stair.job) - cover.level)
  reported = headroom.least(stair.job, stair.pitch)
  expect (drawn is none) == (reported is none)
  if drawn is some(exact) and reported is some(whole) { expect -1e-6 < exact - F64(whole) < 1.0 }
}

test "a straight tread or a wedge is unrolled to its depth" (sample: AnyStair) {
  stair = sample.stair()
  found = nosings(stair)
  expect found.size == stair.steps.size and found[0] == 0.0
  for at in 1..found.size {
    depth = match stair.steps[at - 1].kind {
      :landing => continue
      :wedge => wedge_depth(stair)
      else => mm_between(stair.steps[at - 1].nosing, stair.steps[at].nosing)
    }

    expect (found[at] - found[at - 1] - depth).abs() < 1e-6
  }
}

test "the ceiling is drawn over just the parts of the walk that are under it" (sample: AnyStair) {
  stair = sample.stair()
  (length, width) = (F64(sample.opening_length), F64(sample.opening_width))
  drawn = covers(stair)
  for stretch in stretches(stair) {
    span = stretch.span
    if stretch.start == stretch.end { continue }

    // These shares keep the points off the opening's edges, which are at whole millimeters.
    for share in [0.0100001, 0.2500001, 0.5000001, 0.7500001, 0.9900001] {
      sides = [(span.start.inner, span.end.inner), (span.start.outer, span.end.outer)]
      is_covered = sides.any(((a, b)) => {
        x = F64(a.x) + F64(b.x - a.x) * share
        y = F64(a.y) + F64(b.y - a.y) * share
        not (0.0 <= x <= length and 0.0 <= y <= width)
      })

      distance = stretch.start + (stretch.end - stretch.start) * share
      expect drawn.any(cover => cover.start <= distance <= cover.end) == is_covered
    }
  }
}
