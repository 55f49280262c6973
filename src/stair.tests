import ./geometry { mm_between }
import ./samples { AnyStair, chord, house, walking_arc, wedge_angle, wedge_depth }

// Each nosing from the bottom up, as the x and y of its inner end and then of its outer end.
fn nosings(layout: Layout) -> List<(Int, Int, Int, Int)> {
  lay_out(house(), layout).steps.map(step => {
    edge = step.nosing
    (edge.inner.x, edge.inner.y, edge.outer.x, edge.outer.y)
  })
}

test "a straight stair runs along the wall, and its top nosing juts into the opening" {
  expect nosings(Layout { shape: :straight, count: 3, going: 250 })
    == [(540, 900, 540, 0), (290, 900, 290, 0), (40, 900, 40, 0)]
}

test "a quarter landing is a square" {
  expect nosings(Layout { shape: :quarter_landing, count: 4, going: 250, below: 1 })
    == [(290, 1150, 1190, 1150), (290, 900, 1190, 900), (290, 900, 290, 0), (40, 900, 40, 0)]
}

test "a half turn comes back beside itself" {
  expect nosings(Layout { shape: :half_landing, count: 4, going: 250, below: 1 })
    == [(40, 900, 40, 1800), (290, 900, 290, 1800), (290, 900, 290, 0), (40, 900, 40, 0)]
}

test "four wedges fan around a pivot that leaves 50 mm at their narrow ends" {
  // The sides are 120 and 1020 from the pivot, so 22.5° reaches 49.7 and 422.498 along them.
  expect nosings(Layout { shape: :quarter_wedges, fan: :four, count: 5, going: 220 }) == [
    (160, 1020, 1060, 1020),
    (160, 970, 1060, 598),
    (160, 900, 1060, 0),
    (90, 900, 462, 0),
    (40, 900, 40, 0),
  ]
}

test "there's a step for each rise, and no tread is shallower than the going" (sample: AnyStair) {
  stair = sample.stair()
  expect stair.steps.size == stair.layout.count
  for at in 1..stair.steps.size {
    depth = mm_between(stair.steps[at - 1].nosing, stair.steps[at].nosing)
    if stair.steps[at - 1].kind is :straight { expect depth == F64(sample.going) }
    if stair.steps[at - 1].kind is :wedge { expect wedge_depth(stair) >= F64(sample.going) }
  }
}

test "a turn's nosings are at equal angles, with each end at the nearest millimeter" (
  sample: AnyStair,
) {
  if not sample.shape.has_wedges { return }
  stair = sample.stair()
  (center, _) = walking_arc(stair)
  for at, step in stair.steps.filter(each => each.kind is :wedge).reversed() {
    angle = wedge_angle(sample.fan) * F64(at + 1)
    for end in [step.nosing.inner, step.nosing.outer] {
      off_the_ray = F64(end.x - center.x) * angle.cos() + F64(end.y - center.y) * angle.sin()
      along_the_side = off_the_ray / max(angle.cos().abs(), angle.sin().abs())
      expect along_the_side.abs() < 0.5
    }
  }
}

test "a wedge of any size is rounded as its exact sizes would be" {
  // The widest stair is 100 m, and no gap is tried that's over 300 m.
  fan = each(Fan.all)
  expect every out in 0..=400_000 {
    F64(fan.reach(out)) == (F64(out) * wedge_angle(fan).tan()).round()
  }

  expect every diameter in 1..=700_000 {
    0.0 < chord(fan, F64(diameter) / 2.0) - F64(fan.depth(diameter)) < 1.0
  }
}

test "wedges that are only just deep enough aren't made any larger" {
  // With the inner side 191 from the pivot, the walking line is 641 from it, and a wedge is 250.1
  // deep.
  layout = Layout { shape: :quarter_wedges, fan: :four, count: 5, going: 250 }
  expect lay_out(Job { ..house(), narrow_end: 0 }, layout).steps[0].nosing.outer.y == 1091
}

// Tries each gap in turn. The middle one of three wedges has its narrow end across the corner.
fn smallest_gap(job: Job, fan: Fan, going: Int) -> Int {
  var gap = 0
  loop {
    first = (F64(gap) * wedge_angle(fan).tan()).round()
    second = (F64(gap) - first) * if fan is :three { 2.0.sqrt() } else { 1.0 }
    is_deep = chord(fan, F64(job.stair_width) / 2.0 + F64(gap)) >= F64(going)
    if is_deep and min(first, second) >= F64(job.narrow_end) { return gap }
    gap += 1
  }
}

fn expect_smallest_gap(stair_width: Int, narrow_end: Int, fan: Fan, going: Int) {
  job = Job { ..house(), stair_width, narrow_end }
  stair = lay_out(job, Layout { shape: :quarter_wedges, fan, count: 5, going })
  expect stair.steps[0].nosing.outer.y - stair_width == smallest_gap(job, fan, going)
}

test "the gap is the smallest that keeps the going and the narrow end" (sample: AnyStair) {
  expect_smallest_gap(sample.stair_width, sample.narrow_end, sample.fan, sample.going)
}

test "that gap is found for the smallest and the largest lengths too" {
  expect_smallest_gap(each(1, 100_000), each(0, 1, 2, 100_000), each(Fan.all), each(1, 2, 100_000))
}

test "the pitch surface climbs from nosing to nosing, and is level around a landing" (
  sample: AnyStair,
) {
  stair = sample.stair()
  expect stair.pitch[0].low == 0 and stair.pitch[0].high == stair.level(1)
  expect mm_between(stair.pitch[0].start, stair.pitch[0].end) == F64(sample.going)
  for at, step in stair.steps {
    spans = stair.pitch.filter(span => span.step == at + 1)
    low = stair.level(at + 1)
    high = if step.kind is :upper_floor { low } else { stair.level(at + 2) }

    // A corner is halfway up. Half a millimeter is rounded up, toward less headroom.
    var joints = step.corners.map(_ => (low + high + 1) / 2)
    if step.kind is :landing {
      joints = List.filled(step.corners.size + 1, low)
      expect spans.last() is some(last) and mm_between(last.start, last.end) == F64(sample.going)
    }

    expect spans.map(span => span.low) == [low] + joints
    expect spans.map(span => span.high) == joints + [high]
  }

  expect stair.pitch[stair.pitch.size - 1].end
    == Edge { inner: Point { x: 0, y: sample.stair_width }, outer: Point { x: 0, y: 0 } }
}
