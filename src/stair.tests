import ./geometry { mm_between }
import ./samples { AnyStair, house }

// Each nosing from the bottom up, as the x and y of its inner end and then of its outer end.
fn nosings(layout: Layout) -> List<(Int, Int, Int, Int)> {
  lay_out(house(), layout).steps.map(step => {
    edge = step.nosing
    (edge.inner.x, edge.inner.y, edge.outer.x, edge.outer.y)
  })
}

test "a straight stair runs along the wall, and its top nosing juts into the opening" {
  expect nosings(Layout { shape: :straight, count: 3, going: 250 })
    == [(540, 900, 540, 0), (290, 900, 290, 0), (40, 900, 40, 0)]
}

test "a quarter landing is a square" {
  expect nosings(Layout { shape: :quarter_landing, count: 4, going: 250, lower: 1 })
    == [(290, 1150, 1190, 1150), (290, 900, 1190, 900), (290, 900, 290, 0), (40, 900, 40, 0)]
}

test "a half turn comes back beside itself" {
  expect nosings(Layout { shape: :half_landing, count: 4, going: 250, lower: 1 })
    == [(40, 900, 40, 1800), (290, 900, 290, 1800), (290, 900, 290, 0), (40, 900, 40, 0)]
}

test "four wedges fan around a pivot that leaves 50 mm at their narrow ends" {
  expect nosings(Layout { shape: :quarter_wedges, fan: :four, count: 5, going: 250 }) == [
    (140, 1000, 1040, 1000),
    (140, 950, 1040, 500),
    (140, 900, 1040, 0),
    (90, 900, 540, 0),
    (40, 900, 40, 0),
  ]
}

test "there's a step for each rise, and no tread is shallower than the going" (sample: AnyStair) {
  stair = sample.stair()
  expect stair.steps.size == stair.layout.count
  for at in 1..stair.steps.size {
    depth = mm_between(stair.steps[at - 1].nosing, stair.steps[at].nosing)
    if stair.steps[at - 1].kind is :straight { expect depth == F64(sample.going) }
    if stair.steps[at - 1].kind is :wedge { expect depth >= F64(sample.going) }
  }
}

test "the wedges of a turn are within 3 mm of the same depth" (sample: AnyStair) {
  steps = sample.stair().steps
  for at in 2..steps.size {
    if steps[at - 2].kind is :wedge and steps[at - 1].kind is :wedge {
      first = mm_between(steps[at - 2].nosing, steps[at - 1].nosing)
      expect (first - mm_between(steps[at - 1].nosing, steps[at].nosing)).abs() <= 3.0
    }
  }
}

test "wedges that are exactly deep enough aren't made any larger" {
  // With the inner side 50 from the pivot, the walking line is 500 from it, and a wedge is 250
  // deep.
  layout = Layout { shape: :quarter_wedges, fan: :four, count: 5, going: 250 }
  expect lay_out(Job { ..house(), narrow_end: 0 }, layout).steps[0].nosing.outer.y == 950
}

test "the pitch surface climbs from nosing to nosing, and is level around a landing" (
  sample: AnyStair,
) {
  stair = sample.stair()
  expect stair.pitch[0].low == 0 and stair.pitch[0].high == stair.level(1)
  expect mm_between(stair.pitch[0].start, stair.pitch[0].end) == F64(sample.going)
  for at, step in stair.steps {
    spans = stair.pitch.filter(span => span.step == at + 1)
    low = stair.level(at + 1)
    high = if step.kind is :upper_floor { low } else { stair.level(at + 2) }

    // A corner is halfway up. Half a millimeter is rounded up, toward less headroom.
    var joints = step.corners.map(_ => (low + high + 1) / 2)
    if step.kind is :landing {
      joints = List.filled(step.corners.size + 1, low)
      expect spans.last() is some(last) and mm_between(last.start, last.end) == F64(sample.going)
    }

    expect spans.map(span => span.low) == [low] + joints
    expect spans.map(span => span.high) == joints + [high]
  }

  expect stair.pitch[stair.pitch.size - 1].end
    == Edge { inner: Point { x: 0, y: sample.stair_width }, outer: Point { x: 0, y: 0 } }
}
