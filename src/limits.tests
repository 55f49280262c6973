import ./job { Length }
import ./samples { house }
import ./stair { Layout, Shape, lay_out }

const straight = Layout { shape: :straight, count: 15, going: 250 }
const wedges = Layout { shape: :quarter_wedges, count: 15, going: 250, below: 2 }

fn broken(job: Job, layout: Layout) -> List<(Limit, Int, Int)> {
  breaches(lay_out(job, layout)).map(breach => (breach.limit, breach.actual, breach.allowed))
}

test "a stair that exactly meets every limit is approved" {
  job = Job {
    ..house(),
    length: 3540,
    width: 900,
    opening_length: 3040,
    opening_width: 900,
    min_riser: 180,
    max_riser: 181,
    min_going: 250,
    max_going: 250,
    headroom: 1894,
  }

  expect approve(lay_out(job, straight)) is not none
  expect approve(lay_out(Job { ..job, headroom: 1895 }, straight)) is none
}

test "a millimeter past any limit is named" {
  expect broken(Job { ..house(), min_riser: 181 }, straight) == [(:min_riser, 180, 181)]
  expect broken(Job { ..house(), max_riser: 180 }, straight) == [(:max_riser, 181, 180)]
  expect broken(Job { ..house(), tread: 180 }, straight) == [(:tread, 180, 181)]
  expect broken(Job { ..house(), min_going: 251 }, straight) == [(:min_going, 250, 251)]
  expect broken(Job { ..house(), max_going: 249 }, straight) == [(:max_going, 250, 249)]
  expect broken(Job { ..house(), length: 3539 }, straight) == [(:length, 3540, 3539)]
  expect broken(Job { ..house(), width: 899 }, straight) == [(:width, 900, 899)]
  expect broken(Job { ..house(), opening_length: 3040, headroom: 1895 }, straight)
    == [(:headroom, 1894, 1895)]
}

test "a half turn's lower flight has to end inside the space" {
  half = Layout { shape: :half_landing, count: 15, going: 250, below: 7 }
  expect broken(house(), half) == [(:overrun, 210, 0)]
}

test "wedges keep the limits on depth, but a landing may be deeper" {
  expect broken(house(), wedges) == []

  // With a gap of 86, they're 277.45 deep.
  expect broken(Job { ..house(), max_going: 278 }, wedges) == []
  expect broken(Job { ..house(), max_going: 277 }, wedges) == [(:max_going, 278, 277)]
  expect broken(house(), Layout { ..wedges, shape: :quarter_landing, below: 4 }) == []
}

test "a wedge that's too shallow is caught, even though no such going is tried" {
  only_wedges = Layout { ..wedges, count: 4, below: 0 }
  low = Job { ..house(), height: 700 }
  expect broken(Job { ..low, min_going: 277 }, only_wedges) == []
  expect broken(Job { ..low, min_going: 278 }, only_wedges) == [(:min_going, 277, 278)]
}

test "a landing can't be shallower than a tread may be" {
  landing = Layout { ..wedges, shape: :quarter_landing }
  expect broken(Job { ..house(), stair_width: 239 }, landing) == [(:min_going, 239, 240)]
}

test "a wedge that's too narrow is caught, even though none is laid out that way" {
  stair = lay_out(house(), wedges)
  expect breaches(Stair { ..stair, job: Job { ..house(), narrow_end: 51 } })
    == [Breach { limit: :narrow_end, actual: 50, allowed: 51 }]
}

test "each shape's clear floor is toward the edge that it faces, and exactly that is enough" {
  // The space is 4500 x 3000, the top nosing is at 40, and the wedges' pivot is 986 from the wall.
  for (shape, below, expected) in [
    (Shape.straight, 0, 4500 - 40 - 14 * 250),
    (Shape.quarter_landing, 2, 3000 - 900 - 2 * 250),
    (Shape.quarter_wedges, 2, 3000 - 986 - 2 * 250),
    (Shape.half_landing, 2, 40 + (11 - 2) * 250),
    (Shape.half_wedges, 2, 40 + (6 - 2) * 250),

    // Step 1 is the landing or a wedge.
    (Shape.quarter_landing, 0, 3000 - 900),
    (Shape.quarter_wedges, 0, 3000 - 986),
    (Shape.half_landing, 0, 40 + 13 * 250),
    (Shape.half_wedges, 0, 40 + 8 * 250),
  ] {
    layout = Layout { ..straight, shape, below }
    expect broken(Job { ..house(), clear_floor: Length(expected) }, layout) == []
    expect broken(Job { ..house(), clear_floor: Length(expected + 1) }, layout)
      == [(:clear_floor, expected, expected + 1)]
  }
}

test "a single step's clear floor is from the upper floor's nosing" {
  expect measure.clear_floor(lay_out(house(), Layout { ..straight, count: 1 })) == 4460
}

test "a nosing that's past the edge has no clear floor" {
  job = Job { ..house(), clear_floor: 1 }
  expect broken(Job { ..job, length: 3500 }, straight)
    == [(:length, 3540, 3500), (:clear_floor, 0, 1)]
  expect broken(Job { ..job, width: 1400 }, wedges) == [(:width, 1486, 1400), (:clear_floor, 0, 1)]
  expect broken(job, Layout { ..straight, shape: :half_landing, below: 7 })
    == [(:overrun, 210, 0), (:clear_floor, 0, 1)]
}
