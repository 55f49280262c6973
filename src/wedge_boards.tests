import ./job { Job }
import ./samples { AnyStair, house }
import ./stair { Layout, lay_out }

const turn = Layout { shape: :quarter_wedges, fan: :four, count: 15, going: 250, below: 2 }

fn cuts(job: Job, layout: Layout = turn) -> List<List<(Int, Int, Int)>> {
  wedge_boards(lay_out(job, layout))
    .map(board => board.notches.map(notch => (notch.step, notch.start, notch.end)))
}

test "with no setback, the cuts are below the nosings" {
  // The sides are 191 and 1091 from the pivot, so 22.5° reaches 79 and 452 along them.
  expect cuts(Job { ..house(), nosing: 0, riser_board: 0 }) == [
    [(3, 0, 452), (4, 452, 1091)],
    [(5, 0, 639), (6, 639, 1091)],
    [(3, 0, 79), (4, 79, 191)],
    [(5, 0, 112), (6, 112, 191)],
  ]
}

test "a slanting riser is set back further along the board" {
  // The setback of 40 becomes 43 for a riser that slants by 22.5°, and 57 for the diagonal one.
  expect cuts(house())[..2]
    == [[(3, 0, 455), (4, 455, 1051)], [(4, 0, 57), (5, 57, 682), (6, 682, 1131)]]
}

test "a riser that misses the inner side doesn't cost the wedges above it their seats" {
  // The side is 36 from the pivot and the setback is 40, so step 7's riser runs alongside the last
  // board. The diagonal risers cross at 57, the ones before them at 54, and the next at 21 + 43.
  job = Job { ..house(), stair_width: 1250, narrow_end: 15 }
  expect cuts(job, Layout { ..turn, shape: :half_wedges })[3..] == [
    [(3, 0, 54), (4, 54, 57), (5, 57, 64), (6, 64, 72)],
    [(6, 0, 54), (8, 54, 57), (9, 57, 64), (10, 64, 76)],
  ]
}

test "each wedge, and nothing else, is carried on both sides at its height" (sample: AnyStair) {
  // With the house's setback and narrow end, no riser is set back past a whole narrow end.
  stair = AnyStair { ..sample, nosing: 25, riser_board: 15, narrow_end: 50 }.stair()
  job = stair.job
  for side in Side.all {
    notches =
      wedge_boards(stair).filter(board => board.side == side).flat_map(board => board.notches)
    expect notches.all(
      notch => notch.height - job.lower_finish + job.tread == stair.level(notch.step)
    )
    expect notches.map(notch => notch.step).is_sorted()
    for at, step in stair.steps {
      expect notches.any(notch => notch.step == at + 1) == (step.kind is :wedge)
    }
  }
}

test "a board's notches follow one another with no gaps" (sample: AnyStair) {
  for board in wedge_boards(sample.stair()) {
    expect board.notches[0].start == 0
    for at in 1..board.notches.size { expect board.notches[at].start == board.notches[at - 1].end }
  }
}

// Where a board should stand on the plan. It runs from `start`, a millimeter for each `(dx, dy)`.
data Place { start: Point, dx: Int, dy: Int, length: Int }

// A side of the turn has a board along each of its straight pieces, from the cut for the first
// wedge's riser to the cut for the riser above the last wedge.
fn places(stair: Stair, side: Side) -> List<Place> {
  setback = stair.job.nosing + stair.job.riser_board
  lowest = stair.steps.find_where(step => step.kind is :wedge) else return []
  highest = stair.steps.find_last_where(step => step.kind is :wedge) else return []
  (first, last) = (stair.steps[lowest].nosing, stair.steps[highest + 1].nosing)
  (foot, head) = if side is :outer { (first.outer, last.outer) } else { (first.inner, last.inner) }
  if foot == head { return [] }

  across = foot.y - head.y
  is_half = stair.layout.shape is :half_wedges
  reach = if is_half { across / 2 } else { across }
  corner = Point { x: head.x + reach, y: head.y }
  lower: List<Place> = if is_half {
    [
      Place { start: Point { ..foot, x: foot.x + setback }, dx: 1, dy: 0, length: reach - setback },
      Place { start: Point { ..foot, x: corner.x }, dx: 0, dy: -1, length: across },
    ]
  } else {
    [Place { start: Point { ..foot, y: foot.y - setback }, dx: 0, dy: -1, length: reach - setback }]
  }

  top = Place { start: corner, dx: -1, dy: 0, length: reach + setback }
  lower.filter(place => place.length > 0) + [top]
}

// How far a mark on the board is behind a nosing, measured square to the nosing.
fn Place.behind(self, mark: Int, nosing: Edge) -> F64 {
  heading = F64(nosing.outer.y - nosing.inner.y).atan2(F64(nosing.outer.x - nosing.inner.x))
  F64(@start.x + @dx * mark - nosing.inner.x) * heading.sin()
    - F64(@start.y + @dy * mark - nosing.inner.y) * heading.cos()
}

test "each notch begins at its own riser, and ends before any higher one" (sample: AnyStair) {
  stair = sample.stair()
  job = stair.job
  setback = F64(job.nosing + job.riser_board)
  above_turn = stair.layout.below + stair.layout.turn_treads()
  for side in Side.all {
    found = wedge_boards(stair).filter(board => board.side == side)
    expected = places(stair, side)
    expect found.map(board => board.notches[board.notches.size - 1].end)
      == expected.map(place => place.length)

    // A side that turns its corner before the first riser passes in front of some risers, and there
    // a notch just carries on.
    is_tight = expected.size == sample.shape.quarters
    var reached = stair.layout.below + 1
    for at, board in found {
      expect board.title == "{side.title} {at + 1}"
      for notch in board.notches {
        expect reached <= notch.step <= above_turn and notch.start < notch.end
        expect notch.height - job.lower_finish + job.tread == stair.level(notch.step)
        for mark in [notch.start, notch.end] {
          if not is_tight or (notch.step > reached and mark == notch.start) {
            expect expected[at].behind(mark, stair.steps[notch.step - 1].nosing) > setback - 0.51
          }

          for higher in stair.steps[notch.step..above_turn + 1] {
            expect expected[at].behind(mark, higher.nosing) < setback + 0.51
          }
        }

        reached = notch.step
      }
    }
  }
}
