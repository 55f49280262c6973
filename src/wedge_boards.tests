import ./job { Job }
import ./samples { AnyStair, house }
import ./stair { Layout, lay_out }

const turn = Layout { shape: :quarter_wedges, fan: :four, count: 15, going: 250, lower: 2 }

fn cuts(job: Job) -> List<List<(Int, Int, Int)>> {
  wedge_boards(lay_out(job, turn))
    .map(board => board.seats.map(seat => (seat.step, seat.start, seat.end)))
}

test "with no setback, the cuts are below the nosings" {
  expect cuts(Job { ..house(), nosing: 0, riser_board: 0 }) == [
    [(3, 0, 500), (4, 500, 1000)],
    [(5, 0, 500), (6, 500, 1000)],
    [(3, 0, 50), (4, 50, 100)],
    [(5, 0, 50), (6, 50, 100)],
  ]
}

test "a slanting riser is set back further along the board" {
  // The setback of 40 becomes 45 for a riser that slants by 1 in 2, and 57 for the diagonal one.
  expect cuts(house())[..2]
    == [[(3, 0, 505), (4, 505, 960)], [(4, 0, 57), (5, 57, 545), (6, 545, 1040)]]
}

test "each wedge, and nothing else, is carried on both sides at its height" (sample: AnyStair) {
  // With the house's setback and narrow end, no riser is set back past a whole narrow end.
  stair = AnyStair { ..sample, nosing: 25, riser_board: 15, narrow_end: 50 }.stair()
  job = stair.job
  for side in Side.all {
    seats = wedge_boards(stair).filter(board => board.side == side).flat_map(board => board.seats)
    expect seats.all(seat => seat.height - job.lower_finish + job.tread == stair.level(seat.step))
    expect seats.map(seat => seat.step).is_sorted()
    for at, step in stair.steps {
      expect seats.any(seat => seat.step == at + 1) == (step.kind is :wedge)
    }
  }
}

test "a board's seats follow one another with no gaps" (sample: AnyStair) {
  for board in wedge_boards(sample.stair()) {
    expect board.seats[0].start == 0
    for at in 1..board.seats.size { expect board.seats[at].start == board.seats[at - 1].end }
  }
}
