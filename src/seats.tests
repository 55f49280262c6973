import ./design { design }
import ./samples { AnyStair, house }
import ./stair { Stair }

// Three steps of 180, 181 and 180, whose seats are 165 and 346.
fn three_steps(job: Job, first: Length, second: Length) -> Verdict {
  offer = design(Job { ..job, height: 536 }, Choices { steps: 3 })
  judge(offer, Seats { figures: [first, second] }, Choices {})
}

fn broken(verdict: Verdict) -> List<(Limit, Int, Int)> {
  verdict.breaches.map(breach => (breach.limit, breach.actual, breach.allowed))
}

test "a row has the student's seat, how far it's off, and their finished step" {
  expect three_steps(house(), 170, 340).rows == [
    Row { seat: 170, off: 5, height: 185 },
    Row { seat: 340, off: -6, height: 170 },
    Row { seat: 536, off: 0, height: 186 },
  ]
}

test "the odd millimeter can go in any step, and no other seats pass" {
  var passed = List<(Int, Int)>()
  for first in 160..=170 {
    for second in 340..=350 {
      if three_steps(house(), first, second).passes() { passed.push((first, second)) }
    }
  }

  expect passed == [(165, 345), (165, 346), (166, 346)]
}

test "uneven steps fail even if they keep every limit" {
  verdict = three_steps(house(), 164, 345)
  expect not verdict.is_even and broken(verdict) == [] and not verdict.passes()
}

test "a millimeter past any limit on height is named" {
  expect broken(three_steps(house(), 135, 326)) == []
  expect broken(three_steps(house(), 134, 326)) == [(:min_riser, 149, 150)]
  expect broken(three_steps(house(), 135, 325)) == [(:max_riser, 201, 200)]

  loose = Job { ..house(), min_riser: none, max_riser: 400 }
  expect broken(three_steps(loose, 165, 196)) == []
  expect broken(three_steps(loose, 165, 195)) == [(:tread, 30, 31)]
}

test "headroom is from the student's levels, which can be better or worse than the sheet's" {
  // The first nosing is at the opening's edge, where the ceiling is at 271 and the sheet has 180.
  job = Job { ..house(), opening_length: 580, headroom: 91 }
  expect three_steps(job, 165, 345).passes()
  expect broken(three_steps(job, 166, 346)) == [(:headroom, 90, 91)]
  expect broken(three_steps(job, 160, 346)) == []
  expect broken(three_steps(job, 300, 301)).map(found => found.0)
    == [:min_riser, :max_riser, :tread, :headroom]
}

fn sheet_seats(stair: Stair) -> List<Length> {
  List.filled_by(stair.layout.count - 1, at => stair.seat_height(at + 1))
}

test "the sheet's own seats pass, and none is off" (sample: AnyStair) {
  offer = sample.offer()
  if offer.stair.layout.count == 1 { return }

  verdict = judge(offer, Seats { figures: sheet_seats(offer.stair) }, Choices {})
  expect verdict.passes() and verdict.rows.all(row => row.off == 0)
  expect verdict.rows.map(row => row.height) == offer.stair.step_heights()
}

// The sheet for another total rise has the same plan and other levels, so it says what their
// headroom is. Only the top nosing differs, and that's below the opening.
test "seats that are another sheet's have that sheet's headroom" (sample: AnyStair) {
  offer = sample.offer()
  Stair { job, layout, .. } = offer.stair
  higher = stair.lay_out(Job { ..job, upper_finish: job.upper_finish + 9 }, layout)
  if layout.count == 1 or higher.level(layout.count - 1) >= job.total_rise() { return }
  if headroom.over_span(job, higher.pitch[higher.pitch.size - 2]) is not none { return }

  found = judge(offer, Seats { figures: sheet_seats(higher) }, Choices {}).breaches
  expect found.filter(breach => breach.limit is :headroom)
    == limits.breaches(higher).filter(breach => breach.limit is :headroom)
}
