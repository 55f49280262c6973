// Finds the wedges that their boards leave with no seat on a side, or with too little.
import ./stair { Stair }
import ./wedge_boards { Notch, Side, WedgeBoard }

// A wedge needs other support on a side where it has less seat than this.
pub const least_seat = 25

spec fn has_seat(found: [WedgeBoard], side: Side, step: Int) -> Bool {
  any board in found {
    board.side == side and any notch in board.notches { notch.step == step }
  }
}

// The notches that make up a step's seat on one side. Around a corner, they're on two boards.
fn notches_under(found: [WedgeBoard], side: Side, step: Int) -> List<Notch> {
  claim result.is_empty() != has_seat(found, side, step)

  found.flat_map(board => board.notches.filter(notch => board.side == side and notch.step == step))
}

fn seat_length(found: [WedgeBoard], side: Side, step: Int) -> Int {
  notches_under(found, side, step).sum(notch => notch.end - notch.start)
}

fn step_numbers(stair: Stair) -> List<Int> { List.filled_by(stair.steps.size, at => at + 1) }

// The numbers of the wedges that none of these boards carries on one side, from the bottom up.
pub fn unseated(stair: Stair, found: [WedgeBoard], side: Side) -> List<Int> {
  // Every wedge has a seat or is listed, and never both. Nothing else is listed.
  claim every at in 0..stair.steps.size {
    if stair.steps[at].kind is :wedge { result.has(at + 1) != has_seat(found, side, at + 1) }
  }

  claim every step in result {
    1 <= step <= stair.steps.size and stair.steps[step - 1].kind is :wedge
  }

  step_numbers(stair).filter(
    step => stair.steps[step - 1].kind is :wedge and notches_under(found, side, step).is_empty()
  )
}

// The numbers of the wedges that have some seat on one side, but too little, from the bottom up.
pub fn barely_seated(stair: Stair, found: [WedgeBoard], side: Side) -> List<Int> {
  claim every at in 0..stair.steps.size {
    result.has(at + 1) == (1 <= seat_length(found, side, at + 1) <= 24)
  }

  step_numbers(stair).filter(step => 0 < seat_length(found, side, step) < least_seat)
}

// The harm is a wedge that falls between the two lists, and rests on too little with no warning.
pub proof fn an_unlisted_wedge_has_enough_seat(
  stair: Stair,
  found: [WedgeBoard],
  side: Side,
  step: Int,
) {
  require 1 <= step <= stair.steps.size, stair.steps[step - 1].kind is :wedge
  claim unseated(stair, found, side).has(step)
    or barely_seated(stair, found, side).has(step)
    or seat_length(found, side, step) >= 25
}
