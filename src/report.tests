import ./board_view
import ./design { design }
import ./job { Job }
import ./reading { decimal, figure, number, tables }
import ./samples { AnyStair, house }
import ./stair { Layout, lay_out }

data StepRow { tread: Text, height: Int, level: Int, seat: Int }

fn step_rows(printed: Str) -> List<StepRow> {
  [rows] = tables(printed, reading.steps_header) else panic("there's one table of steps")
  expect every at in 0..rows.size { number(rows[at][0]) == at + 1 }
  rows.map(row => {
    StepRow { tread: row[1], height: number(row[2]), level: number(row[3]), seat: number(row[4]) }
  })
}

data MarkRow { name: Text, along: F64, inset: F64, run: Int, height: Int }

fn mark_tables(printed: Str) -> List<List<MarkRow>> {
  tables(printed, ["Mark", "Along", "In", "Run", "Height"]).map(rows => rows.map(row => {
    (along, inset, run, height) = (decimal(row[1]), decimal(row[2]), number(row[3]), number(row[4]))
    MarkRow { name: row[0], along, inset, run, height }
  }))
}

test "the printed steps are even, add up to the rise, and take their finishes" (sample: AnyStair) {
  offer = sample.offer()
  job = offer.stair.job
  rows = step_rows(offer_text(offer))
  expect rows.map(row => row.tread.replace(" ", "_"))
    == offer.stair.steps.map(step => "{step.kind.name}")
  expect rows.sum(row => row.height) == sample.total_rise
  expect rows.all(a => rows.all(b => a.height - b.height <= 1))

  var surface: Int = job.lower_finish
  for at, row in rows {
    surface += row.height
    finish = if at == rows.size - 1 { job.upper_finish } else { job.tread }
    expect row.seat + finish == surface and row.level + job.lower_finish == surface
  }
}

test "a flight's printed Run and Height put each notch at its step's seat" (sample: AnyStair) {
  printed = offer_text(sample.offer())
  steps = step_rows(printed)
  var carried = List<Int>()
  for marks in mark_tables(printed) {
    first = number(marks[1].name.trim_prefix("tip "))
    base = if first == 1 { 0 } else { steps[first - 2].seat }
    for mark in marks {
      (corner, some(digits)) = mark.name.cut(' ') else continue
      step = number(digits)
      expect base + mark.height == steps[step - 1].seat
      expect mark.run == (step - first + if corner == "back" { 1 } else { 0 }) * sample.going
      if corner == "back" { carried.push(step) }
    }
  }

  expect carried
    == List.filled_by(steps.size, at => at + 1).filter(step => steps[step - 1].tread == "straight")
}

test "the house's risers, cut to the printed marks, measure 180 or 181" {
  [marks] = mark_tables(offer_text(design(house()))) else panic("there's one flight")

  // From the second step on, a riser's cut runs from the back of one notch to the next tip.
  for step in 2..=14 {
    (back, tip) = (marks[2 * step - 2], marks[2 * step - 1])
    measured = (tip.along - back.along).hypot(tip.inset - back.inset).round()
    expect 180.0 <= measured <= 181.0
  }
}

// Run and Height are exact, as a test above shows. So measured to the millimeter, every step that's
// cut has the height and the going that were checked against the limits.
test "each cut between the printed Along and In is within 0.15 mm of its Run and Height" (
  sample: AnyStair,
) {
  printed = offer_text(sample.offer())
  angle = (F64(sample.total_rise) / F64(step_rows(printed).size)).atan2(F64(sample.going))
  for marks in mark_tables(printed) {
    for at, mark in marks {
      if mark.name is "toe" | "head" | "heel" { continue }
      before = marks[at - 1]
      (along, inset) = (mark.along - before.along, mark.inset - before.inset)
      height = along * angle.sin() - inset * angle.cos()
      run = along * angle.cos() + inset * angle.sin()
      expect (height - F64(mark.height - before.height)).abs() < 0.15
      expect (run - F64(mark.run - before.run)).abs() < 0.15
    }
  }
}

test "the wedge boards' table has each cut, at its step's bare seat" (sample: AnyStair) {
  offer = sample.offer()
  printed = offer_text(offer)
  steps = step_rows(printed)
  expected = wedge_boards.wedge_boards(offer.stair).flat_map(board => board.notches.map(notch => {
    [board.title] + [notch.step, notch.start, notch.end, steps[notch.step - 1].seat].map(n => "{n}")
  }))

  found = tables(printed, reading.wedges_header)
  expect found == if sample.shape is :quarter_wedges | :half_wedges { [expected] } else { [] }
}

// All that should follow the WEDGE BOARDS table, going by its rows.
fn warnings_for(printed: Str) -> List<Text> {
  seats = tables(printed, reading.wedges_header).flat_map(rows => rows)
  wedges = tables(printed, reading.steps_header)[0].filter(row => row[1] == "wedge")
  var lines = List<Text>()
  for (amount, least, most) in [("no", 0, 0), ("under 25 of", 1, 24)] {
    for side in ["outer", "inner"] {
      steps = wedges.map(row => row[0]).filter(step => {
        rows = seats.filter(row => row[0].lower_ascii().starts_with(side) and row[1] == step)
        least <= rows.sum(row => number(row[3]) - number(row[2])) <= most
      })

      if steps.is_empty() { continue }
      lines.push(
        "Steps with {amount} {side} seat, which need other support there: {steps.join(", ")}"
      )
    }
  }

  lines
}

// They come straight after the table and nowhere else in the text, and are on the boards' sheet.
fn expect_wedge_warnings(offer: Offer) {
  printed = offer_text(offer)
  expected = warnings_for(printed)
  expect reading.lines_after(printed, reading.wedges_header) == expected
  expect printed.count("Steps with ") == expected.size
  drawn = reading.wording(board_view.draw(offer))
  expect drawn.filter(words => words.starts_with("Steps with ")) == expected
}

type SmallWidth = Int where 1 <= it <= 60
type SmallGoing = Int where 1 <= it <= 30

test "a wedge is named exactly when it has no rows on a side, or they add up to under 25" (
  sample: AnyStair,
  stair_width: SmallWidth,
  going: SmallGoing,
) {
  // Inner seats are short or lost near the pivot, but outer ones only on a tiny stair.
  near_pivot = AnyStair { ..sample, stair_width: 1300, narrow_end: sample.narrow_end / 4 }
  nearer = AnyStair { ..near_pivot, narrow_end: sample.narrow_end / 10 }
  tiny = Job {
    ..samples.sliver(),
    stair_width,
    min_going: going,
    max_going: none,
    nosing: sample.nosing % going,
  }

  for offer in [
    sample.offer(),
    near_pivot.offer(),
    nearer.offer(),
    design(tiny, Choices { shape: :half_wedges, steps: 15, going, below: 2 }),
  ] {
    expect_wedge_warnings(offer)
  }
}

test "one wedge with no seat gets the same words" {
  layout = Layout { shape: :half_wedges, fan: :four, count: 15, going: 250, below: 2 }
  expect wedge_warnings(lay_out(Job { ..house(), stair_width: 1250, narrow_end: 15 }, layout)) == [
    "Steps with no inner seat, which need other support there: 7",
    "Steps with under 25 of inner seat, which need other support there: 4, 5, 8, 9, 10",
  ]
}

test "wedges with no outer seat are named first" {
  offer = design(samples.sliver(), Choices { shape: :half_wedges })
  expect_wedge_warnings(offer)
  expect offer_text(offer).lines().last_items(2) == [
    "Steps with no outer seat, which need other support there: 4, 5, 6, 7, 8",
    "Steps with no inner seat, which need other support there: 4, 5, 6, 7, 8",
  ]
}

test "short seats are named after missing ones, with the outer side first" {
  expect wedge_warnings(samples.most_warnings().stair) == [
    "Steps with no outer seat, which need other support there: 3, 4, 5, 6, 7, 8, 9",
    "Steps with no inner seat, which need other support there: 3, 4, 5, 6, 7, 8, 9",
    "Steps with under 25 of outer seat, which need other support there: 10",
    "Steps with under 25 of inner seat, which need other support there: 10",
  ]
}

test "a board's heading gives its size, and what it stands on" {
  layout = Layout { shape: :quarter_wedges, fan: :four, count: 8, going: 279, below: 2 }
  offer = limits.approve(lay_out(Job { ..house(), height: 1400, throat: 100 }, layout))
  printed = offer_text(offer else panic("it fits"))
  expect printed.lines().filter(line => line.contains("two boards")) == [
    "Lower flight: two boards of at least 652 x 250, standing on the lower subfloor.",
    "Upper flight: two boards of at least 330 x 249, standing on the turn's frame.",
  ]
}

test "the summary gives a landing's size, and a going only if there's a straight tread" {
  low = Job { ..house(), height: 360, floor_depth: 100 }
  quarter = offer_text(design(low, Choices { shape: :quarter_landing }))
  expect figure(quarter, "Stair") == "quarter turn with a landing, 900 wide"
  expect figure(quarter, "Landing") == "900 x 900" and figure(quarter, "Going") is none

  half = offer_text(design(house(), Choices { shape: :half_landing }))
  expect figure(half, "Stair") == "half turn with a landing, 900 wide"
  expect figure(half, "Landing") == "900 x 1800" and figure(half, "Going") == "270"
  expect figure(half, "Wedges") is none
}

test "the summary rounds a wedge's sizes down" {
  // The middle wedge spans the corner, so its end is 36 x 36, or 50.9. All three are 277.45 deep.
  layout = Layout { shape: :quarter_wedges, count: 15, going: 250, below: 2 }
  expect summary(lay_out(house(), layout)).has(("Wedges", "3, 277 deep, 50 at the narrow end"))
}

test "the summary gives the least headroom, and the limit" {
  // The first nosing is at x = 3820, so the opening's edge at 3800 is over a level of 180 + 13.4.
  expect figure(offer_text(design(house())), "Headroom")
    == "2241 at the least, and the limit is 2000"
}

// No command gets this one, since wedges are laid out to keep it. main.tests has the other limits.
expect breach_text(Breach { limit: :narrow_end, actual: 49, allowed: 50 })
  == "a wedge's end of 49 is below --narrow-end 50"
