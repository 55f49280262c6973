import ./choices { Choices }
import ./design { design }
import ./job { Job, Length }
import ./reading { Ruler, dimensions, labels, lines, outlines, rectangle, wording, words_of }
import ./samples { AnyStair, ceiling_of, house }
import ./sheet { Spot }
import ./stair { lay_out }

test "it shows each step's level, the total rise and the tightest headroom" {
  drawing = draw(design(house()))
  for label in [
    "1: 180", "2: 361", "15: 2705", "total rise 2705", "ceiling 2435", "headroom 2241",
  ] {
    expect drawing.contains(">{label}</text>")
  }
}

test "a stair that's all below the opening has no ceiling to measure to" {
  expect not draw(design(Job { ..house(), opening_length: 4500 })).contains("class='alert'")
}

test "a stair with no straight tread is drawn with a stride of at least --min-going" {
  low = Job { ..house(), height: 360, floor_depth: 100, opening_width: 1000, headroom: 100 }
  expect draw(design(low, Choices { shape: :quarter_landing, going: 100 }))
    == draw(design(low, Choices { shape: :quarter_landing, going: 240 }))
}

// Measures from the finished lower floor, below the first nosing.
fn side_ruler(drawing: Str) -> Ruler {
  pitch = lines(drawing, "guide")[0]
  origin = Spot { x: pitch[1].x, y: pitch[0].y }
  Ruler { origin, scale: reading.stated_scale(drawing), y_sign: -1.0 }
}

// The level of the bare wood that carries a step, which is a finish below where it's walked on.
fn bare_level(stair: Stair, step: Int) -> F64 {
  job = stair.job
  if step == 0 { return -F64(job.lower_finish) }
  F64(stair.level(step) - if step == stair.layout.count { job.upper_finish } else { job.tread })
}

test "each tread and riser is drawn at its level, against the same cuts" (sample: AnyStair) {
  offer = sample.offer()
  stair = offer.stair
  drawing = draw(offer)
  ruler = side_ruler(drawing)
  expect reading.is_on_the_paper(drawing)

  nosings = unrolled.nosings(stair)
  cuts = nosings.map(nosing => nosing + F64(sample.nosing + sample.riser_board))
  finishes = outlines(drawing, ["finish"]).last_items(2 * nosings.size)
  for at, nosing in nosings {
    is_on_tread = at == nosings.size - 1 and sample.upper_finish > stair.step_heights()[at]
    low = if is_on_tread { F64(stair.level(at)) } else { bare_level(stair, at + 1) }
    tread = rectangle(nosing, cuts[min(at + 1, cuts.size - 1)], low, F64(stair.level(at + 1)))
    riser = rectangle(cuts[at] - F64(sample.riser_board), cuts[at], bare_level(stair, at), low)
    expect ruler.finds(finishes[2 * at], tread) and ruler.finds(finishes[2 * at + 1], riser)
  }

  expect words_of(labels(drawing).filter(label => label.look == "level"))
    == List.filled_by(nosings.size, at => "{at + 1}: {stair.level(at + 1)}")
}

test "every tread rests on a notch or on the turn's frame" (sample: AnyStair) {
  offer = sample.offer()
  stair = offer.stair
  drawing = draw(offer)
  ruler = side_ruler(drawing)
  cuts = unrolled.nosings(stair).map(nosing => nosing + F64(sample.nosing + sample.riser_board))
  flights = outlines(drawing, ["wood"])
  frames = outlines(drawing, ["turn"])
  for at, step in stair.steps {
    if step.kind is :upper_floor { continue }
    (below, seat) = (bare_level(stair, at), bare_level(stair, at + 1))
    if step.kind is :straight {
      notch = [(cuts[at], below), (cuts[at], seat), (cuts[at + 1], seat)]
      expect flights.any(board => {
        any first in 0..board.size - 2 { ruler.finds(board[first..first + 3], notch) }
      })
    } else {
      // The frame carries on below the upper flight's first tread.
      end = cuts[if stair.steps[at + 1].kind is :straight { at + 2 } else { at + 1 }]
      expect frames.any(frame => ruler.finds(frame, rectangle(cuts[at], end, below, seat)))
    }
  }
}

test "the floors, the ceiling and the headroom are drawn at their heights" (sample: AnyStair) {
  offer = sample.offer()
  stair = offer.stair
  job = stair.job
  drawing = draw(offer)
  ruler = side_ruler(drawing)
  (ceiling, top) = (ceiling_of(job), F64(sample.total_rise))
  subfloor = top - F64(job.upper_finish)

  // The lower floor comes first, then the floor that the stair arrives on, and then each cover.
  covers = unrolled.covers(stair)
  floors = outlines(drawing, ["structure"])
  finishes = outlines(drawing, ["finish"])
  expect floors.size == 2 + covers.size
  (lower, first_cut) = (-F64(job.lower_finish), F64(job.nosing + job.riser_board))
  expect ruler.finds_levels(floors[0][..2], [lower, lower])
  expect ruler.finds(finishes[0][1..3], [(first_cut, lower), (first_cut, 0.0)])
  for at in 1..floors.size {
    expect ruler.finds_levels(floors[at][1..3], [ceiling, subfloor])
    expect ruler.finds_levels(finishes[at][1..3], [subfloor, top])
  }

  arrival = unrolled.nosings(stair)[stair.steps.size - 1] + first_cut
  expect ruler.finds(floors[1][..1], [(arrival, ceiling)])
  for at, cover in covers {
    // A ceiling that's over the start of the walk reaches as far back as the lower floor is shown.
    start = cover.start - if cover.start == -F64(sample.going) { margin } else { 0.0 }
    expect ruler.finds(floors[at + 2][..2], [(start, ceiling), (cover.end, ceiling)])
  }

  limit = unrolled.stretches(stair).flat_map(stretch => {
    [
      (stretch.start, F64(stretch.span.low + job.headroom)),
      (stretch.end, F64(stretch.span.high + job.headroom)),
    ]
  })

  expect lines(drawing, "opening") is [line] and ruler.finds(line, limit)
  expect drawing.contains(">headroom limit {job.headroom}</text>")
  expect dimensions(drawing, "total rise {top}") is [rise] and ruler.finds_levels(rise, [0.0, top])

  if covers.last() is some(tightest) {
    tape = [(tightest.end, tightest.level), (tightest.end, ceiling)]
    expect ruler.finds(lines(drawing, "alert")[0], tape)
    expect drawing.contains(">headroom {(ceiling - tightest.level + 1e-6).floor()}</text>")
    expect dimensions(drawing, "ceiling {ceiling}") is [ends]
      and ruler.finds_levels(ends, [0.0, ceiling])
  }
}

test "a finish that's thicker than the last step stops on the tread below it" {
  offer = design(Job { ..house(), upper_finish: 250, length: 5000, opening_length: 5000 })
  drawing = draw(offer)

  // The subfloor's level is 2685, and step 16's tread is from 2732 to 2762.
  top_nosing = outlines(drawing, ["finish"]).last_items(2)[0]
  expect side_ruler(drawing).finds(top_nosing, rectangle(4560.0, 4600.0, 2762.0, 2935.0))
}

// Whether a rectangle reaches down past the top of any of these parts. Their tops are all level.
fn sinks_into(finish: [Spot], parts: [List<Spot>]) -> Bool {
  area = reading.bounds(finish)
  parts.any(part => any at in 1..part.size {
    edge = reading.bounds(part[at - 1..at + 1])
    shared = min(edge.right, area.right) - max(edge.left, area.left)
    edge.low == edge.high and shared > 0.0101 and area.high - edge.low > 0.0101
  })
}

test "no finish is drawn through the wood, nor the upper floor's through a tread" (
  sample: AnyStair,
) {
  // The second has low steps, so that its finish is thicker than one or more of them.
  for offer in [sample.offer(), AnyStair { ..sample, total_rise: 400, upper_finish: 99 }.offer()] {
    drawing = draw(offer)
    finishes = outlines(drawing, ["finish"])
    wood = outlines(drawing, ["wood", "turn"])
    expect not finishes.any(finish => sinks_into(finish, wood))

    // The floors' finishes come first. The last step's tread is a strip of the upper one.
    count = offer.stair.layout.count
    floors = finishes.size - 2 * count
    treads = List.filled_by(count, at => finishes[floors + 2 * at])
    upper = finishes[1..floors] + [treads[count - 1]]
    expect not upper.any(finish => sinks_into(finish, treads[..count - 1]))
  }
}

// Goes by the printed Seat figures, and returns whether there's a warning.
fn expect_top_seat_held_or_named(offer: Offer) -> Bool {
  printed = report.offer_text(offer)
  figures = reading.tables(printed, reading.steps_header)[0].map(row => reading.number(row[4]))
  var expected = List<Text>()
  if figures.last_items(2) is [seat, subfloor] {
    underside = subfloor - offer.stair.job.floor_depth
    if seat <= underside or seat > subfloor {
      expected.push(
        "Step {figures.size - 1}'s seat misses the upper floor's edge, {underside} to {subfloor}, "
          + "and needs other support there."
      )
    }
  }

  expect reading.lines_after(printed, reading.steps_header) == expected
  expect wording(draw(offer)).filter(words => words.contains("misses")) == expected
  not expected.is_empty()
}

test "the top seat meets the upper floor's edge or is named, and not both" (sample: AnyStair) {
  _ = expect_top_seat_held_or_named(sample.offer())

  // The seat is a landing's or a wedge's, or a straight stair may have only one step.
  _ = expect_top_seat_held_or_named(AnyStair { ..sample, above: 0 }.offer())
}

test "a top seat misses the floor at its underside, and meets it at its subfloor" {
  for (floor_depth, is_named) in [(190, true), (191, false)] {
    expect expect_top_seat_held_or_named(design(Job { ..house(), floor_depth })) == is_named
  }

  // The total rise stays the same, and so the seat stays at 2510.
  for (height, is_named) in [(2509, true), (2510, false)] {
    job = Job { ..house(), height, upper_finish: 2720 - height }
    expect expect_top_seat_held_or_named(design(job)) == is_named
  }
}

type Off = Int where -40 <= it <= 40

// The verdict on seats that are off by these amounts, in turn. It's none for any that the command
// rejects as a wrong option.
fn judge_seats(offer: Offer, offs: [Off; 5]) -> Verdict? {
  stair = offer.stair
  figures = List.filled_by(stair.layout.count - 1, at => stair.seat_height(at + 1) + offs[at % 5])
  if figures.is_empty() or figures.any(seat => seat < 1) { return none }
  student = seats.Seats { figures: figures.filter_map(seat => Length.of(seat)) }
  if student.step_heights(stair.job).any(height => height < 1) { return none }
  seats.judge(offer, student, Choices {})
}

// A verdict's notes can move the drawing or change its scale, so this compares by measuring.
fn expect_same_stair(drawing: Str, plain: Str) {
  words = wording(drawing)
  expect labels(plain).all(label => label.words.starts_with("Scale ") or words.has(label.words))

  (ruler, plain_ruler) = (side_ruler(drawing), side_ruler(plain))
  (found, expected) = (spots_to_scale(drawing), spots_to_scale(plain))
  expect found.size == expected.size
  rounding = 0.0101 * F64(ruler.scale + plain_ruler.scale)
  for at, spot in found {
    (a, b) = (ruler.place(spot), plain_ruler.place(expected[at]))
    expect (a.0 - b.0).abs() < rounding and (a.1 - b.1).abs() < rounding
  }
}

// The lower floor and the dimensions have a fixed size on the paper, so they're left out.
fn spots_to_scale(drawing: Str) -> List<Spot> {
  var paths = outlines(drawing, ["clearance", "turn", "wood", "finish"])
    + outlines(drawing, ["structure"])[1..]
    + lines(drawing, "guide")
    + lines(drawing, "opening")
  if drawing.contains(">ceiling ") { paths.push(lines(drawing, "alert")[0]) }
  paths.flat_map(path => path)
}

test "after a fault, each seat that's off is drawn in red at its height, with its Off" (
  sample: AnyStair,
  offs: [Off; 5],
) {
  offer = sample.offer()
  stair = offer.stair
  verdict = judge_seats(offer, offs) else return
  (plain, drawing) = (draw(offer), draw(offer, verdict))
  expect_same_stair(drawing, plain)
  expect reading.is_on_the_paper(drawing)
  expect drawing.contains("are in red") != verdict.passes()
  red = copy lines(drawing, "alert")[lines(plain, "alert").size..]
  figures = labels(drawing)
    .filter(label => label.look == "alert-label" and not label.words.starts_with("headroom"))
  wrong = List
    .filled_by(stair.layout.count - 1, at => at)
    .filter(at => offs[at % 5] != 0 and not verdict.passes())
  expect red.size == wrong.size and words_of(figures) == wrong.map(at => "{offs[at % 5]}")

  cuts = unrolled.nosings(stair).map(nosing => nosing + F64(sample.nosing + sample.riser_board))
  for drawn, at in wrong {
    level = bare_level(stair, at + 1) + F64(offs[at % 5])
    expect side_ruler(drawing).finds(red[drawn], [(cuts[at], level), (cuts[at + 1], level)])
    expect red[drawn][0].x < figures[drawn].at.x < red[drawn][1].x
    expect (figures[drawn].at.y - red[drawn][0].y).abs() < 3.0
  }
}

fn expect_readable_verdict(offer: Offer, verdict: Verdict?) {
  drawing = draw(offer, verdict)
  notes = labels(drawing).filter(label => label.look.starts_with("left") and label.at.y < 257.0)
  expect reading.obscured(drawing, notes) == []

  words = words_of(notes.sorted_by(note => note.at.y))
  expect words.filter(line => ["Assumed", "Wrong", "pass"].any(word => line.contains(word)))
    == reading.lines_after(report.offer_text(offer, verdict), reading.seats_header)
  expect words.any(line => line.ends_with("is the offered stair's.")) == (verdict is not none)
}

test "it has the printed verdict word for word, and its notes can be read" (
  sample: AnyStair,
  offs: [Off; 5],
) {
  offer = sample.offer()
  for verdict in [judge_seats(offer, offs), judge_seats(offer, [0; 5]), none] {
    expect_readable_verdict(offer, verdict)
  }
}

test "the most notes stay clear of a drawing that fills the sheet" {
  low = Job { ..house(), height: 536, floor_depth: 100, opening_width: 1000, headroom: 100 }
  small = design(low, Choices { shape: :quarter_landing, steps: 3, below: 1 })
  verdict = seats.judge(small, seats.Seats { figures: [400, 401] }, Choices {})
  expect not verdict.is_even and verdict.breaches.size == 4

  // The headroom sets the drawing's height. At a small scale, the rise's label hangs below the
  // floor.
  for unit in [10, 200] {
    for units in 100..=270 {
      job = Job { ..low, opening_width: 3000, headroom: unit * units }
      offer = limits.approve(lay_out(job, small.stair.layout)) else panic("it's below the opening")
      expect_readable_verdict(offer, verdict)
    }
  }
}
