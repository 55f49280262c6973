import ./choices { Choices }
import ./design { design }
import ./job { Job, Length }
import ./reading { Ruler, dimensions, labels, lines, outlines, rectangle, words_of }
import ./samples { AnyStair, house, walking_arc, wedge_angle }

test "the first tread is drawn to scale, and a right turn is the mirror image" {
  // At 1:20, the space of 4500 x 3000 is centered on (210, 132.5), so its corner is at
  // (97.5, 57.5). The first tread is 900 wide, from x = 3820 to 3550.
  offer = design(house())
  expect draw(offer, :left).contains("288.50,102.50 275.00,102.50 275.00,57.50 288.50,57.50")
  expect draw(offer, :right).contains("288.50,162.50 275.00,162.50 275.00,207.50 288.50,207.50")
  expect draw(offer, :left).contains("Scale 1:20 on A3")
}

test "every tread of a turning stair is drawn and numbered" {
  plan = draw(design(Job { ..house(), length: 2000, width: 2000 }), :left)
  expect (plan.count("class='wood'"), plan.count("class='turn'")) == (7, 6)
  for step in 1..=14 { expect plan.count(">{step}</text>") == 1 }
}

fn place(point: Point) -> (F64, F64) { (F64(point.x), F64(point.y)) }

fn from_corner(length: Int, width: Int) -> List<(F64, F64)> {
  rectangle(0.0, F64(length), 0.0, F64(width))
}

fn plan_ruler(plan: Str, hand: Hand) -> Ruler {
  origin = outlines(plan, ["space"])[0][0]
  Ruler {
    origin,
    scale: reading.stated_scale(plan),
    y_sign: if hand is :left { 1.0 } else { -1.0 },
  }
}

// Counts the outline's sides that are straight to the right of the spot.
fn encloses(outline: [Spot], at: Spot) -> Bool {
  var is_inside = false
  for index, a in outline {
    b = outline[(index + 1) % outline.size]
    if (a.y > at.y) != (b.y > at.y) and at.x < a.x + (b.x - a.x) * (at.y - a.y) / (b.y - a.y) {
      is_inside = not is_inside
    }
  }

  is_inside
}

test "each tread is drawn in its place, with its number on it" (sample: AnyStair, hand: Hand) {
  offer = sample.offer()
  steps = offer.stair.steps
  plan = draw(offer, hand)
  ruler = plan_ruler(plan, hand)
  treads = outlines(plan, ["wood", "turn"])
  numbers = labels(plan).filter(label => label.words.to_int() is not none and label.at.y < 257.0)
  expect treads.size == steps.size - 1 and reading.is_on_the_paper(plan)
  expect words_of(numbers) == List.filled_by(steps.size, at => "{at + 1}")
  for at, tread in treads {
    edges = [steps[at].nosing] + steps[at].corners + [steps[at + 1].nosing]
    around = edges.map(edge => edge.inner) + edges.reversed().map(edge => edge.outer)
    expect ruler.finds(tread, around.map(place)) and encloses(tread, numbers[at].at)
  }

  top = from_corner(sample.nosing + sample.riser_board, sample.stair_width)
  expect outlines(plan, ["finish"]) is [strip] and ruler.finds(strip, top)
}

test "the space and the opening are drawn, and dimensioned" (sample: AnyStair, hand: Hand) {
  offer = sample.offer()
  job = offer.stair.job
  plan = draw(offer, hand)
  ruler = plan_ruler(plan, hand)
  expect outlines(plan, ["space"]) is [space]
    and ruler.finds(space, from_corner(job.length, job.width))
  expect outlines(plan, ["opening"]) is [opening]
    and ruler.finds(opening, from_corner(job.opening_length, job.opening_width))

  reach = measure.footprint(offer.stair.steps)
  for (words, start, end) in [
    ("stair {reach.length}", (0, 0), (reach.length, 0)),
    ("stair {reach.width}", (0, 0), (0, reach.width)),
    ("opening {job.opening_length}", (0, 0), (Int(job.opening_length), 0)),
    ("opening {job.opening_width}", (0, 0), (0, Int(job.opening_width))),
    ("space {job.length}", (0, Int(job.width)), (Int(job.length), Int(job.width))),
    ("space {job.width}", (Int(job.length), 0), (Int(job.length), Int(job.width))),
  ] {
    places = [start, end].map(((x, y)) => (F64(x), F64(y)))
    expect dimensions(plan, words).any(ends => ruler.finds(ends, places))
  }
}

fn middle_of(edge: Edge) -> (F64, F64) {
  (F64(edge.inner.x + edge.outer.x) / 2.0, F64(edge.inner.y + edge.outer.y) / 2.0)
}

test "the walking line climbs over each tread in turn" (sample: AnyStair, hand: Hand) {
  offer = sample.offer()
  plan = draw(offer, hand)
  [path] = lines(plan, "walk") else panic("there's one walking line")
  var expected = List<(F64, F64)>(), angle = F64(90 * sample.shape.quarters).to_radians()
  for step in offer.stair.steps {
    if step.kind is not :wedge {
      expected.append(([step.nosing] + step.corners).map(middle_of))
      continue
    }

    (center, radius) = walking_arc(offer.stair)
    for _ in 0..arc_pieces {
      expected.push((F64(center.x) + radius * angle.sin(), F64(center.y) - radius * angle.cos()))
      angle -= wedge_angle(sample.fan) / F64(arc_pieces)
    }
  }

  expect plan_ruler(plan, hand).finds(path[..path.size - 1], expected)
}

fn stated_radius(plan: Str) -> F64? {
  after = try plan.cut_text(" radius ").1
  reading.decimal(after.cut(' ').0)
}

test "the plan gives the walking line's radius, to the half millimeter" {
  expect draw(design(house(), Choices { shape: :quarter_wedges }), :left)
    .contains("86 from the inner side")
  for (stair_width, radius) in [(900, 536.0), (901, 536.5)] {
    plan = draw(design(Job { ..house(), stair_width }, Choices { shape: :quarter_wedges }), :left)
    expect stated_radius(plan) == radius
  }
}

fn halfway(a: Spot, b: Spot) -> Spot { Spot { x: (a.x + b.x) / 2.0, y: (a.y + b.y) / 2.0 } }

test "a compass on the cross, set to the stated radius, follows the UP line" (
  sample: AnyStair,
  hand: Hand,
) {
  offer = sample.offer()
  plan = draw(offer, hand)
  if not sample.shape.has_wedges {
    expect stated_radius(plan) is none and lines(plan, "pivot").is_empty()
    return
  }

  radius = (stated_radius(plan) else panic("it's stated")) / F64(reading.stated_scale(plan))
  [[start, end], _] = lines(plan, "pivot") else panic("there's one cross")
  center = halfway(start, end)
  layout = offer.stair.layout
  arc = lines(plan, "walk")[0][layout.below..layout.below + layout.turn_treads() * arc_pieces + 1]
  for at in 1..arc.size {
    for on in [arc[at - 1], halfway(arc[at - 1], arc[at]), arc[at]] {
      // That's a quarter of the line's width on the paper.
      expect ((on.x - center.x).hypot(on.y - center.y) - radius).abs() < 0.05
    }
  }
}

// Measures the plan as someone who knows nothing of its shape would. They stand at the foot of the
// UP line, and walk away from step 1, square to its nosing, until they meet the edge of the space.
// This gives that nosing's ends, and their walk on the paper.
fn walk_off(plan: Str) -> (List<Spot>, Spot) {
  space = outlines(plan, ["space"])[0]
  up = lines(plan, "walk")[0]
  first = outlines(plan, ["wood", "turn", "finish"])[0]
  is_only_step = outlines(plan, ["wood", "turn"]).is_empty()
  (a, b) = if is_only_step { (first[1], first[2]) } else { (first[0], first[first.size - 1]) }
  reaches = space.map(at => {
    if a.x == b.x { Spot { x: at.x - a.x, y: 0.0 } } else { Spot { x: 0.0, y: at.y - a.y } }
  })

  walk = reaches.min_by(way => way.x * (up[1].x - up[0].x) + way.y * (up[1].y - up[0].y))
  ([a, b], walk else panic("the space has corners"))
}

fn is_near(a: Spot, b: Spot) -> Bool { (a.x - b.x).hypot(a.y - b.y) < 0.02 }

test "the Clear floor line and its dimension give what's measured on the plan" (
  sample: AnyStair,
  hand: Hand,
) {
  placed = sample.offer().stair

  // A half turn's step 1 can be on the edge of the space, which no limit allows.
  if placed.steps[0].nosing.inner.x == 0 and sample.shape.quarters == 2 { return }
  offer = limits.approve(Stair { ..placed, job: Job { ..placed.job, clear_floor: 1 } })
    else panic("there's floor in front")
  line = reading.figure(report.offer_text(offer), "Clear floor") else panic("it's printed")
  stated = reading.number(line.trim_suffix(" in front of step 1, and the limit is 1"))

  plan = draw(offer, hand)
  (nosing, walk) = walk_off(plan)
  expect (walk.x.hypot(walk.y) - F64(stated) / F64(reading.stated_scale(plan))).abs() < 0.0101
  expect dimensions(plan, "clear floor {stated}") is [[start, end]]
    and nosing.has(start)
    and is_near(end, start.moved(walk.x, walk.y))
  expect reading.is_on_the_paper(plan)
}

test "the clear floor's label is between its ticks, or beside the stair if that's too short" {
  // At 1:20, step 1's nosing is at 288.5 and the edge at 322.5, or 302.5 and 308.5 with less space.
  for (length, words, x) in [(4500, "clear floor 680", 305.5), (3940, "clear floor 120", 290.5)] {
    plan = draw(design(Job { ..house(), length: Length(length), clear_floor: 100 }), :left)
    expect labels(plan).filter(label => label.words == words).map(label => label.at.x) == [x]
  }
}
