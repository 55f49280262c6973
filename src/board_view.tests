import ./choices { Choices }
import ./design { design }
import ./job { Job }
import ./reading { Ruler, decimal, labels, number, outlines, rectangle, tables, wording, words_of }
import ./samples { AnyStair, house, readme_job }
import ./stair { Shape, lay_out }

test "each mark is labeled with its running measurement" {
  drawing = draw(design(Job { ..house(), height: 535, max_going: 240 }))
  for label in ["0 / 132", "99", "291 / 144", "399", "591 / 144", "523.5 / 234", "136 / 234"] {
    expect drawing.contains(">{label}</text>")
  }
}

test "a half turn has two flights and three outer boards for its wedges" {
  drawing = draw(design(Job { ..house(), length: 2000, width: 2000 }))
  expect (drawing.count("class='wood'"), drawing.count("class='turn'")) == (2, 3)
  expect drawing.contains(">Outer 1: 946 x 283</text>") and drawing.contains(">575 / 193</text>")
}

test "the board under a first step that's a wedge stops at the subfloor" {
  // The steps are 170 high and the treads 40 thick, so the board's seats are at 130 and 300.
  job = Job {
    ..house(),
    length: 5000,
    width: 1000,
    opening_length: 5000,
    max_riser: 170,
    lower_finish: 0,
    tread: 40,
    throat: 140,
  }

  expect draw(design(job, Choices { shape: :quarter_wedges }))
    .contains(">Outer 1: 959 x 300</text>")
}

test "a single step says that there's nothing to cut" {
  expect draw(design(Job { ..house(), height: 180, floor_depth: 100 }))
    .contains("no notched boards")
}

fn warnings(job: Job) -> List<reading.Label> {
  labels(draw(design(job, Choices { shape: :half_wedges })))
    .filter(label => label.words.starts_with("Steps with no "))
}

test "the wedges with no seat are named, on a line for each side that has any" {
  expect warnings(house()).is_empty()
  expect words_of(warnings(Job { ..house(), stair_width: 1000, narrow_end: 15 }))
    == ["Steps with no inner seat, which need other support there: 6, 7, 8, 9"]

  [outer, inner] = warnings(samples.sliver()) else panic("both sides lose seats")
  expect outer.words.contains("outer") and inner.words.contains("inner")
  expect outer.at.y + 3.2 < inner.at.y < 255.0
}

test "the size of a short wedge board isn't covered by the next one's" {
  drawing = draw(design(Job { ..readme_job(), length: 1850, width: 2200 }))
  [first, second, _] = labels(drawing).filter(label => label.words.starts_with("Outer "))
    else panic("it's a half turn")
  expect (first.words, second.words) == ("Outer 1: 1036 x 283", "Outer 2: 2152 x 863")
  expect not reading.overlap(first.area(), second.area())
}

// The scale that ends each row's heading, as in "(1:20)".
fn row_scales(drawing: Str) -> List<Int> {
  labels(drawing)
    .filter(label => label.look == "heading")
    .map(label => number((label.words.cut_last(':').1 else "").trim_suffix(")")))
}

// The label is at the mark, or at the end of a thin line that leads from it.
fn is_labeled(drawing: Str, mark: Spot, along: F64, inset: F64) -> Bool {
  words = if inset == 0.0 { "{along}" } else { "{along} / {inset}" }
  ends =
    [mark] + reading.lines(drawing, "thin").filter(line => line[0] == mark).map(line => line[2])
  labels(drawing).any(label => {
    label.words == words
      and ends.any(end => label.at.x == end.x and (label.at.y - end.y).abs() < 2.1)
  })
}

test "a flight's board is drawn to scale, with the marks that are printed" (sample: AnyStair) {
  set_time_limit(120s)
  offer = sample.offer()
  drawing = draw(offer)
  printed = tables(report.offer_text(offer), ["Mark", "Along", "In", "Run", "Height"])
  flights = boards.flight_boards(offer.stair)
  expect reading.is_on_the_paper(drawing) and outlines(drawing, ["wood"]).size == flights.size
  for row, board in flights {
    blank = outlines(drawing, ["structure"])[row]
    outline = outlines(drawing, ["wood"])[row]
    ruler = Ruler { origin: blank[0], scale: row_scales(drawing)[row] }
    expect ruler.finds(blank, rectangle(0.0, F64(board.length), 0.0, F64(board.width)))
    expect ruler.finds(outline, board.marks.map(mark => (mark.along, mark.inset)))
    for at, cells in printed[row] {
      expect is_labeled(drawing, outline[at], decimal(cells[1]), decimal(cells[2]))
    }
  }
}

test "a wedge's outer board is drawn to scale, with its notches and its throat" (sample: AnyStair) {
  offer = sample.offer()
  drawing = draw(offer)
  outer = wedge_boards.wedge_boards(offer.stair).filter(board => board.side is :outer)
  drawn = outlines(drawing, ["turn"])
  blanks = outlines(drawing, ["structure"]).last_items(outer.size)
  expect drawn.size == outer.size
  for at, board in outer {
    ruler = Ruler { origin: blanks[at][0], scale: row_scales(drawing).last() else 0 }
    last = board.notches[board.notches.size - 1]
    insets =
      board.notches.map(notch => offer.stair.level(last.step) - offer.stair.level(notch.step))
    (long, deep) = (F64(last.end), F64(insets[0] + min(sample.throat, board.notches[0].height)))
    expect drawing.contains(">{board.title}: {long} x {deep}</text>")
    expect ruler.finds(blanks[at], rectangle(0.0, long, 0.0, deep))
    expect ruler.finds(drawn[at][..2], [(long, deep), (0.0, deep)])
    expect drawn[at].size == 2 + 2 * board.notches.size
    for index, notch in board.notches {
      ends = drawn[at][2 + 2 * index..4 + 2 * index]
      inset = insets[index]
      expect ruler.finds(ends, [(F64(notch.start), F64(inset)), (F64(notch.end), F64(inset))])
      expect is_labeled(drawing, ends[1], F64(notch.end), F64(inset))
      expect labels(drawing).any(label => {
        label.words == "{notch.step}"
          and ends[0].x <= label.at.x <= ends[1].x
          and 0.0 < label.at.y - ends[0].y < 2.0
      })
    }
  }
}

test "no board reaches below the subfloor when its notches are at their heights" (
  sample: AnyStair,
) {
  offer = sample.offer()
  for board in boards.flight_boards(offer.stair) {
    expect board.marks.all(mark => mark.height >= 0.0)
  }

  words = wording(draw(offer))
  for board in wedge_boards.wedge_boards(offer.stair) {
    if board.side is :inner { continue }
    size = words.first_where(label => label.starts_with("{board.title}: ")) else panic("it's drawn")
    deep = number(size.cut_last(' ').1 else panic("it has a depth"))
    expect board.notches.any(notch => notch.height >= deep)
  }
}

test "no board is drawn over another, and no label over the one before it" (sample: AnyStair) {
  drawing = draw(sample.offer())
  blanks = outlines(drawing, ["structure"])
  for at in 1..blanks.size {
    (corner, far) = (blanks[at][0], blanks[at - 1][2])
    expect corner.x > far.x or corner.y > far.y
  }

  // Each board's labels are in a row, and have to be a line of text apart.
  ends = reading.lines(drawing, "thin")
  for at in 1..ends.size {
    (before, label) = (ends[at - 1][2], ends[at][2])
    if before.y == label.y { expect label.x - before.x > 3.2 }
  }
}

// It leaves out the steps' numbers, which are meant to be on the wood.
fn obscured_below_flights(drawing: Str) -> List<Text> {
  all = labels(drawing)
  start = all.find_where(label => label.words.starts_with("Wedges: ")) else panic("they're drawn")
  end = all.find_where(label => label.look == "title") else panic("there's a title")
  reading.obscured(drawing, all[start..end].filter(label => label.look != "small"))
}

type Doublings = Int where 0 <= it <= 5

test "the wedge boards' sizes and marks, and the notes, can be read at any scale" (
  sample: AnyStair,
  wider: Doublings,
  deeper: Doublings,
) {
  shape: Shape = if sample.shape.quarters == 1 { :quarter_wedges } else { :half_wedges }
  offer = AnyStair { ..sample, shape }.offer()
  job = Job {
    ..offer.stair.job,
    stair_width: sample.stair_width << wider,
    height: min(offer.stair.job.height << deeper, 100_000),
    throat: sample.throat << deeper,
    max_riser: 100_000,
    length: 100_000,
    width: 100_000,
    opening_length: 100_000,
    opening_width: 100_000,
  }

  large = limits.approve(lay_out(job, offer.stair.layout)) else panic("it has room")
  for drawing in [draw(offer), draw(large)] { expect obscured_below_flights(drawing) == [] }
}

test "four warnings can all be read" {
  expect obscured_below_flights(draw(samples.most_warnings())) == []
}
