// Puts a stair, or the reasons that there's none, into words.
import unicode
import ./boards { Board, nearest_mm, nearest_tenth }
import ./choices { Assumption, Choices }
import ./design { Miss, Refusal }
import ./headroom
import ./limits { Breach, Offer }
import ./measure
import ./rise { max_steps }
import ./seats { Verdict }
import ./stair { Shape, Stair }
import ./wedge_boards { Side }
import ./wedge_support { barely_seated, least_seat, unseated }

// The stair's main figures, each with its name.
pub fn summary(stair: Stair) -> List<(Text, Text)> {
  job = stair.job
  reach = measure.footprint(stair.steps)
  var figures: List<(Text, Text)> = [
    ("Stair", "{stair.layout.shape.title}, {job.stair_width} wide"),
    ("Total rise", "{job.total_rise()} between the finished floors"),
    ("Steps", "{stair.layout.count}, of {spread(stair.step_heights())}"),
  ]

  if stair.steps.any(step => step.kind is :straight) {
    figures.push(("Going", "{stair.layout.going}"))
  }

  if stair.layout.shape.has_wedges { figures.push(("Wedges", wedge_sizes(stair))) }
  if stair.steps.any(step => step.kind is :landing) {
    figures.push(("Landing", "{job.stair_width} x {job.stair_width * stair.layout.shape.quarters}"))
  }

  figures.push(("Floor space", "{reach.length} x {reach.width}, in {job.length} x {job.width}"))
  if job.clear_floor is some(least) {
    ahead = measure.clear_floor(stair)
    figures.push(("Clear floor", "{ahead} in front of step 1, and the limit is {least}"))
  }

  figures.push(
    (
      "Headroom",
      match headroom.least(job, stair.pitch) {
        some(room) => "{room} at the least, and the limit is {job.headroom}"
        none => "all of the stair is below the opening"
      },
    )
  )

  figures
}

fn spread(values: [Int]) -> Text {
  least = values.min() else panic("there's a value")
  most = values.max() else panic("there's a value")
  if least == most { "{least}" } else { "{least} to {most}" }
}

fn wedge_sizes(stair: Stair) -> Text {
  var depths = List<Int>(), ends = List<Int>()
  for at, step in stair.steps {
    if step.kind is not :wedge { continue }
    depths.push(measure.depth_range(stair, step, stair.steps[at + 1].nosing).0)
    ends.push(measure.narrow_end(step, stair.steps[at + 1].nosing))
  }

  "{depths.size}, {spread(depths)} deep, {spread(ends)} at the narrow end"
}

// Lines up a table whose first `words` columns hold words, and whose others hold numbers.
fn columns(rows: [List<Text>], words: Int) -> Text {
  unicode.format_table(rows, List.filled_by(rows[0].size, at => {
    if at < words { unicode.Align.left } else { unicode.Align.right }
  }))
}

pub fn top_seat_warning(stair: Stair) -> Text? {
  Stair { job, layout, .. } = stair
  if not rise.top_seat_misses_floor(job, layout.count) { return none }
  "Step {layout.count - 1}'s seat misses the upper floor's edge, {job.underside()} to "
    + "{job.height}, and needs other support there."
}

fn step_table(stair: Stair) -> Text {
  var rows: List<List<Text>> = [["Step", "Tread", "Height", "Level", "Seat"]]
  for at, height in stair.step_heights() {
    number = at + 1
    kind = stair.steps[at].kind.name.replace("_", " ")
    rows.push([
      "{number}",
      kind,
      "{height}",
      "{stair.level(number)}",
      "{stair.seat_height(number)}",
    ])
  }

  warning = top_seat_warning(stair).map(line => "{line}\n") else ""
  """
    STEPS
    Level is from the finished lower floor to the finished step.
    Seat is from the lower subfloor to the bare wood below the step.
    {columns(rows, 2)}{warning}
    """
}

pub fn board_heading(board: Board) -> Text {
  stands_on = if board.first_step == 1 { "the lower subfloor" } else { "the turn's frame" }
  "{board.title}: two boards of at least {board.length} x {board.width}, standing on {stands_on}"
}

fn board_table(board: Board) -> Text {
  var rows: List<List<Text>> = [["Mark", "Along", "In", "Run", "Height"]]
  for mark in board.marks {
    lying = [mark.along, mark.inset].map(length => nearest_tenth(length).to_fixed(1))
    standing = [mark.run, mark.height].map(length => "{nearest_mm(length)}")
    rows.push([mark.corner.title()] + lying + standing)
  }

  """
    SIDE BOARDS
    {board_heading(board)}.
    Measure Along from the board's lower end, and In from its top edge. Join the marks in order.
    Run and Height are level and plumb from the toe, for checking the board once it's cut.
    {columns(rows, 1)}
    """
}

fn support_line(amount: Str, side: Side, steps: [Int]) -> Text? {
  if steps.is_empty() { return none }
  numbers = steps.map(step => "{step}").join(", ")
  "Steps with {amount} {side.name} seat, which need other support there: {numbers}"
}

// A line for each side of the turn that leaves any wedge with no seat, and then with too little.
pub fn wedge_warnings(stair: Stair) -> List<Text> {
  found = wedge_boards.wedge_boards(stair)
  missing = Side.all.filter_map(side => support_line("no", side, unseated(stair, found, side)))
  short = Side.all.filter_map(side => {
    support_line("under {least_seat} of", side, barely_seated(stair, found, side))
  })

  missing + short
}

fn wedge_table(stair: Stair) -> Text {
  var rows: List<List<Text>> = [["Board", "Step", "From", "To", "Seat"]]
  for board in wedge_boards.wedge_boards(stair) {
    for notch in board.notches {
      rows.push([board.title, "{notch.step}", "{notch.start}", "{notch.end}", "{notch.height}"])
    }
  }

  warnings = wedge_warnings(stair).map(line => "{line}\n").join("")
  """
    WEDGE BOARDS
    These stand level along the two sides of the turn, and are numbered from the bottom up.
    Measure From and To from a board's lower end, on the face that's at the side of the stair.
    The inner ones are short, and can be cut as the faces of a post.
    {columns(rows, 1)}{warnings}
    """
}

fn shape_option(shape: Shape) -> Text { "--shape {shape.name.replace("_", "-")}" }

fn assumed_option(assumption: Assumption) -> Text {
  match assumption {
    :shape(shape) => shape_option(shape)
    :going(going) => "--going {going}"
    :below(below) => "--below {below}"
    :wedges(wedges) => "--wedges {wedges}"
  }
}

// All that follows the YOUR SEATS table. The side view has the same lines.
pub fn verdict_lines(verdict: Verdict) -> List<Text> {
  var lines = List<Text>()
  assumed = verdict.assumed.map(assumed_option).join(" ")
  if not assumed.is_empty() { lines.push("Assumed, so check against your plan: {assumed}") }
  if not verdict.is_even {
    lines.push(
      "Wrong: steps of {spread(verdict.rows.map(row => row.height))} differ by more than 1"
    )
  }

  for breach in verdict.breaches { lines.push("Wrong: {breach_text(breach)}") }
  if verdict.passes() { lines.push("Your seats pass.") }
  lines
}

fn seats_table(verdict: Verdict) -> Text {
  var rows: List<List<Text>> = [["Step", "Seat", "Off", "Height"]]
  for at, row in verdict.rows {
    rows.push(["{at + 1}", "{row.seat}", "{row.off}", "{row.height}"])
  }

  """
    YOUR SEATS
    Off is your seat less the sheet's. Height is your step, with the finishes on.
    {columns(rows, 1)}{verdict_lines(verdict).join("\n")}

    """
}

pub fn offer_text(offer: Offer, verdict: Verdict? = none) -> Text {
  figures: List<List<Text>> = summary(offer.stair).map(((name, value)) => [name, value])
  var sections: List<Text> = [
    "All lengths are in millimeters.\n{columns(figures, 2)}",
    step_table(offer.stair),
  ]

  for board in boards.flight_boards(offer.stair) { sections.push(board_table(board)) }
  if offer.stair.layout.shape.has_wedges { sections.push(wedge_table(offer.stair)) }
  if verdict is some(judged) { sections.push(seats_table(judged)) }
  sections.join("\n")
}

fn breach_text(breach: Breach) -> Text {
  Breach { limit, actual, allowed } = breach
  match limit {
    :min_riser => "a step {actual} high is below --min-riser {allowed}"
    :max_riser => "a step {actual} high is above --max-riser {allowed}"
    :tread => "a step {actual} high has no room for --tread {allowed - 1}"
    :min_going => "a step {actual} deep is below --min-going {allowed}"
    :max_going => "a step {actual} deep is above --max-going {allowed}"
    :narrow_end => "a wedge's end of {actual} is below --narrow-end {allowed}"
    :length => "a length of {actual} is above --length {allowed}"
    :overrun => "the lower flight runs {actual} past the start of --length"
    :width => "a width of {actual} is above --width {allowed}"
    :clear_floor => "clear floor of {actual} is below --clear-floor {allowed}"
    :headroom => "headroom of {actual} is below --headroom {allowed}"
  }
}

fn miss_text(miss: Miss) -> Text {
  var tried = miss.count.with_noun("step", "steps")
  if miss.count == max_steps { tried += " (the most that are tried)" }
  if miss.shape is some(shape) { tried = "{shape.title}, {tried}" }
  "  {tried}: {miss.breaches.map(breach_text).join("; ")}"
}

pub fn refusal_text(refusal: Refusal) -> Text {
  "no stair keeps every limit. These came nearest:\n{refusal.misses.map(miss_text).join("\n")}"
}

// Why no shape can have the choices. `steps_option` is the option that gave any number of steps.
pub fn no_shape_text(choices: Choices, steps_option: Str) -> Text {
  shape = choices.shape
    else Shape.all.first_where(each => choices.suit(each))
    else panic("wedges suit any")
  asked = shape_option(shape)
  if not choices.suit(shape) {
    option = if choices.wedges is none { "--below" } else { "--wedges" }
    return "{option} rules out {asked}"
  }

  var given = List<Text>()
  if choices.shape is not none { given.push(asked) }
  if choices.below is some(below) { given.push("--below {below}") }
  if choices.wedges is some(wedges) { given.push("--wedges {wedges}") }
  allowed = if choices.steps is some(steps) {
    "{steps_option} gives {steps}"
  } else {
    "the most is {max_steps}"
  }

  "{given.join(" ")} needs at least {choices.fewest_steps(shape)} steps, but {allowed}"
}
