// Reads the program's output back as a student would, so that tests can check what's on the page.
import ./sheet { Area, Spot }

// What's below each printed `header`, as far as a blank line. Cells are two or more spaces apart.
fn sections(printed: Str, header: [Text]) -> List<List<List<Text>>> {
  printed.split_text("\n\n").list().filter_map(section => {
    rows = section.lines().map(cells)
    start = try rows.find_where(row => row == header)
    copy rows[start + 1..]
  })
}

// A table ends at the first line that isn't in columns.
fn table_size(rows: [List<Text>]) -> Int { rows.find_where(row => row.size == 1) else rows.size }

// The rows of each printed table whose header is `header`.
pub fn tables(printed: Str, header: [Text]) -> List<List<List<Text>>> {
  sections(printed, header).map(rows => copy rows[..table_size(rows)])
}

// The lines that come straight after such a table.
pub fn lines_after(printed: Str, header: [Text]) -> List<Text> {
  sections(printed, header).flat_map(rows => rows[table_size(rows)..].map(row => row.join("  ")))
}

pub const steps_header: List<Text> = ["Step", "Tread", "Height", "Level", "Seat"]
pub const wedges_header: List<Text> = ["Board", "Step", "From", "To", "Seat"]
pub const seats_header: List<Text> = ["Step", "Seat", "Off", "Height"]

fn cells(line: Str) -> List<Text> {
  line.split_text("  ").filter(cell => not cell.is_blank()).map(cell => "{cell.trim()}")
}

// What's printed beside a name in the summary at the top.
pub fn figure(printed: Str, name: Str) -> Text? {
  (summary, _) = printed.cut_text("\n\n")
  row = try summary.lines().map(cells).first_where(each => each[0] == name)
  row[1]
}

pub fn number(cell: Str) -> Int { cell.to_int() else panic("{cell} is a whole number") }

pub fn decimal(cell: Str) -> F64 { cell.to_float() else panic("{cell} is a number") }

// The text between `before` and the next `after`.
fn between(text: Str, before: Str, after: Str) -> Str {
  (_, some(rest)) = text.cut_text(before) else panic("{text} has {before}")
  rest.cut_text(after).0
}

fn spot(pair: Str) -> Spot {
  [x, y] = pair.split(',').filter_map(part => part.to_float()) else panic("{pair} is a spot")
  Spot { x, y }
}

// The points of each element that begins with one of `starts`, in the order that they're drawn.
fn paths(svg: Str, starts: [Text]) -> List<List<Spot>> {
  svg.lines()
    .filter(line => starts.any(start => line.starts_with(start)))
    .map(line => between(line, "points='", "'").words().map(pair => spot(pair)))
}

pub fn outlines(svg: Str, looks: [Text]) -> List<List<Spot>> {
  paths(svg, looks.map(look => "<polygon class='{look}'"))
}

pub fn lines(svg: Str, look: Str) -> List<List<Spot>> { paths(svg, ["<polyline class='{look}'"]) }

// The smallest rectangle around some spots. The paper's y runs down, so `low` is its top.
pub fn bounds(spots: [Spot]) -> Area {
  xs = spots.map(at => at.x).sorted_by(x => x)
  ys = spots.map(at => at.y).sorted_by(y => y)
  Area { left: xs[0], right: xs[xs.size - 1], low: ys[0], high: ys[ys.size - 1] }
}

pub data Label { look: Text, at: Spot, words: Text, is_upright: Bool }

pub fn labels(svg: Str) -> List<Label> {
  svg.lines().filter(line => line.starts_with("<text ")).map(line => {
    Label {
      look: between(line, "class='", "'"),
      at: spot(between(line, "translate(", ")")),
      words: between(line, ">", "<").replace("&#39;", "'"),
      is_upright: line.contains("rotate(-90)"),
    }
  })
}

pub fn words_of(found: [Label]) -> List<Text> { found.map(label => label.words) }

// What each label on a sheet says, in the order that they're drawn.
pub fn wording(svg: Str) -> List<Text> { words_of(labels(svg)) }

// The width of a character in Helvetica or Arial, as a share of the font's size and rounded up.
fn character_width(character: Char) -> F64 {
  match character {
    ' ' | '.' | ',' | ':' | '\'' | '/' | 'i' | 'l' | 'f' | 't' => 0.28
    '-' | 'r' => 0.34
    'A'..='Z' | 'm' | 'w' => 0.95
    else => 0.56
  }
}

// The paper that a label covers, going by style.html.
pub fn Label.area(self) -> Area {
  looks = @look.words().list()
  size = match @look {
    "title" => 7.0
    "heading" => 3.6
    else => if @look == "level" or looks.has("small") { 2.6 } else { 3.2 }
  }

  var length = 0.0
  for character in @words.chars { length += size * character_width(character) }
  if looks.any(look => look is "title" | "heading" | "alert-label") { length *= 1.1 }  // It's bold.
  start = match looks[0] {
    "left" | "title" | "heading" => 0.0
    "right" | "level" => -length
    else => -length / 2.0
  }

  corners = [(start, -size / 2.0), (start + length, size / 2.0)]
  bounds(corners.map(((x, y)) => if @is_upright { @at.moved(y, -x) } else { @at.moved(x, y) }))
}

pub fn overlap(a: Area, b: Area) -> Bool {
  a.left < b.right and b.left < a.right and a.low < b.high and b.low < a.high
}

// The words of each of these labels that leaves the drawing's frame, or comes into the rectangle
// around another label, a shape or a line.
pub fn obscured(svg: Str, wanted: [Label]) -> List<Text> {
  written = labels(svg).map(label => label.area())
  drawn = paths(svg, ["<polygon ", "<polyline "]).map(path => bounds(path))
  words_of(wanted.filter(label => {
    area = label.area()
    is_framed = area.left > 10.0 and area.right < 410.0 and area.low > 10.0 and area.high < 257.0
    not is_framed
      or written.count(other => overlap(area, other)) > 1
      or drawn.any(other => overlap(area, other))
  }))
}

// Measures a drawing at the scale that it states. `y_sign` is -1 if y runs up the paper.
pub data Ruler { origin: Spot, scale: Int, y_sign: F64 = 1.0 }

pub fn stated_scale(svg: Str) -> Int { number(between(svg, ">Scale 1:", " on A3")) }

// Where a spot is in the building.
pub fn Ruler.place(self, at: Spot) -> (F64, F64) {
  ((at.x - @origin.x) * F64(@scale), (at.y - @origin.y) * @y_sign * F64(@scale))
}

// Whether the spots are at these places in the building. A sheet's numbers are rounded to a
// hundredth of a millimeter, and the origin is one of them.
pub fn Ruler.finds(self, spots: [Spot], places: [(F64, F64)]) -> Bool {
  spots.size == places.size and every at in 0..spots.size {
    (spots[at].x - @origin.x - places[at].0 / F64(@scale)).abs() < 0.0101
      and (spots[at].y - @origin.y - @y_sign * places[at].1 / F64(@scale)).abs() < 0.0101
  }
}

// The same, for their heights alone.
pub fn Ruler.finds_levels(self, spots: [Spot], levels: [F64]) -> Bool {
  @finds(spots.map(at => Spot { ..at, x: @origin.x }), levels.map(level => (0.0, level)))
}

pub fn rectangle(left: F64, right: F64, low: F64, high: F64) -> List<(F64, F64)> {
  [(left, low), (right, low), (right, high), (left, high)]
}

// The two spots that a dimension with this label measures between. Its line and its two ticks come
// just before the label.
pub fn dimensions(svg: Str, words: Str) -> List<List<Spot>> {
  elements = svg.lines()
  var found = List<List<Spot>>()
  for at, element in elements {
    if element.ends_with(">{words}</text>") and lines(elements[at - 3], "thin") is [path] {
      found.push([path[0], path[3]])
    }
  }

  found
}

// Whether all the shapes and lines are inside the border, and above the title block.
pub fn is_on_the_paper(svg: Str) -> Bool {
  paths(svg, ["<polygon ", "<polyline "])
    .all(path => path.all(at => 10.0 <= at.x <= 410.0 and 10.0 <= at.y <= 257.0))
}

// How many quarter turns to the left someone makes along a plan's walking line. The paper's y runs
// down, so a turn to the left is a negative angle.
pub fn left_turns(plan: Str) -> Int {
  [path] = lines(plan, "walk") else panic("there's one walking line")
  var angle = 0.0
  for at in 2..path.size {
    (ax, ay) = (path[at - 1].x - path[at - 2].x, path[at - 1].y - path[at - 2].y)
    (bx, by) = (path[at].x - path[at - 1].x, path[at].y - path[at - 1].y)
    angle -= (ax * by - ay * bx).atan2(ax * bx + ay * by)
  }

  (angle / 90.0.to_radians()).round().to_int() else panic("an angle is finite")
}
