// An A3 drawing sheet, as SVG. Its units are millimeters, so it's to scale when printed at 100%.
import markup

const style: Html = embed "style.html"

// A place on the paper, from its top left corner.
pub data Spot { x: F64, y: F64 }

pub fn Spot.moved(self, x: F64, y: F64) -> Spot { Spot { x: @x + x, y: @y + y } }

// A rectangle, either on the paper or in the building.
pub data Area { left: F64, right: F64, low: F64, high: F64 }

// Down the paper come the drawing, its notes and the title block. Each is placed from the next.
const title_block_top = 257.0
const last_note = title_block_top - 5.0
const note_spacing = 4.5
const gap_above_notes = 4.0

// A drawing, with its labels and dimensions, lies between this and `drawing_bottom`.
pub const drawing_top = 14.0

// Every drawing leaves room for one line of notes, and gives up more if there are more.
pub fn drawing_bottom(note_lines: Int) -> F64 {
  last_note - note_spacing * F64(max(note_lines - 1, 0)) - gap_above_notes
}

// The paper for a view of the stair. It leaves room at the sides for dimensions, and as much
// `above` and `below` as the view asks for.
pub fn view_area(above: F64, below: F64, note_lines: Int) -> Area {
  Area {
    left: 45.0,
    right: 375.0,
    low: drawing_top + above,
    high: drawing_bottom(note_lines) - below,
  }
}

// The largest of the usual scales at which `subject` fits in `paper`, as the n of 1:n.
pub fn scale_to_fit(subject: Area, paper: Area) -> Int {
  across = (subject.right - subject.left) / (paper.right - paper.left)
  down = (subject.high - subject.low) / (paper.high - paper.low)
  var tens = 1
  loop {
    for scale in [5 * tens, 10 * tens, 20 * tens, 25 * tens] {
      if F64(scale) >= across and F64(scale) >= down { return scale }
    }

    tens *= 10
  }
}

// Maps the building onto the paper.
pub type View { pub readonly scale: Int, origin: Spot, y_is_up: Bool }

// Puts the middle of `subject` in the middle of `paper`.
pub fn View.new(subject: Area, paper: Area, scale: Int, y_is_up: Bool = true) -> View {
  unmoved = View { scale, origin: Spot { x: 0.0, y: 0.0 }, y_is_up }
  middle = unmoved.at((subject.left + subject.right) / 2.0, (subject.low + subject.high) / 2.0)
  origin = Spot {
    x: (paper.left + paper.right) / 2.0 - middle.x,
    y: (paper.low + paper.high) / 2.0 - middle.y,
  }

  View { scale, origin, y_is_up }
}

pub fn View.at(self, x: F64, y: F64) -> Spot {
  @origin.moved(x / F64(@scale), (if @y_is_up { -y } else { y }) / F64(@scale))
}

// The same view, moved across so that the building's x of 0 is at the paper's `x`.
pub fn View.starting_at(self, x: F64) -> View { View { ..self, origin: Spot { ..@origin, x } } }

pub fn View.rectangle(self, left: F64, right: F64, low: F64, high: F64) -> List<Spot> {
  [@at(left, low), @at(right, low), @at(right, high), @at(left, high)]
}

// Each `look` below is one or more SVG classes, with spaces between. Most have a rule in
// style.html. "label", "tick", "border" and "pivot" have none, so they're drawn as plain text or
// lines, and only say what a part is.
pub type Sheet { parts: List<Html> }

pub fn Sheet.new() -> Sheet { Sheet { parts: [] } }

fn number(value: F64) -> Text { value.to_fixed(2) }

fn points(spots: [Spot]) -> Text {
  spots.map(spot => "{number(spot.x)},{number(spot.y)}").join(" ")
}

pub fn Sheet.line(edit self, look: Str, spots: [Spot]) {
  @parts.push("<polyline class='{look}' points='{points(spots)}'/>\n")
}

pub fn Sheet.shape(edit self, look: Str, spots: [Spot]) {
  @parts.push("<polygon class='{look}' points='{points(spots)}'/>\n")
}

pub fn Sheet.circle(edit self, look: Str, at: Spot, radius: F64) {
  @parts.push(
    "<circle class='{look}' cx='{number(at.x)}' cy='{number(at.y)}' r='{number(radius)}'/>\n"
  )
}

// The length on the paper that a label needs.
pub fn text_width(words: Str) -> F64 { 1.6 * F64(words.size) }

// Upright text reads from the bottom of the sheet to the top.
pub fn Sheet.text(edit self, look: Str, at: Spot, words: Str, is_upright: Bool = false) {
  placement = "translate({points([at])})" + if is_upright { " rotate(-90)" } else { "" }
  @parts.push("<text class='{look}' transform='{placement}' dy='0.35em'>{words}</text>\n")
}

// Dimensions the width from `a` to `b`, on a line at the paper's `y`. The label is `shift` along
// that line from its middle.
pub fn Sheet.width_dimension(
  edit self,
  a: Spot,
  b: Spot,
  y: F64,
  label: Str,
  look: Str = "label",
  shift: F64 = 0.0,
) {
  @dimension(a, b, Spot { x: a.x, y }, Spot { x: b.x, y })
  @text(look, Spot { x: (a.x + b.x) / 2.0 + shift, y: y - 2.3 }, label)
}

// The same for the height, on a line at the paper's `x`.
pub fn Sheet.height_dimension(
  edit self,
  a: Spot,
  b: Spot,
  x: F64,
  label: Str,
  look: Str = "label",
  shift: F64 = 0.0,
) {
  @dimension(a, b, Spot { x, y: a.y }, Spot { x, y: b.y })
  @text(look, Spot { x: x - 2.3, y: (a.y + b.y) / 2.0 + shift }, label, is_upright: true)
}

fn Sheet.dimension(edit self, a: Spot, b: Spot, start: Spot, end: Spot) {
  @line("thin", [a, start, end, b])
  for tick in [start, end] {
    @line("tick", [tick.moved(-1.0, 1.0), tick.moved(1.0, -1.0)])
  }
}

// A line of explanation, or a warning in red. It has half of the sheet's width.
pub data Note { words: Text, is_warning: Bool = false }

// Two columns of notes, which each end just above the title block.
pub fn Sheet.notes(edit self, left: [Note], right: [Note] = []) {
  for (x, column) in [(16.0, left), (215.0, right)] {
    for at, note in column {
      spot = Spot { x, y: last_note - note_spacing * F64(column.size - 1 - at) }
      @text(if note.is_warning { "left alert-label" } else { "left" }, spot, note.words)
    }
  }
}

// Adds the border and the title block, which lists `figures` in columns of four.
pub fn Sheet.finish(take self, title: Str, scale: Str, figures: [(Text, Text)]) -> Text {
  @line("border", [Spot { x: 10.0, y: title_block_top }, Spot { x: 410.0, y: title_block_top }])
  @text("title", Spot { x: 16.0, y: title_block_top + 10.0 }, title)
  @text("left", Spot { x: 16.0, y: title_block_top + 18.5 }, "Scale {scale} on A3")
  @text("left", Spot { x: 16.0, y: title_block_top + 24.0 }, "All lengths are in millimeters")
  for at, (name, value) in figures {
    spot = Spot { x: 125.0 + 135.0 * F64(at / 4), y: title_block_top + 7.0 + 5.5 * F64(at % 4) }
    @text("right", spot, "{name}:")
    @text("left", spot.moved(2.0, 0.0), value)
  }

  page: Html = """
    <svg xmlns="http://www.w3.org/2000/svg" width="420mm" height="297mm" viewBox="0 0 420 297">
    <title>{title}</title>
    {style}<rect class="paper" width="420" height="297"/>
    <rect x="10" y="10" width="400" height="277"/>
    {@parts}</svg>

    """
  page.xml()
}
