// Works out the boards that carry the wedges. These stand level, one for each straight piece of the
// turn's two sides, and are notched where each wedge's riser crosses them.
import ./boards { nearest_mm }
import ./geometry { Edge, Point }
import ./stair { Stair }

pub table Side | title: Str {
  outer        | "Outer"
  inner        | "Inner"
}

// A level cut that carries a wedge. `start` and `end` are from the board's lower end, on the face
// that's at the side of the stair, and `height` is from the lower subfloor.
pub data Notch { step: Int, start: Int, end: Int, height: Int } where start < end

pub data WedgeBoard { side: Side, title: Text, notches: List<Notch> } where not notches.is_empty()

pub fn WedgeBoard.length(self) -> Int { @notches[@notches.size - 1].end }

// The height of its top edge above the lower subfloor.
pub fn WedgeBoard.top(self) -> Int { @notches[@notches.size - 1].height }

// Enough to leave the throat below the lowest notch, unless the board meets the subfloor first.
pub fn WedgeBoard.depth(self, throat: Int) -> Int { @top() - max(@notches[0].height - throat, 0) }

// A straight piece of one side of the turn, where a board's face goes. It's parallel to a wall.
type Face { start: Point, end: Point } where start != end

fn Face.length(self) -> Int { (@end.x - @start.x).abs() + (@end.y - @start.y).abs() }

fn Face.direction(self) -> (Int, Int) { ((@end.x - @start.x).sign(), (@end.y - @start.y).sign()) }

// How far behind a nosing, toward the top of the stair, the point `distance` along this face is.
fn Face.behind(self, nosing: Edge, distance: Int) -> F64 {
  (dx, dy) = @direction()
  x = @start.x + dx * distance - nosing.inner.x
  y = @start.y + dy * distance - nosing.inner.y
  across_x = nosing.outer.x - nosing.inner.x
  across_y = nosing.outer.y - nosing.inner.y
  F64(x * across_y - y * across_x) / F64(across_x).hypot(F64(across_y))
}

fn end_of(edge: Edge, side: Side) -> Point {
  if side is :outer { edge.outer } else { edge.inner }
}

fn faces(stair: Stair, side: Side) -> List<Face> {
  var found = List<Face>()
  for span in stair.pitch {
    start = end_of(span.start, side)
    end = end_of(span.end, side)
    if span.step == 0 or stair.steps[span.step - 1].kind is not :wedge or start == end { continue }

    piece = Face { start, end }
    if found.last() is some(last) and last.direction() == piece.direction() {
      found[found.size - 1] = Face { start: last.start, end }
    } else {
      found.push(piece)
    }
  }

  found
}

// The outer side's boards from the bottom up, and then the inner side's.
pub fn wedge_boards(stair: Stair) -> List<WedgeBoard> {
  Side.all.flat_map(side => boards_on(stair, side))
}

fn boards_on(stair: Stair, side: Side) -> List<WedgeBoard> {
  setback = stair.job.setback()
  last_wedge = stair.layout.below + stair.layout.turn_treads()
  pieces = faces(stair, side)
  var found = List<WedgeBoard>(), step = stair.layout.below + 1
  for at, face in pieces {
    // The turn's boards reach from riser cut to riser cut, a setback behind the nosings.
    origin = if at == 0 { setback } else { 0 }
    end = face.length() + if at == pieces.size - 1 { setback } else { 0 }
    var notches = List<Notch>(), start = origin
    while start < end {
      // Near the pivot, risers can meet before they reach the side, so the next one to cross it
      // isn't always the next one up.
      next = List
        .filled_by(last_wedge - step, above => step + 1 + above)
        .filter_map(later => {
          (try riser_cut(face, stair.steps[later - 1].nosing, setback, start, end), later)
        })
        .min()

      (stop, next_step) = next else (end, step)
      if stop > start {
        height = stair.seat_height(step)
        notches.push(Notch { step, start: start - origin, end: stop - origin, height })
      }

      step = next_step
      start = stop
    }

    if not notches.is_empty() {
      found.push(WedgeBoard { side, title: "{side.title} {found.size + 1}", notches })
    }
  }

  found
}

// Where the riser that's `setback` behind a nosing crosses a face, between `start` and `end`. It's
// none if it doesn't cross there.
fn riser_cut(face: Face, nosing: Edge, setback: Int, start: Int, end: Int) -> Int? {
  at_start = face.behind(nosing, start) - F64(setback)
  at_end = face.behind(nosing, end) - F64(setback)
  if at_start >= 0.0 { return start }
  if at_end < 0.0 { return none }
  start + nearest_mm(F64(end - start) * at_start / (at_start - at_end))
}
