// The parts of a layout that a student has already chosen. The comments beside the fields are the
// command's help.
import cli
import ./job { Length }
import ./rise { StepCount, max_steps }
import ./stair { Fan, Layout, Shape }

// The turn and the step onto the upper floor take at least two steps.
type Below = Int where 0 <= it <= max_steps - 2, "has to be from 0 to 98"
type Wedges = Int where 3 <= it <= 4, "has to be 3 or 4"

pub data Choices {
  shape: Shape? = none,      // try only this shape
  steps: StepCount? = none,  // choice: the number of steps, with the one onto the upper floor
  going: Length? = none,     // choice: the depth of the straight treads
  below: Below? = none,      // choice: the number of straight treads below the turn
  wedges: Wedges? = none,    // choice: 3 or 4 wedges to each quarter turn
}

pub Choices is cli.Cli { shape as "--shape" }

pub spec fn has_choices(layout: Layout, choices: Choices) -> Bool {
  (if choices.shape is some(shape) { layout.shape == shape })
    and (if choices.steps is some(steps) { layout.count == steps })
    and (if choices.going is some(going) { layout.going == going })
    and (if choices.below is some(below) { layout.shape.quarters > 0 and layout.below == below })
    and (if choices.wedges is some(wedges) {
      layout.shape.has_wedges
        and wedges == match layout.fan {
          :three => 3
          :four => 4
        }
    })
}

pub fn Choices.allow(self, layout: Layout) -> Bool {
  claim result == has_choices(layout, self)

  @suit(layout.shape)
    and layout.count == (@steps else layout.count)
    and layout.going == (@going else layout.going)
    and layout.below == (@below else layout.below)
    and layout.fan.wedges == (@wedges else layout.fan.wedges)
}

// Whether a shape is any that's chosen, and has the turn and the wedges that the choices are about.
pub fn Choices.suit(self, shape: Shape) -> Bool {
  shape == (@shape else shape)
    and (@below is none or shape is not :straight)
    and (@wedges is none or shape.has_wedges)
}

// Whether they give a turn's place or its wedges. A shape alone doesn't.
pub fn Choices.describe_a_turn(self) -> Bool { @below is not none or @wedges is not none }

fn Choices.smallest_fan(self) -> Fan {
  if @wedges == 4 { :four } else { :three }
}

// The treads below the turn, the turn itself, and the step onto the upper floor.
pub fn Choices.fewest_steps(self, shape: Shape) -> Int {
  (@below else 0) + shape.turn_treads(@smallest_fan()) + 1
}

// The layout whose turn is as low and as small as the choices allow.
pub fn Choices.lowest_turn(self, shape: Shape, count: StepCount, going: Length) -> Layout {
  Layout { shape, count, going, below: @below else 0, fan: @smallest_fan() }
}

// The shapes that can have the choices, in the order that they're preferred.
pub fn Choices.shapes(self) -> List<Shape> {
  claim every shape in result { shape == (@shape else shape) }
  claim every layout: Layout {
    if has_choices(layout, self) and layout.above() >= 0 { result.has(layout.shape) }
  }

  Shape.all.filter(shape => @suit(shape) and @fewest_steps(shape) <= (@steps else max_steps))
}

// A choice that the program made, because it wasn't given.
pub type Assumption = shape(Shape) | going(Length) | below(Int) | wedges(Int)

spec fn Assumption.is_true_of(self, layout: Layout) -> Bool {
  match self {
    :shape(shape) => layout.shape == shape
    :going(going) => layout.going == going
    :below(below) => layout.below == below
    :wedges(wedges) => layout.fan.wedges == wedges
  }
}

// What the offered layout adds to the choices, leaving out any part that it doesn't have.
pub fn Choices.assumed(self, offered: Layout) -> List<Assumption> {
  claim every assumption in result { assumption.is_true_of(offered) }

  // A student who finds them all true of their own plan has drawn the one that was judged.
  claim every drawn: Layout {
    if has_choices(offered, self)
        and has_choices(drawn, self)
        and drawn.count == offered.count
        and every assumption in result { assumption.is_true_of(drawn) } {
      drawn.shape == offered.shape
        and (drawn.count <= drawn.turn_treads() + 1 or drawn.going == offered.going)
        and (drawn.shape.quarters == 0 or drawn.below == offered.below)
        and drawn.turn_treads() == offered.turn_treads()
    }
  }

  var made = List<Assumption>()
  if @shape is none { made.push(:shape(offered.shape)) }
  if @going is none and offered.has_straight_tread() { made.push(:going(offered.going)) }
  if @below is none and offered.shape is not :straight { made.push(:below(offered.below)) }
  if @wedges is none and offered.shape.has_wedges { made.push(:wedges(offered.fan.wedges)) }
  made
}
