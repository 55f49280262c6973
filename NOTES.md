# Notes

## Rules that must always hold
1. The step heights add up exactly to the total rise. Once the finishes are on, no two differ by more
   than a millimeter, including the first and the last.
2. I'm never offered a stair that breaks a limit that I gave: step height, step depth (a wedge's on
   the walking line), the space, clear floor or headroom. When there's no stair, I'm told which limit
   was broken.
3. An offered stair has every choice that I gave, and only turns if it must or I ask it to. I'm not
   refused while a stair of a known shape, with those choices and the program's own step heights,
   would fit.
4. The figures agree with the drawings. A board that's cut to the marks carries the steps where
   they're shown, and the Clear floor line gives the distance that I'd measure on the plan.
5. I'm told that a step needs other support exactly when it's the top seat and misses the upper
   floor, or it's a wedge with under 25 of seat on a side. On each side, a wedge has a seat or is
   named as having none, and never both.
6. A student's seats pass exactly when their finished steps differ by at most a millimeter and, on
   the offered plan, break none of my limits. They aren't judged after a refusal, even one by a
   millimeter.
7. A verdict on seats names each choice that was assumed, and is the same in the text and on the
   side view.
8. Every wedge board's size on `boards.svg` can be read.

## Other rules

### Measuring a stair
- The total rise is `--height`, plus the upper floor's finish, less the lower floor's.
- A stair has at most 100 steps, and no length that's entered is above 100 m. A shape that would need
  more steps for my choices is passed over.
- The last step's riser is fixed to the opening's edge.
- A step has to be higher than `--tread` is thick.
- The space is a rectangle of floor that the stair itself may cover to its edges. The opening is a
  rectangle too.
- Headroom is measured straight up from the line of the nosings, or from a landing, to the ceiling
  outside the opening. That line carries on down to a landing one going in front of the upper
  flight, or at the landing's far side if that's nearer. Nothing above the upper floor is checked.
- A measurement that isn't whole is rounded against the stair, so it never hides a broken limit.
- The depth limits apply only to the treads that a stair has. So `--going` itself isn't held to them
  if there's no straight tread, and headroom is then measured as if it were at least `--min-going`.

### Wedges
- A quarter turn has three wedges of 30°, or four of 22.5°. Each end of a nosing is placed at the
  nearest millimeter along its side.
- The walking line's radius is half of `--stair-width`, plus the gap from the pivot to the inner side.
- That gap is the smallest whole one that makes the wedges as deep as the going, and keeps
  `--narrow-end` between their placed inner ends. That's 50 mm unless it's given.
- A wedge's depth is the walking line's chord across its exact angle. It's rounded down on the
  Wedges line.
- The walking line may leave the treads, as it does at the inner corner once the gap is over about
  1.2 times `--stair-width`.

### Choosing and refusing
- Of a shape's layouts that fit, it takes the one whose rise is nearest 175 mm and whose two rises
  and a going are nearest 630, rounding each down and adding the two differences. A tie goes to
  fewer wedges, then to flights of more even length, then to fewer steps, and then to the lower turn.
- Deeper treads leave more clear floor if a half turn's upper flight is the longer one. So without
  `--going`, they're made as deep as that takes, even past the ideal stride, within the other limits.
- A shape's nearest miss is the layout with my choices that breaks the fewest limits, and then by
  the fewest millimeters in all. It's at `--going` or else `--min-going`, even for a half turn whose
  clear floor needs deeper treads. If the turn and `--below` need more steps than the limits on
  height allow, it has the fewest steps that hold them.
- Without `--steps`, if no number of steps keeps the limits on height, the refusal names no shape.
  It gives the nearest numbers that can hold `--below` and `--wedges`, with the limits on height
  that they break, and any limit that straight treads of `--going` break.

### Boards
- A flight's board is sized by rounding up, which can add a millimeter to a size that's exactly whole.
- The upper flight's boards stand on the turn's frame, which has to carry on below their feet. That
  frame is only sketched.
- A wedge board stops at the lower subfloor, even if that leaves less than `--throat` below a seat.
- A turn's first wedge has any part of a board that no later riser has crossed. Each other part
  carries the highest wedge whose riser has crossed it. So a wedge can have no seat on the inner
  side, if the risers are set back by more than its narrow end, or if it comes to a point. A stair
  that's only a millimeter or two wide can lose outer seats too, since rounding turns its nosings.

### A student's seats
- `--seats` is lengths of 1 to 100000 with only commas between them. A wrong `--seats` is reported
  even if no stair would fit.
- A student's first step is measured from the finished lower floor, and their last to the finished
  upper floor. A "Wrong:" line gives the worst figure for its limit.
- On `side.svg`, their seats are drawn, and the verdict is in red, only after a fault. The rest of
  that sheet is the offered stair's.

### The text and the sheets
- The Clear floor line follows Floor space, and a nearest miss names it after the space and before
  headroom. On the plan, its dimension is inside the space's, which moves out a row.
- The wedges with no seat on a side are listed from the bottom up, and then those with under 25. In
  each pair the outer side's line comes first, and a side that has none has no line.
- The plan draws the walking line as the UP line. The side view is unrolled along it, but shows a
  wedge at its depth, and not at the length of its arc.
- If the upper floor's finish is thicker than the last step is high, the side view stops the part
  that juts over the stair on the tread below.
- Notes go between a drawing and its title block, clear of it and of each other. The drawing takes a
  smaller scale if they need the room.

### Saving
- Runs that save to the same folder take turns.
- A refusal touches no file and makes no folder. It only says that nothing was saved if there's an
  `--out`.
- Output that couldn't be written exits with 3, even if the seats have a fault.
