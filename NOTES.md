# Notes

## Open questions
- **Should a half turn's nearest miss be shown with deeper treads, if those would leave its clear
  floor?** Here it's at `--going` or else `--min-going`, like every nearest miss. So it names
  `--clear-floor`, and not the limit that the deeper treads would break, such as `--length`.
- **Should the Assumed line give `--going` for a stair that's all wedges?** It doesn't, as there's no
  straight tread. But `--going` still sets the wedges' depth, so a student's may differ unremarked.

## Rules that must always hold
1. The step heights add up exactly to the total rise.
2. Once the finishes are on, no two steps differ in height by more than a millimeter, including the
   first and the last.
3. I'm never offered a stair that breaks a limit that I gave: step height, step depth, the space,
   clear floor or headroom.
4. When there's no stair, I'm told which limit was broken.
5. The stair only turns if it must or I ask it to, and I'm not refused while a stair of a known
   shape, with every choice that I gave and the program's own step heights, would fit.
6. A board that's cut to the marks carries the steps where the drawings show them.
7. I'm never offered a wedge that breaks my depth limits on the walking line.
8. On each side of the stair, every wedge has a seat or is named as having none, and never both.
9. An offered stair has every choice that I gave.
10. A student's seats pass exactly when their finished steps differ by at most a millimeter and, on
    the offered plan, break none of my limits. They aren't judged after a refusal, even one by a
    millimeter.
11. I'm never offered a stair with less clear floor than I asked for.
12. The Clear floor line gives the distance that I'd measure on the plan.
13. A verdict on seats names each choice that was assumed, and is the same in the text and on the
    side view.
14. I'm told exactly when the top seat misses the upper floor, or a wedge has under 25 of seat on a
    side.
15. Every wedge board's size on `boards.svg` can be read.

## Other rules
- `--height` is from subfloor to subfloor. The total rise is that, plus the upper floor's finish,
  less the lower floor's.
- The space and the opening are rectangles that share the corner where the stair arrives.
- The space is the floor that the stair itself may cover. Only `--clear-floor` keeps room in it for
  stepping off.
- The clear floor is 0 if step 1's nosing is past the edge that it faces. Exactly `--clear-floor` is
  enough.
- Deeper treads leave more clear floor if a half turn's upper flight is the longer one. So without
  `--going`, they're made as deep as that takes, even past the ideal stride, within the other limits.
- The Clear floor line follows Floor space, and a nearest miss names it after the space and before
  headroom. On the plan, its dimension is inside the space's, which moves out a row.
- The turn's frame is only sketched.
- A cut board is judged to the nearest millimeter.
- Of a shape's layouts that fit, it takes the one whose rise is nearest 175 mm and whose two rises
  and a going are nearest 630, rounding each down and adding the two differences. A tie goes to
  fewer wedges, then to flights of more even length, then to fewer steps, and then to the lower turn.
- A shape's nearest miss is the layout with my choices, at `--going` or else `--min-going`, that
  breaks the fewest limits, and then by the fewest millimeters in all. If the turn and `--below`
  need more steps than the limits on height allow, it has the fewest steps that hold them.
- Without `--steps`, if no number of steps keeps the limits on height, the refusal names no shape.
  It gives the nearest numbers that can hold `--below` and `--wedges`, with the limits on height
  that they break, and any limit that straight treads of `--going` break.
- A shape that would need over 100 steps for my choices is passed over.
- A stair has at most 100 steps, and no length that's entered is above 100 m.
- The last step is onto the upper floor. Its riser is fixed to the opening's edge.
- The side view never draws the upper floor's finish through a tread or a side board. If it's thicker
  than the last step is high, the part that juts over the stair stops on the tread below.
- Headroom is measured straight up from the line of the nosings, or from a landing, to the ceiling
  outside the opening. That line carries on down to the floor or the landing, one going in front of
  a flight's first step, or at the landing's far side if that's nearer. Nothing above the upper
  floor is checked.
- A measurement that isn't whole is rounded against the stair, so it never hides a broken limit.
- The depth limits apply only to the treads that a stair has. So one with no straight tread can be
  offered with any `--going`, and its headroom is measured as if that were at least `--min-going`.
- A landing is as deep as the stair is wide. `--min-going` applies to it, but `--max-going` doesn't.
- A quarter turn has three wedges of 30°, or four of 22.5°. Their nosings aim at the pivot, and each
  end of one is placed at the nearest millimeter along its side.
- The walking line follows the middle of each flight, and rounds the wedges as an arc about the
  pivot. Its radius is half of `--stair-width`, plus the gap from the pivot to the inner side. The
  plan draws it as the UP line, marks the pivot and gives the radius.
- A wedge's depth is that arc's chord across its exact angle. It's held to `--min-going` and
  `--max-going`, and is rounded down on the Wedges line.
- A stair is still offered if its walking line leaves the treads, as it does at the inner corner
  once the gap is over about 1.2 times `--stair-width`.
- The side view shows a wedge at its depth, and not at the length of its arc.
- The gap is the smallest whole one that makes the wedges as deep as the straight treads, and keeps
  `--narrow-end` between their placed inner ends. That's 50 mm unless it's given.
- A step has to be higher than `--tread` is thick.
- The upper flight's boards stand on the turn's frame, which has to carry on below their feet.
- A wedge board stops at the lower subfloor, even if that leaves less than `--throat` below a seat.
- A turn's first wedge has any part of a board that no later riser has crossed. Each other part
  carries the highest wedge whose riser has crossed it. So a wedge can have no seat on the inner
  side, if the risers are set back by more than its narrow end, or if it comes to a point. A stair
  that's only a millimeter or two wide can lose outer seats too, since rounding turns its nosings.
  Either stair is still offered.
- The wedges with no seat on a side are listed from the bottom up, straight after the WEDGE BOARDS
  table and on `boards.svg`. Then come those whose rows on a side add up to 1 to 24. In each pair the
  outer side's line comes first, and a side that has none has no line.
- A flight's board is sized by rounding up, which can add a millimeter to a size that's exactly whole.
- A run that fails or is killed while saving can leave empty sheets, but never those of two stairs.
  Runs that save to the same folder take turns.
- A refusal touches no file and makes no folder. With `--out`, it ends by saying that any sheets in
  that folder are from an earlier run.
- `--seats` is lengths of 1 to 100000 with only commas between them. A wrong `--seats` is reported
  even if no stair would fit.
- A student's first step is measured from the finished lower floor, and their last to the finished
  upper floor. A "Wrong:" line gives the worst figure for its limit.
- `side.svg` draws a student's seats in red only after a fault, and not if they're off but pass. The
  rest of it, including its headroom, is the offered stair's.
- Notes go between a drawing and its title block, clear of it and of each other. The drawing takes a
  smaller scale if they need the room. On `side.svg`, a verdict is in red only after a fault.
- Output that couldn't be written exits with 3, even if the seats have a fault.
