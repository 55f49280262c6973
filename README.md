# Staircase layout sheets

This program works out a straight or turning stair for a given space and ceiling opening. It's for a
carpentry instructor whose students need a correct drawing to check their own layouts against. You
enter the sizes, the thicknesses of the finishes and the class's limits. It prints the step heights
and the measurements for marking the notched side boards, and it draws the plan, the side view and
the boards. If no stair keeps your limits, it tells you which were broken.

## Running it
Build the program in the project's top folder, and give it a job:

    stet build
    tmp/main --height 2700 --floor-depth 250 --stair-width 900 \
      --length 3000 --width 2600 --opening-length 3000 --opening-width 2200 \
      --min-riser 150 --max-riser 200 --min-going 240 --max-going 320 --headroom 2000 \
      --lower-finish 15 --upper-finish 20 --tread 30 --riser-board 15 --nosing 25 \
      --out tmp/sheets

What it prints begins like this:

    All lengths are in millimeters.
    Stair        quarter turn with a landing, 900 wide
    Total rise   2705 between the finished floors
    Steps        15, of 180 to 181
    Going        270
    Landing      900 x 900
    Floor space  2830 x 2520, in 3000 x 2600
    Headroom     2040 at the least, and the limit is 2000

    STEPS
    Level is from the finished lower floor to the finished step.
    Seat is from the lower subfloor to the bare wood below the step.
    Step  Tread        Height  Level  Seat
    1     straight        180    180   165
    2     straight        181    361   346
    …

It also saves that text as `marks.txt` in `tmp/sheets`, with the drawings `plan.svg`, `side.svg` and
`boards.svg`, which are to scale on A3. Without `--out`, it only prints. `--help` lists every option.

## The words that it uses
- A *tread* is the board that you step on, and its *nosing* is its front edge. `--tread` is its
  thickness, and `--nosing` is how far it overhangs the upright board that closes the step.
- A *riser* is a step's height, and a *going* is its depth from nosing to nosing.
- A *flight* is a run of straight treads. A stair turns on a level *landing*, or on *wedges*, which
  are treads that narrow toward the inside of the turn.
- A *subfloor* is a bare floor, and a *finish* is the flooring or the tread that's laid on bare wood.
- A *seat* is the level cut in a side board that a tread rests on. A Seat figure is that cut's height
  above the lower subfloor.
- The *throat* is the wood that's left in a side board below its notches. It's 90 mm unless you give
  `--throat`.

## What to enter
Every length is in whole millimeters. `--height` is from subfloor to subfloor, before the finishes.

The space and the ceiling opening are measured from the corner where the stair arrives:

         corner                                  --length
            +---------------------------+--------+----+
     up <-- |        upper flight       |  turn  | :  |
            +---------------------------+--------+ :  |
            |                           | lower  | :  |
            |. . . the opening's edge . | flight |.:  |
            |                           +--------+    |
    --width +-----------------------------------------+

It takes the first shape that fits: `straight`, `quarter-landing`, `half-landing`, `quarter-wedges`
or `half-wedges`. `--shape` asks for one of them, and `--turn right` mirrors the plan.

A wedge's depth is measured where people walk: on an arc about the pivot that the nosings aim at,
which joins the middles of the two flights. The plan marks the pivot, and gives the arc's radius. If
a wedge has no seat on one side, or under 25 mm of it in all, a line below the WEDGE BOARDS table and
on `boards.svg` says so.

The seat of the last step but one has to meet the upper floor's edge. If it's at or below the floor's
underside, or above the upper subfloor, a line below the STEPS table and on `side.svg` says that it
needs other support. The stair is still offered.

If nothing fits, it saves nothing, and names the limits that each shape's nearest miss broke. Adding
`--shape straight` to the command above gives:

    stairs: no stair keeps every limit. These came nearest:
      straight stair, 14 steps: a length of 3160 is above --length 3000
    Nothing was saved, so any sheets in tmp/sheets are from an earlier run.

It exits with 0 for a stair, 1 for none, 2 for a wrong option, 3 if the output couldn't be written,
and 4 if a student's seats have a fault.

## Clear floor in front of step 1
That first stair ends 80 mm from the edge of the space. To keep room for getting onto it, give
`--clear-floor N`, from 1 to 100000. It's the least level distance from step 1's nosing, straight
ahead as you walk down, to the edge of the space, even if step 1 is a landing or a wedge:

| Stair | The edge that it faces |
|-|-|
| straight | the far end of `--length` |
| quarter turn | the far side of `--width` |
| half turn | the start of `--length` |

It's a limit like the others, also with a student's choices. Adding `--clear-floor 900` to the first
command finds a half turn with a landing. The plan dimensions its clear floor, and the text and the
sheets have this line:

    Clear floor  1016 in front of step 1, and the limit is 900

A half turn's treads may be deepened to leave that room, so give `--max-going` if they have a limit.

## Checking a student's layout
To get the sheets for the stair that a student drew, give any of their choices:

| Option | What it fixes |
|-|-|
| `--shape NAME` | one of the five shapes |
| `--steps N` | 1 to 100 steps, counting the one onto the upper floor |
| `--going N` | the depth of the straight treads, which the wedges follow |
| `--below N` | the number of straight treads below the turn, from 0. It rules out a straight stair |
| `--wedges N` | 3 or 4 to each quarter turn. It rules out shapes without wedges |

Only layouts with all of them count, and a choice never relaxes a limit. A shape that can't have
them is passed over, and it's a wrong option if that leaves none. With `--steps`, a refusal has a
line for each remaining shape even if the step heights are wrong, so one run shows every fault.

To check their marks, give `--seats` their Seat figures from the bottom up, for every step but the
last. That sets `--steps`, and has no other part in choosing the stair. It's a wrong option if it
disagrees with `--steps`, isn't 1 to 99 lengths, or leaves a finished step less than 1 high. Adding
`--seats 195,376,556,736,917,1097,1277,1458,1638,1818,1999,2179,2359,2540` to the first command ends
its text with:

    YOUR SEATS
    Off is your seat less the sheet's. Height is your step, with the finishes on.
    Step  Seat  Off  Height
    1      195   30     210
    …
    15    2700    0     150
    Assumed, so check against your plan: --shape quarter-landing --going 270 --below 6
    Wrong: steps of 150 to 210 differ by more than 1
    Wrong: a step 210 high is above --max-riser 200

It judges the offered plan with their seats and your finishes, so seats can be off and still pass.
Their steps have to be within a millimeter of each other, and keep `--min-riser`, `--max-riser`,
`--tread` and `--headroom`. After a fault the sheets are still saved, and `side.svg` shows each seat
that's off in red, with its Off. Pass or fail, that sheet has every line that follows the YOUR SEATS
table, and says that the headroom it shows is the offered stair's.

**It can't know what the student drew,** so the verdict only holds if their plan is the offered one.
The Assumed line lists each of `--shape`, `--going`, `--below` and `--wedges` that you didn't give,
with the offered stair's value. If the student's differs, give it and run again. The line leaves out
`--going` if there's no straight tread, `--below` if there's no turn, and `--wedges` if there are
none. With nothing to list, there's no line.

On a stair with no straight tread, `--going` still sets the depth of the wedges, which are made at
least that deep. The Assumed line won't remind you of it, so check the Wedges line against their plan.

## How sure it is
These are the main promises:
- **The steps are even.** It's proved, for every job, that their heights add up exactly to the total
  rise and differ by at most a millimeter. That's still so once the finishes are laid on the seats.
- **A stair that breaks one of your limits is never offered.** That's checked on every run. The check
  is proved to name every limit that a stair breaks and no other, each with the figure that you gave.
- **Your choices are kept.** It's proved that the offered layout has every choice that you gave. It's
  also proved that you aren't refused if such a layout fits, with the program's own step heights and
  wedges, and its treads at `--going` or else `--min-going`.
- **A student's seats are held to the same rules.** It's proved that they pass exactly when their
  finished steps differ by at most a millimeter and, on the offered plan, keep the limits on height
  and headroom.

The proofs are about the figures that the program works out. Reading your options is only tested, and
so are the marks for cutting the boards, the choice of the most comfortable stair, and the words,
tables, drawings and exit codes. The program checks a layout, and not the strength of the wood or a
building code.

### How far those promises go
The check on every run covers these things, for the stair that's offered:
- It keeps the limits on step height and depth, and its treads are inside the space. A landing counts
  as `--stair-width` deep, and isn't held to `--max-going`. It's proved that a wedge's depth on the
  walking line is held to your limits with no rounding error.
- It has any clear floor that you asked for. It's proved that you can then walk that far straight off
  either end of step 1's nosing, and still be in the space.
- It has its headroom all along the line of its nosings, across its whole width. That line starts on
  the floor one going in front of step 1, so the rest of the clear floor isn't checked for headroom.

The check takes the treads and the pivot where they were placed on the plan. Step 1's nosing is
proved to lie square across its flight. The rest of the placing is only tested, including the wedges'
angles and the walking line's radius.

The line of the nosings is proved to climb from the lower floor with no gap or jump, to pass over the
corners of a turn, and to meet every nosing at its step's level. For a student's seats, those are the
student's levels. Its levels between the nosings are only tested, and so is how far it carries on
down to a floor or landing.

The proof that you aren't refused covers layouts of up to 100 steps, and says that you get the shape
of one that fits or an earlier shape in the list. With `--shape`, only that shape counts. Without
`--going`, it also covers a half turn that needs deeper treads for its clear floor, and fits with the
shallowest that leave it. It's only tested that deeper treads help in no other case. The proof is
about the program's own step heights and wedges, so a student's stair that shares out the odd
millimeters differently may just fit and still be refused.

Seats are judged only on the offered plan. After a refusal, even by a millimeter, they aren't judged.

### What else is proved
- A verdict on seats names each limit on height or headroom that they break, and no other.
- The assumed choices are the offered stair's. A plan with as many steps that has them, and the ones
  that you gave, has the offered shape, depth of straight treads, place of turn and number of wedges.
  It's only tested that nothing more is listed.
- The clear floor is the exact distance from step 1's nosing to the edge that its shape faces, or 0
  past that edge.
- A wedge is listed as having no seat on a side exactly when no board there has a seat for it. It's
  listed as having under 25 exactly when its total there is 1 to 24, and one that's in neither list
  has at least 25. Working out the seats and adding them up are only tested.
- The offered stair's top seat is found to miss the upper floor exactly when it does. A student's own
  top seat isn't checked for that.

### What is only tested
These are tested on generated stairs of every shape, with many rises and finishes:
- The search finds the most comfortable layout, with its ties, or each shape's nearest miss. It's
  compared with trying every layout, with and without a student's choices and a clear floor.
- The marks on the flights' and the wedges' boards put each tread in its place. They leave the throat
  below it, unless a wedge board meets the subfloor first.
- The printed tables are read back and checked against each other.
- The drawings are measured at their stated scales, and the plan turns the way that you asked.
- The side view has the printed verdict, and never draws the upper floor's finish through a tread or
  a board. Its notes and the wedge boards' sizes stand clear, if they're set in Helvetica or Arial.

How far a stair misses a limit by is only tested. It's also only tested that a full disk, a kill, a
power cut or a second run never leaves the sheets of two stairs in one folder. An interrupted run can
leave empty ones, so run it again.

**The one-millimeter rule on a cut board.** The rule is exact for the Height and Level columns, and
for Seat once the finishes are on. Along and In, which are also the figures on `boards.svg`, are
rounded to a tenth of a millimeter. Each cut between them is tested to be within 0.15 mm of its
height or going, so the rule holds for steps that are measured to the nearest millimeter.
