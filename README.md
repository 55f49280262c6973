# Staircase layout sheets

Works out a straight or turning stair for an opening. It prints the step heights and the running
measurements for the notched side boards, and draws the plan, the side view and the boards.

    stet build
    tmp/main --height 2700 --floor-depth 250 --stair-width 900 \
      --length 3000 --width 2600 --opening-length 3000 --opening-width 2200 \
      --min-riser 150 --max-riser 200 --min-going 240 --max-going 320 --headroom 2000 \
      --lower-finish 15 --upper-finish 20 --tread 30 --riser-board 15 --nosing 25 \
      --out tmp/sheets

That finds a quarter turn with a landing and 15 steps. It saves `plan.svg`, `side.svg` and
`boards.svg`, which are to scale on A3, and the printed text as `marks.txt`. Without `--out`, it only
prints. `--help` lists every option.

## What to enter
Every length is in whole millimeters. A *riser* is a step's height, and a *going* is its depth from
nosing to nosing. `--height` is from subfloor to subfloor, before the finishes.

The space and the ceiling opening are measured from the corner where the stair arrives:

         corner                                  --length
            +---------------------------+--------+----+
     up <-- |        upper flight       |  turn  | :  |
            +---------------------------+--------+ :  |
            |                           | lower  | :  |
            |. . . the opening's edge . | flight |.:  |
            |                           +--------+    |
    --width +-----------------------------------------+

It takes the first shape that fits: `straight`, `quarter-landing`, `half-landing`, `quarter-wedges`
or `half-wedges`. `--shape` asks for one of them, and `--turn right` mirrors the plan.

A wedge's depth is measured where people walk: on an arc about the pivot that the nosings aim at,
which joins the middles of the two flights. The plan marks the pivot, and gives the arc's radius. If
a wedge has no seat on one side, a line below the WEDGE BOARDS table and on `boards.svg` says so.

If nothing fits, it saves nothing, and names the limits that each shape's nearest miss broke. Adding
`--shape straight` to the command above gives:

    stairs: no stair keeps every limit. These came nearest:
      straight stair, 14 steps: a length of 3160 is above --length 3000
    Nothing was saved, so any sheets in tmp/sheets are from an earlier run.

It exits with 0 for a stair, 1 for none, 2 for a wrong option, and 3 if the output couldn't be
written.

## How sure it is
**Proved,** for every job:
- The step heights add up exactly to the total rise, and differ by at most a millimeter.
- They still differ by at most a millimeter when they're worked out from the bare seats, with each
  floor's and tread's finish laid on top.
- The check of a stair names every limit that it breaks and no other, each with the figure that you
  gave. How far the stair missed by, and the refusal's words, are only tested.
- That check holds a wedge's exact chord on the walking line to your limits, with no rounding error.
- On each side, the list of wedges with no seat has just those that no board there carries. Printing
  that list, and its order, are only tested.
- If any layout of up to 100 steps fits with its treads at `--min-going`, you aren't refused, and
  you get that shape or one that's earlier in the list. With `--shape`, only that shape counts. That
  deeper treads never fit where those don't is only tested.

**Checked on every run,** by that proved check, for the stair that's offered:
- It keeps the limits on step height and depth, and its treads are inside the space.
- It has its headroom at every point of the line of its nosings, across its whole width. That line
  is proved to climb from the lower floor with no gap or jump, to meet every nosing at its step's
  level, and to pass over every corner of a turn.

The check takes the treads and the pivot where they were placed on the plan. Placing them is only
tested, including the wedges' angles and the walking line's radius. So are the levels of the line
between the nosings, and the length of its stride down to a floor or landing.
The check takes a landing to be as deep as `--stair-width`, and doesn't hold it to `--max-going`.

**Only tested,** on generated stairs of every shape, with many rises and finishes:
- The search finds the most comfortable layout, with its ties, or each shape's nearest miss. It's
  compared with trying every layout.
- The marks on the flights' and the wedges' boards, and the throat below them.
- The printed tables, which are read back and checked against each other.
- The drawings, which are measured at their stated scales, and the way that the plan turns.

It's also only tested that a full disk, a kill, a power cut or a second run never leaves the sheets
of two stairs in one folder. An interrupted run can leave empty ones, so run it again.

**The one-millimeter rule on a cut board.** The rule is exact for the Height and Level columns, and
for Seat once the finishes are on. Along and In, which are also the figures on `boards.svg`, are
rounded to a tenth of a millimeter. Each cut between them is tested to be within 0.15 mm of its
height or going, so the rule holds for steps that are measured to the nearest millimeter.

It checks a layout, and not the strength of the wood or a building code.
