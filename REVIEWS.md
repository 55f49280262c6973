# Reviews

## 2027-01-08, at e53cd5c
**No bug found.**

### What I tried
- 12,000 random jobs of a house's size, with and without choices and `--clear-floor`, against a
  separate model that tries every layout at every going up to 2000. They agreed on whether there's a
  stair, and on which. For the 5,433 offers, so did the levels, the headroom, the clear floor and its
  dimension, the plan's nosings in both hands, the wedges' seats and the verdict on shuffled or
  wrong `--seats`. The flights' marks kept their cuts and their throat.
- 12,000 jobs with sizes from 1 mm to 100 m. None panicked, and the slowest took half a second. In
  51 of them, and in none of a house's size, part of `boards.svg` ran outside its border.
- The edges of `--clear-floor`, odd ways to write a number, and eight sheets by eye.
- Saving through a linked folder, to a sheet that's a link or a folder, and from three runs at once,
  and printing to a full disk. Each saved one stair's sheets, or exited with 3 and said why.
- The gaps that NOTES.md names. I didn't try a kill or a power cut.

### For the owner to decide
Each follows a ticket or NOTES.md, but could mislead someone. Add the options to README.md's first
command. SEATS is `165,345,525,705,885,1065,1245,1425,1605,1785,1966,2147,2328,2509`.

1. **Seats can pass on a shape that the student didn't draw.** A student's quarter landing has
   `--going 270 --below 6 --seats SEATS`, and 2041 of headroom. With `--headroom 2100`, the program
   moves on to a half turn, prints "Your seats pass." and exits with 0. Only the summary shows the
   change. Should `--seats` need `--shape`, or the verdict name the plan that it judged?
2. **A student's good stair can be refused by a millimeter.** Give the same choices and seats, with
   `--shape quarter-landing --headroom 2041`. Their stair keeps every limit, since its shorter steps
   come first. The program refuses with "headroom of 2040", which is from its own way of sharing the
   odd millimeters. The ticket says that seats aren't judged after a refusal, but rules 5 and 10 in
   NOTES.md read as if this would pass.
3. **Clear floor can be under a low ceiling.** `--height 2100 --length 4000 --clear-floor 900` gives
   "Clear floor  1480" and "all of the stair is below the opening". Only its first 480 is below the
   opening. The rest has a ceiling of 1835, where `--headroom` is 2000.
4. **A sliver counts as a seat.** `--shape quarter-wedges --wedges 3 --stair-width 1000
   --narrow-end 20` leaves step 7 an inner seat that's 7 long, and no line asks for other support.
   Should there be a shortest seat?
5. **Clear floor can buy treads that are too deep to walk.** Without `--max-going`, `--length 5000
   --opening-length 5000 --steps 14 --below 5 --clear-floor 1200` offers a going of 580 to a rise of
   193, with no warning.
6. **A refusal can name a limit that isn't the obstacle.** This is NOTES.md's open question.
   `--shape half-landing --clear-floor 1016 --length 2890` names only `--clear-floor`, though a
   space that's 2 longer would do.
7. **Wedges are refused when `--going` equals `--max-going`.** `--shape quarter-wedges --going 250
   --max-going 250` says "a step 251 deep", since a wedge is always a little deeper than the going.
   So a class with one fixed depth can never have wedges.

## 2027-01-08, again, at d4d2662
**One small bug, in a drawing.** I found no stair that breaks a limit. Add the options below to
README.md's first command.

### The bug
**A wedge board's size can't be read on `boards.svg`.**
- Input: `--length 1850 --width 2200`, which offers a half turn with eight wedges.
- Right answer: a label that reads "Outer 1: 1036 x 283". It's the only place on the sheets or in
  `marks.txt` that gives that board's depth.
- What it did: "Outer 2: 2152 x 863" is printed on top of the 283, as seen in Chromium. Those two
  labels also collided in 3 of 600 random stairs, each with eight wedges.

### What I tried
I looked at what the first review doesn't mention.
- 3,654 refusals of random jobs, word for word against a separate model of each shape's nearest
  miss, and four refusals for step height by hand. All agreed.
- 1,826 offers, given back as a student's choices and seats. Each got the same text, and passed.
  Tightening the limits to an offer's own figures kept its steps and marks, and loosening any one
  limit never gave a refusal or a later shape.
- 1,659 sets of sheets. I measured the side view's levels, depths and headroom, compared the labels
  on `boards.svg` with the tables, and checked which riser each wedge's seat lies behind. All agreed,
  but for seven like case 8. For 600 sets, Chromium measured the labels. Besides the bug, they only
  collided on one side view, whose steps were 21 high.
- 400 runs that were sent a signal at a random moment, of which 280 were cut short. None left part
  of a sheet or the sheets of two stairs, and the next run mended the folder.
- Odd names for `--out`, a locked folder, hard links, a pipe in place of a sheet, a limit on file
  size, and printing into the folder's own `marks.txt`. I didn't try a power cut, or print on paper.

### For the owner to decide
These carry on from the seven above.

8. **A seat in front of its wedge's riser still counts.** `--shape quarter-wedges --stair-width 1100
   --narrow-end 5 --opening-width 2600` gives step 6 an inner seat that's 49 long, and names only 7
   and 8 as needing support. That seat's face is 9 behind step 6's nosing, and the riser is cut 40
   behind it. NOTES.md says that a board carries a wedge "whose riser has crossed it", which would
   name 6 too. But your own example with `--narrow-end 15` counts such a seat for step 5. Which is
   meant?
9. **The top boards can miss the upper floor.** With `--floor-depth 150`, their heads reach up to
   2510, and the floor's underside is at 2550. `side.svg` shows them hanging below it, and no line
   asks for a hanger. Even at 250, only 60 of a head's 109 meets the floor. Should a line say so?
10. **A side view can show enough headroom for seats that lack it.** `--headroom 2040 --going 270
    --below 6 --seats 166,347,528,709,890,1070,1250,1430,1610,1790,1970,2150,2330,2510` prints
    "Wrong: headroom of 2039". `side.svg` has "headroom 2040" in the same red as the student's seats,
    and doesn't say that it's the offered stair's. Should that sheet carry the verdict?
11. **A failed save wipes the earlier sheets.** Save once, and then again with `--going 300` after
    `ulimit -f 6` in bash. It exits with 3 and names only `plan.svg`, but all three drawings are now
    empty. README.md warns of this, though the sheets don't hold every option that's needed to make
    them again. Should the earlier ones survive?
