#!/bin/sh
# Tests the built program, $PROGRAM. It runs in an empty folder.
set -e

# The job in README.md's example.
readme_job="--height 2700 --length 3000 --width 2600 --opening-length 3000 --opening-width 2200
  --floor-depth 250 --stair-width 900 --min-riser 150 --max-riser 200 --min-going 240
  --max-going 320 --headroom 2000 --lower-finish 15 --upper-finish 20 --tread 30
  --riser-board 15 --nosing 25"

# The most steps and the widest limits, which make the longest search.
tower="--height 18000 --length 100000 --width 100000 --opening-length 100000
  --opening-width 100000 --floor-depth 250 --stair-width 900 --max-riser 100000 --min-going 1
  --headroom 2000"

# Runs the program, saves what it prints in the files out and err, and checks its exit code.
expect_exit() {
  expected=$1
  shift
  code=0
  "$PROGRAM" "$@" > out 2> err || code=$?
  [ "$code" = "$expected" ] || { echo "$*: exit code $code, not $expected: $(cat err)"; exit 1; }
}

expect_text() {
  grep -qF -- "$2" "$1" || { echo "expected '$2' in $1, but got: $(cat "$1")"; exit 1; }
}

# Checks that the printed step heights add up to $1, and differ by at most a millimeter.
expect_even_steps() {
  awk -v total="$1" '
    /^[0-9]+ +(straight|wedge|landing|upper floor) / {
      height = $(NF - 2)
      sum += height
      if (!low || height < low) low = height
      if (height > high) high = height
    }
    END { exit !(sum == total && high - low <= 1) }' out || { cat out; exit 1; }
}

expect_exit 0 $readme_job --out sheets
expect_text out "quarter turn with a landing"
expect_even_steps 2705
cmp out sheets/marks.txt
for drawing in plan side boards; do expect_text "sheets/$drawing.svg" "</svg>"; done

# Checks that README.md's job, with more options, exits with $1 and prints the owner's worked answer
# in expected/$2.txt.
expect_answer() {
  answer_code=$1
  answer="$(dirname "$0")/expected/$2.txt"
  shift 2
  expect_exit "$answer_code" $readme_job "$@" --out sheets
  diff "$answer" out
  cmp out sheets/marks.txt
}

expect_answer 0 landing
expect_answer 0 tight --length 2300 --width 2100 --opening-length 2300 --opening-width 2100
expect_answer 0 three-wedges --shape quarter-wedges
expect_answer 0 four-wedges --length 2200 --width 2300 --opening-length 2200 --opening-width 2300
expect_answer 0 no-inner-seats --shape half-wedges --stair-width 1000 --narrow-end 15
expect_answer 0 short-seats --wedges 3 --stair-width 1000 --narrow-end 20
expect_answer 0 seat-of-25 --wedges 3 --stair-width 1000 --narrow-end 31
expect_answer 0 pointed --shape quarter-wedges --stair-width 1100 --narrow-end 0 \
  --opening-width 2600
expect_answer 0 chosen-landing --steps 14 --going 250 --below 5
expect_answer 0 chosen-wedges --wedges 4 --below 2
expect_answer 0 chosen-going --going 300
expect_answer 0 single-step --height 180 --floor-depth 100
expect_answer 0 landing-first --length 5000 --opening-length 5000 --below 0 --throat 120

expect_exit 0 --height 2700 --floor-depth 250 --stair-width 900 --length 3000 --width 2600 \
  --opening-length 3000 --opening-width 2200 --max-riser 200 --min-going 240 --headroom 2000
diff "$(dirname "$0")/expected/required-only.txt" out

even=166,347,528,709,890,1070,1250,1430,1610,1790,1970,2150,2330,2510
uneven=195,376,556,736,917,1097,1277,1458,1638,1818,1999,2179,2359,2540
expect_answer 0 seats-pass --seats $even
expect_answer 4 seats-uneven --seats $uneven
expect_answer 4 seats-headroom --headroom 2040 --going 270 --below 6 --seats $even

expect_answer 0 assumed-shape --headroom 2100 --going 270 --below 6 --seats $even
expect_answer 0 assumed-nothing --floor-depth 191 --shape quarter-landing --going 270 --below 6 \
  --seats 165,345,525,705,885,1065,1245,1425,1605,1785,1966,2147,2328,2509
expect_answer 0 assumed-everything --length 1850 --width 2200 \
  --seats 178,371,565,758,951,1144,1338,1531,1724,1917,2110,2304,2497
expect_answer 0 assumed-all-wedges --height 715 --wedges 3 --seats 165,345,525

expect_answer 0 thin-floor --floor-depth 150
expect_answer 0 thick-finish --upper-finish 250 --length 5000 --opening-length 5000
expect_answer 4 thin-floor-seats --floor-depth 190 --length 5000 --opening-length 5000 \
  --seats 196,377,558,739,920,1100,1280,1460,1640,1820,2000,2180,2360,2540

expect_answer 0 clear-exact --clear-floor 80
expect_answer 0 clear-shallower --clear-floor 81
expect_answer 0 clear-half-turn --clear-floor 900
expect_answer 0 clear-straight --length 4600 --opening-length 3600 --clear-floor 900
expect_answer 0 clear-wedges --wedges 3 --turn right --clear-floor 400
expect_answer 0 clear-seats --seats $even --clear-floor 200
expect_answer 0 clear-deeper --shape half-landing --steps 14 --below 4 --clear-floor 1068

# Deeper treads would leave the clear floor but break --length. The nearest miss is at --min-going.
expect_exit 1 $readme_job --length 2890 --shape half-landing --clear-floor 1016
expect_text err "clear floor of 1000 is below --clear-floor 1016"
[ ! -s out ]

expect_exit 1 $readme_job --shape quarter-landing --steps 15 --going 270 --below 6 --clear-floor 900
expect_text err "clear floor of 80 is below --clear-floor 900"
[ ! -s out ]

expect_exit 2 $readme_job --clear-floor 0
expect_text err "--clear-floor"
[ ! -s out ]

expect_exit 1 $readme_job --shape quarter-landing --steps 13 --going 230 --below 5
expect_text err "--min-going 240"
[ ! -s out ]

expect_exit 1 $readme_job --min-riser 185 --max-riser 190 --going 230
expect_text err \
  "  14 steps: a step 194 high is above --max-riser 190; a step 230 deep is below --min-going 240"
[ ! -s out ]

expect_exit 2 $readme_job --shape straight --below 0
expect_text err "--below"
[ ! -s out ]

expect_exit 2 $readme_job --steps 4 --below 1 --wedges 3
[ ! -s out ]

expect_exit 1 $readme_job --opening-width 899 --out refused
expect_text err "--headroom 2000"
expect_text err "Nothing was saved, so any sheets in refused are from an earlier run."
[ ! -s out ]
[ ! -e refused ]

for shape in straight quarter-landing half-landing quarter-wedges half-wedges; do
  expect_exit 0 $tower --upper-finish 37 --shape $shape --out tower
  expect_even_steps 18037
  expect_exit 0 $tower --upper-finish 37 --shape $shape --clear-floor 50000 --out tower
  expect_even_steps 18037
done

# The most clear floor. A single step leaves it, but a half turn would be longer than the space.
expect_exit 0 $tower --clear-floor 100000 --out tower
expect_text out "Clear floor  100000 in front of step 1, and the limit is 100000"
expect_exit 1 $tower --clear-floor 100000 --shape half-landing
expect_text err "--clear-floor 100000"

# The most seats, which make steps of 180 and then a last one of 217.
expect_exit 4 $tower --upper-finish 37 --seats "$(seq -s, 180 180 17820)" --out tower
expect_text out "Wrong: steps of 180 to 217 differ by more than 1"

expect_exit 1 $tower --width 899
expect_text err "--width 899"

expect_exit 0 --help
for option in headroom clear-floor steps going below wedges seats; do
  expect_text out "  --$option "
done
