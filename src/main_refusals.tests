// What the command says when no stair keeps every limit.
import server/scenarios { run_command }
import ./commands { house, refused, with_tool }

test "a refusal names each limit that was broken, and prints no stair" with scenarios {
  with_tool(() => {
    expect run_command("{house} --shape straight --length 2000 --opening-length 1500") == refused(
      "  straight stair, 14 steps: a length of 3160 is above --length 2000; "
        + "headroom of 905 is below --headroom 2000"
    )
    expect run_command("{house} --min-riser 185 --max-riser 190") == refused(
      "  14 steps: a step 194 high is above --max-riser 190\n"
        + "  15 steps: a step 180 high is below --min-riser 185"
    )
    expect run_command("{house} --height 30000")
      == refused("  100 steps (the most that are tried): a step 301 high is above --max-riser 200")
  })
}

test "a refusal names the option that was given for each limit" with scenarios {
  with_tool(() => {
    // The shallowest wedges that keep --min-going are 240.35 deep.
    expect run_command("{house} --shape quarter-wedges --max-going 240")
      == refused("  quarter turn with wedges, 14 steps: a step 241 deep is above --max-going 240")
    expect run_command("{house} --shape quarter-landing --stair-width 239") == refused(
      "  quarter turn with a landing, 14 steps: a step 239 deep is below --min-going 240"
    )
    expect run_command("{house} --shape straight --width 899")
      == refused("  straight stair, 14 steps: a width of 900 is above --width 899")
    expect run_command("{house} --tread 193") == refused(
      "  13 steps: a step 209 high is above --max-riser 200\n"
        + "  14 steps: a step 193 high has no room for --tread 193"
    )

    // Of 13 straight treads, only six fit above the landing.
    expect run_command("{house} --shape half-landing --length 2380 --min-riser 180 --max-riser 181")
      == refused(
        "  half turn with a landing, 15 steps: the lower flight runs 200 past the start of --length"
      )
  })
}

test "a refusal names the clear floor after the space, and before headroom" with scenarios {
  with_tool(() => {
    cramped = "--shape straight --length 3240 --width 899 --opening-length 1500"
    expect run_command("{house} {cramped} --clear-floor 900") == refused(
      "  straight stair, 14 steps: a width of 900 is above --width 899; "
        + "clear floor of 80 is below --clear-floor 900; headroom of 905 is below --headroom 2000"
    )
  })
}

test "a refusal lists the nearest miss of every shape, and its figures are enough" with scenarios {
  with_tool(() => {
    narrow = "{house} --width 899 --length 9000 --opening-length 9000"
    expect run_command(narrow) == refused("""
        straight stair, 14 steps: a width of 900 is above --width 899
        quarter turn with a landing, 14 steps: a width of 900 is above --width 899
        half turn with a landing, 14 steps: a width of 1800 is above --width 899
        quarter turn with wedges, 14 steps: a width of 986 is above --width 899
        half turn with wedges, 14 steps: a width of 1972 is above --width 899
      """)
    expect run_command("{narrow} --shape half-wedges --width 1972").exit_code == 0
    expect run_command("{narrow} --shape half-wedges --width 1971").exit_code == 1
  })
}

test "a ceiling that ends over the first nosing above a landing is measured from it"
    with scenarios {
  with_tool(() => {
    // That nosing is at 40 + 11 x 240, and its level is 580. The landing's is only 386.
    low_landing = "--shape quarter-landing --width 1200 --opening-length 2680 --opening-width 900"
    expect run_command("{house} {low_landing}") == refused(
      "  quarter turn with a landing, 14 steps: headroom of 1855 is below --headroom 2000"
    )
  })
}

test "a wide stair's wedges are too deep on the walking line" with scenarios {
  with_tool(() => {
    roomy = "--length 4000 --width 4000 --opening-length 4000 --opening-width 4000"
    expect run_command("{house} {roomy} --stair-width 1500 --shape quarter-wedges")
      == refused("  quarter turn with wedges, 14 steps: a step 340 deep is above --max-going 320")
  })
}

test "a refusal with --steps shows every fault of each shape that remains" with scenarios {
  with_tool(() => {
    faults =
      "13 steps: a step 209 high is above --max-riser 200; a step 230 deep is below --min-going 240"
    expect run_command("{house} --shape quarter-landing --steps 13 --going 230 --below 5")
      == refused("  quarter turn with a landing, {faults}")
    expect run_command("{house} --steps 13 --going 230 --below 2 --wedges 4")
      == refused("  quarter turn with wedges, {faults}\n  half turn with wedges, {faults}")
  })
}
