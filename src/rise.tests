import ./samples { house }

test "the odd millimeters are spread along the stair" {
  expect step_heights(house(), 15)
    == [180, 181, 180, 180, 181, 180, 180, 181, 180, 180, 181, 180, 180, 181, 180]
}

test "the first notch is lowered by the tread and raised by the flooring" {
  expect seat_height(house(), 15, 1) == 180 - 30 + 15
}

test "the last seat leaves room for the flooring upstairs" {
  expect 2700 - seat_height(house(), 15, 14) == 180 + 30 - 20
}

expect step_heights(house(), 1) == [2705]
