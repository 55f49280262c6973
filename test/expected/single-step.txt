All lengths are in millimeters.
Stair        straight stair, 900 wide
Total rise   185 between the finished floors
Steps        1, of 185
Floor space  40 x 900, in 3000 x 2600
Headroom     all of the stair is below the opening

STEPS
Level is from the finished lower floor to the finished step.
Seat is from the lower subfloor to the bare wood below the step.
Step  Tread        Height  Level  Seat
1     upper floor     185    185   180
