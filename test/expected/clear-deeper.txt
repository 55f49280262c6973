All lengths are in millimeters.
Stair        half turn with a landing, 900 wide
Total rise   2705 between the finished floors
Steps        14, of 193 to 194
Going        257
Landing      900 x 1800
Floor space  2996 x 1800, in 3000 x 2600
Clear floor  1068 in front of step 1, and the limit is 1068
Headroom     all of the stair is below the opening

STEPS
Level is from the finished lower floor to the finished step.
Seat is from the lower subfloor to the bare wood below the step.
Step  Tread        Height  Level  Seat
1     straight        193    193   178
2     straight        193    386   371
3     straight        194    580   565
4     straight        193    773   758
5     landing         193    966   951
6     straight        193   1159  1144
7     straight        194   1353  1338
8     straight        193   1546  1531
9     straight        193   1739  1724
10    straight        193   1932  1917
11    straight        193   2125  2110
12    straight        194   2319  2304
13    straight        193   2512  2497
14    upper floor     193   2705  2700

SIDE BOARDS
Lower flight: two boards of at least 1278 x 246, standing on the lower subfloor.
Measure Along from the board's lower end, and In from its top edge. Join the marks in order.
Run and Height are level and plumb from the toe, for checking the board once it's cut.
Mark     Along     In   Run  Height
toe        0.0  142.7     0       0
tip 1    107.0    0.5     0     178
back 1   312.4  154.9   257     178
tip 2    428.4    0.6   257     371
back 2   633.8  155.1   514     371
tip 3    750.4    0.0   514     565
back 3   955.8  154.4   771     565
tip 4   1071.8    0.2   771     758
back 4  1277.2  154.6  1028     758
head    1208.5  246.0  1028     644
heel     137.4  246.0   172       0

SIDE BOARDS
Upper flight: two boards of at least 2573 x 246, standing on the turn's frame.
Measure Along from the board's lower end, and In from its top edge. Join the marks in order.
Run and Height are level and plumb from the toe, for checking the board once it's cut.
Mark      Along     In   Run  Height
toe         0.0  154.9     0       0
tip 6     116.0    0.6     0     193
back 6    321.4  155.1   257     193
tip 7     438.0    0.0   257     387
back 7    643.4  154.4   514     387
tip 8     759.4    0.2   514     580
back 8    964.8  154.6   771     580
tip 9    1080.8    0.3   771     773
back 9   1286.2  154.8  1028     773
tip 10   1402.2    0.5  1028     966
back 10  1607.6  155.0  1285     966
tip 11   1723.6    0.7  1285    1159
back 11  1929.0  155.1  1542    1159
tip 12   2045.6    0.1  1542    1353
back 12  2251.0  154.5  1799    1353
tip 13   2367.0    0.2  1799    1546
back 13  2572.4  154.7  2056    1546
head     2503.7  246.0  2056    1432
heel      121.2  246.0   152       0
