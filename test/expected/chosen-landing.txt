All lengths are in millimeters.
Stair        quarter turn with a landing, 900 wide
Total rise   2705 between the finished floors
Steps        14, of 193 to 194
Going        250
Landing      900 x 900
Floor space  2690 x 2150, in 3000 x 2600
Headroom     2280 at the least, and the limit is 2000

STEPS
Level is from the finished lower floor to the finished step.
Seat is from the lower subfloor to the bare wood below the step.
Step  Tread        Height  Level  Seat
1     straight        193    193   178
2     straight        193    386   371
3     straight        194    580   565
4     straight        193    773   758
5     straight        193    966   951
6     landing         193   1159  1144
7     straight        194   1353  1338
8     straight        193   1546  1531
9     straight        193   1739  1724
10    straight        193   1932  1917
11    straight        193   2125  2110
12    straight        194   2319  2304
13    straight        193   2512  2497
14    upper floor     193   2705  2700

SIDE BOARDS
Lower flight: two boards of at least 1571 x 244, standing on the lower subfloor.
Measure Along from the board's lower end, and In from its top edge. Join the marks in order.
Run and Height are level and plumb from the toe, for checking the board once it's cut.
Mark     Along     In   Run  Height
toe        0.0  141.3     0       0
tip 1    108.8    0.5     0     178
back 1   306.7  153.3   250     178
tip 2    424.7    0.6   250     371
back 2   622.5  153.5   500     371
tip 3    741.1    0.0   500     565
back 3   938.9  152.9   750     565
tip 4   1057.0    0.2   750     758
back 4  1254.8  153.0  1000     758
tip 5   1372.8    0.3  1000     951
back 5  1570.6  153.2  1250     951
head    1500.4  244.0  1250     836
heel     132.9  244.0   168       0

SIDE BOARDS
Upper flight: two boards of at least 2213 x 244, standing on the turn's frame.
Measure Along from the board's lower end, and In from its top edge. Join the marks in order.
Run and Height are level and plumb from the toe, for checking the board once it's cut.
Mark      Along     In   Run  Height
toe         0.0  153.5     0       0
tip 7     118.6    0.0     0     194
back 7    316.4  152.9   250     194
tip 8     434.5    0.2   250     387
back 8    632.3  153.0   500     387
tip 9     750.3    0.3   500     580
back 9    948.1  153.2   750     580
tip 10   1066.1    0.5   750     773
back 10  1263.9  153.4  1000     773
tip 11   1382.0    0.7  1000     966
back 11  1579.8  153.6  1250     966
tip 12   1698.4    0.1  1250    1160
back 12  1896.2  152.9  1500    1160
tip 13   2014.2    0.2  1500    1353
back 13  2212.0  153.1  1750    1353
head     2141.8  244.0  1750    1238
heel      117.1  244.0   148       0
