All lengths are in millimeters.
Stair        quarter turn with a landing, 900 wide
Total rise   2705 between the finished floors
Steps        15, of 180 to 181
Going        269
Landing      900 x 900
Floor space  2823 x 2514, in 3000 x 2600
Clear floor  86 in front of step 1, and the limit is 81
Headroom     2043 at the least, and the limit is 2000

STEPS
Level is from the finished lower floor to the finished step.
Seat is from the lower subfloor to the bare wood below the step.
Step  Tread        Height  Level  Seat
1     straight        180    180   165
2     straight        181    361   346
3     straight        180    541   526
4     straight        180    721   706
5     straight        181    902   887
6     straight        180   1082  1067
7     landing         180   1262  1247
8     straight        181   1443  1428
9     straight        180   1623  1608
10    straight        180   1803  1788
11    straight        181   1984  1969
12    straight        180   2164  2149
13    straight        180   2344  2329
14    straight        181   2525  2510
15    upper floor     180   2705  2700

SIDE BOARDS
Lower flight: two boards of at least 1935 x 241, standing on the lower subfloor.
Measure Along from the board's lower end, and In from its top edge. Join the marks in order.
Run and Height are level and plumb from the toe, for checking the board once it's cut.
Mark     Along     In   Run  Height
toe        0.0  137.6     0       0
tip 1     91.9    0.6     0     165
back 1   315.3  150.3   269     165
tip 2    416.1    0.0   269     346
back 2   639.5  149.8   538     346
tip 3    739.8    0.3   538     526
back 3   963.2  150.1   807     526
tip 4   1063.4    0.6   807     706
back 4  1286.9  150.3  1076     706
tip 5   1387.7    0.0  1076     887
back 5  1611.1  149.8  1345     887
tip 6   1711.3    0.3  1345    1067
back 6  1934.8  150.1  1614    1067
head    1873.8  241.0  1614     958
heel     154.2  241.0   186       0

SIDE BOARDS
Upper flight: two boards of at least 2268 x 241, standing on the turn's frame.
Measure Along from the board's lower end, and In from its top edge. Join the marks in order.
Run and Height are level and plumb from the toe, for checking the board once it's cut.
Mark      Along     In   Run  Height
toe         0.0  150.3     0       0
tip 8     100.8    0.0     0     181
back 8    324.2  149.8   269     181
tip 9     424.5    0.3   269     361
back 9    647.9  150.1   538     361
tip 10    748.1    0.6   538     541
back 10   971.6  150.3   807     541
tip 11   1072.3    0.0   807     722
back 11  1295.8  149.8  1076     722
tip 12   1396.0    0.3  1076     902
back 12  1619.5  150.1  1345     902
tip 13   1719.7    0.6  1345    1082
back 13  1943.1  150.3  1614    1082
tip 14   2043.9    0.0  1614    1263
back 14  2267.3  149.8  1883    1263
head     2206.2  241.0  1883    1153
heel      135.2  241.0   163       0
