All lengths are in millimeters.
Stair        quarter turn with a landing, 900 wide
Total rise   2705 between the finished floors
Steps        15, of 180 to 181
Going        270
Landing      900 x 900
Floor space  2830 x 2520, in 3000 x 2600
Headroom     2140 at the least, and the limit is 2000

STEPS
Level is from the finished lower floor to the finished step.
Seat is from the lower subfloor to the bare wood below the step.
Step  Tread        Height  Level  Seat
1     straight        180    180   165
2     straight        181    361   346
3     straight        180    541   526
4     straight        180    721   706
5     straight        181    902   887
6     straight        180   1082  1067
7     landing         180   1262  1247
8     straight        181   1443  1428
9     straight        180   1623  1608
10    straight        180   1803  1788
11    straight        181   1984  1969
12    straight        180   2164  2149
13    straight        180   2344  2329
14    straight        181   2525  2510
15    upper floor     180   2705  2700
Step 14's seat misses the upper floor's edge, 2550 to 2700, and needs other support there.

SIDE BOARDS
Lower flight: two boards of at least 1940 x 241, standing on the lower subfloor.
Measure Along from the board's lower end, and In from its top edge. Join the marks in order.
Run and Height are level and plumb from the toe, for checking the board once it's cut.
Mark     Along     In   Run  Height
toe        0.0  137.8     0       0
tip 1     91.6    0.6     0     165
back 1   316.2  150.5   270     165
tip 2    416.7    0.0   270     346
back 2   641.2  150.0   540     346
tip 3    741.2    0.3   540     526
back 3   965.7  150.2   810     526
tip 4   1065.7    0.6   810     706
back 4  1290.2  150.5  1080     706
tip 5   1390.8    0.0  1080     887
back 5  1615.3  150.0  1350     887
tip 6   1715.3    0.3  1350    1067
back 6  1939.8  150.2  1620    1067
head    1879.2  241.0  1620     958
heel     154.6  241.0   186       0

SIDE BOARDS
Upper flight: two boards of at least 2274 x 241, standing on the turn's frame.
Measure Along from the board's lower end, and In from its top edge. Join the marks in order.
Run and Height are level and plumb from the toe, for checking the board once it's cut.
Mark      Along     In   Run  Height
toe         0.0  150.5     0       0
tip 8     100.5    0.0     0     181
back 8    325.1  150.0   270     181
tip 9     425.0    0.3   270     361
back 9    649.6  150.2   540     361
tip 10    749.5    0.6   540     541
back 10   974.1  150.5   810     541
tip 11   1074.6    0.0   810     722
back 11  1299.1  150.0  1080     722
tip 12   1399.1    0.3  1080     902
back 12  1623.6  150.2  1350     902
tip 13   1723.6    0.6  1350    1082
back 13  1948.1  150.5  1620    1082
tip 14   2048.6    0.0  1620    1263
back 14  2273.2  150.0  1890    1263
head     2212.4  241.0  1890    1154
heel      135.5  241.0   163       0
