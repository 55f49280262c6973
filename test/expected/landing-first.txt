All lengths are in millimeters.
Stair        quarter turn with a landing, 900 wide
Total rise   2705 between the finished floors
Steps        15, of 180 to 181
Going        270
Landing      900 x 900
Floor space  4450 x 900, in 5000 x 2600
Headroom     all of the stair is below the opening

STEPS
Level is from the finished lower floor to the finished step.
Seat is from the lower subfloor to the bare wood below the step.
Step  Tread        Height  Level  Seat
1     landing         180    180   165
2     straight        181    361   346
3     straight        180    541   526
4     straight        180    721   706
5     straight        181    902   887
6     straight        180   1082  1067
7     straight        180   1262  1247
8     straight        181   1443  1428
9     straight        180   1623  1608
10    straight        180   1803  1788
11    straight        181   1984  1969
12    straight        180   2164  2149
13    straight        180   2344  2329
14    straight        181   2525  2510
15    upper floor     180   2705  2700

SIDE BOARDS
Upper flight: two boards of at least 4222 x 271, standing on the turn's frame.
Measure Along from the board's lower end, and In from its top edge. Join the marks in order.
Run and Height are level and plumb from the toe, for checking the board once it's cut.
Mark      Along     In   Run  Height
toe         0.0  150.5     0       0
tip 2     100.5    0.0     0     181
back 2    325.1  150.0   270     181
tip 3     425.0    0.3   270     361
back 3    649.6  150.2   540     361
tip 4     749.5    0.6   540     541
back 4    974.1  150.5   810     541
tip 5    1074.6    0.0   810     722
back 5   1299.1  150.0  1080     722
tip 6    1399.1    0.3  1080     902
back 6   1623.6  150.2  1350     902
tip 7    1723.6    0.6  1350    1082
back 7   1948.1  150.5  1620    1082
tip 8    2048.6    0.0  1620    1263
back 8   2273.2  150.0  1890    1263
tip 9    2373.1    0.3  1890    1443
back 9   2597.7  150.2  2160    1443
tip 10   2697.6    0.6  2160    1623
back 10  2922.2  150.5  2430    1623
tip 11   3022.7    0.0  2430    1804
back 11  3247.2  150.0  2700    1804
tip 12   3347.2    0.3  2700    1984
back 12  3571.7  150.2  2970    1984
tip 13   3671.7    0.6  2970    2164
back 13  3896.2  150.5  3240    2164
tip 14   3996.7    0.0  3240    2345
back 14  4221.3  150.0  3510    2345
head     4140.4  271.0  3510    2199
heel      180.4  271.0   217       0
