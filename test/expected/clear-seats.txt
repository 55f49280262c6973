All lengths are in millimeters.
Stair        quarter turn with a landing, 900 wide
Total rise   2705 between the finished floors
Steps        15, of 180 to 181
Going        257
Landing      900 x 900
Floor space  2996 x 2185, in 3000 x 2600
Clear floor  415 in front of step 1, and the limit is 200
Headroom     2265 at the least, and the limit is 2000

STEPS
Level is from the finished lower floor to the finished step.
Seat is from the lower subfloor to the bare wood below the step.
Step  Tread        Height  Level  Seat
1     straight        180    180   165
2     straight        181    361   346
3     straight        180    541   526
4     straight        180    721   706
5     straight        181    902   887
6     landing         180   1082  1067
7     straight        180   1262  1247
8     straight        181   1443  1428
9     straight        180   1623  1608
10    straight        180   1803  1788
11    straight        181   1984  1969
12    straight        180   2164  2149
13    straight        180   2344  2329
14    straight        181   2525  2510
15    upper floor     180   2705  2700

SIDE BOARDS
Lower flight: two boards of at least 1562 x 239, standing on the lower subfloor.
Measure Along from the board's lower end, and In from its top edge. Join the marks in order.
Run and Height are level and plumb from the toe, for checking the board once it's cut.
Mark     Along     In   Run  Height
toe        0.0  135.6     0       0
tip 1     94.8    0.5     0     165
back 1   305.1  148.2   257     165
tip 2    409.1    0.0   257     346
back 2   619.5  147.6   514     346
tip 3    722.9    0.3   514     526
back 3   933.3  147.9   771     526
tip 4   1036.6    0.5   771     706
back 4  1247.0  148.2  1028     706
tip 5   1351.0    0.0  1028     887
back 5  1561.4  147.6  1285     887
head    1497.2  239.0  1285     775
heel     147.3  239.0   180       0

SIDE BOARDS
Upper flight: two boards of at least 2512 x 239, standing on the turn's frame.
Measure Along from the board's lower end, and In from its top edge. Join the marks in order.
Run and Height are level and plumb from the toe, for checking the board once it's cut.
Mark      Along     In   Run  Height
toe         0.0  147.9     0       0
tip 7     103.4    0.5     0     180
back 7    313.8  148.2   257     180
tip 8     417.7    0.0   257     361
back 8    628.1  147.6   514     361
tip 9     731.5    0.3   514     541
back 9    941.9  147.9   771     541
tip 10   1045.3    0.5   771     721
back 10  1255.6  148.2  1028     721
tip 11   1359.6    0.0  1028     902
back 11  1570.0  147.6  1285     902
tip 12   1673.4    0.3  1285    1082
back 12  1883.7  147.9  1542    1082
tip 13   1987.1    0.5  1542    1262
back 13  2197.5  148.2  1799    1262
tip 14   2301.5    0.0  1799    1443
back 14  2511.8  147.6  2056    1443
head     2447.7  239.0  2056    1331
heel      129.8  239.0   159       0

YOUR SEATS
Off is your seat less the sheet's. Height is your step, with the finishes on.
Step  Seat  Off  Height
1      166    1     181
2      347    1     181
3      528    2     181
4      709    3     181
5      890    3     181
6     1070    3     180
7     1250    3     180
8     1430    2     180
9     1610    2     180
10    1790    2     180
11    1970    1     180
12    2150    1     180
13    2330    1     180
14    2510    0     180
15    2700    0     180
Assumed, so check against your plan: --shape quarter-landing --going 257 --below 5
Your seats pass.
