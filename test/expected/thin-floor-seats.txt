All lengths are in millimeters.
Stair        straight stair, 900 wide
Total rise   2705 between the finished floors
Steps        15, of 180 to 181
Going        270
Floor space  3820 x 900, in 5000 x 2600
Headroom     all of the stair is below the opening

STEPS
Level is from the finished lower floor to the finished step.
Seat is from the lower subfloor to the bare wood below the step.
Step  Tread        Height  Level  Seat
1     straight        180    180   165
2     straight        181    361   346
3     straight        180    541   526
4     straight        180    721   706
5     straight        181    902   887
6     straight        180   1082  1067
7     straight        180   1262  1247
8     straight        181   1443  1428
9     straight        180   1623  1608
10    straight        180   1803  1788
11    straight        181   1984  1969
12    straight        180   2164  2149
13    straight        180   2344  2329
14    straight        181   2525  2510
15    upper floor     180   2705  2700
Step 14's seat misses the upper floor's edge, 2510 to 2700, and needs other support there.

SIDE BOARDS
Flight: two boards of at least 4538 x 241, standing on the lower subfloor.
Measure Along from the board's lower end, and In from its top edge. Join the marks in order.
Run and Height are level and plumb from the toe, for checking the board once it's cut.
Mark      Along     In   Run  Height
toe         0.0  137.8     0       0
tip 1      91.6    0.6     0     165
back 1    316.2  150.5   270     165
tip 2     416.7    0.0   270     346
back 2    641.2  150.0   540     346
tip 3     741.2    0.3   540     526
back 3    965.7  150.2   810     526
tip 4    1065.7    0.6   810     706
back 4   1290.2  150.5  1080     706
tip 5    1390.8    0.0  1080     887
back 5   1615.3  150.0  1350     887
tip 6    1715.3    0.3  1350    1067
back 6   1939.8  150.2  1620    1067
tip 7    2039.8    0.6  1620    1247
back 7   2264.3  150.5  1890    1247
tip 8    2364.8    0.0  1890    1428
back 8   2589.3  150.0  2160    1428
tip 9    2689.3    0.3  2160    1608
back 9   2913.8  150.2  2430    1608
tip 10   3013.8    0.6  2430    1788
back 10  3238.3  150.5  2700    1788
tip 11   3338.9    0.0  2700    1969
back 11  3563.4  150.0  2970    1969
tip 12   3663.4    0.3  2970    2149
back 12  3887.9  150.2  3240    2149
tip 13   3987.9    0.6  3240    2329
back 13  4212.4  150.5  3510    2329
tip 14   4312.9    0.0  3510    2510
back 14  4537.4  150.0  3780    2510
head     4476.6  241.0  3780    2401
heel      154.6  241.0   186       0

YOUR SEATS
Off is your seat less the sheet's. Height is your step, with the finishes on.
Step  Seat  Off  Height
1      196   31     211
2      377   31     181
3      558   32     181
4      739   33     181
5      920   33     181
6     1100   33     180
7     1280   33     180
8     1460   32     180
9     1640   32     180
10    1820   32     180
11    2000   31     180
12    2180   31     180
13    2360   31     180
14    2540   30     180
15    2700    0     150
Assumed, so check against your plan: --shape straight --going 270
Wrong: steps of 150 to 211 differ by more than 1
Wrong: a step 211 high is above --max-riser 200
