# A made-up design. The edge called bottom runs down the middle of the flat bottom.
boat Teal, a 12-foot flat-bottomed skiff

station                  stem       1       2       3       4       5 transom
position                0-0-0   2-0-0   4-0-0   6-0-0   8-0-0  10-0-0  12-0-0

heights
sheer                   2-2-0  1-10-1   1-7-4   1-6-0   1-5-4   1-6-2   1-8-0
chine                   0-5-0   0-3-3   0-1-6   0-1-3   0-2-0   0-3-4   0-6-0
bottom                  0-5-0   0-3-3   0-1-6   0-1-3   0-2-0   0-3-4   0-6-0

half-breadths
sheer                   0-0-4   1-0-5   1-8-4   2-0-4   2-1-1  1-11-0   1-7-0
chine                   0-0-4   0-6-5   1-1-7   1-6-0   1-7-0   1-5-5   1-2-4
bottom                  0-0-0   0-0-0   0-0-0   0-0-0   0-0-0   0-0-0   0-0-0

ends
sheer                   0-0-0  12-0-0
chine                   0-9-0  11-8-0
bottom                  0-9-0  11-8-0
