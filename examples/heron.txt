# A made-up design, measured to the outside of the planking. Two entries are misprinted.
boat Heron, a 14-foot pulling boat

station                  stem       1       2       3       4       5       6       7 transom
position                0-0-0   1-9-0   3-6-0   5-3-0   7-0-0   8-9-0  10-6-0  12-3-0  14-0-0

heights
sheer                   2-5-0   2-2-0  1-11-5  1-10-1   1-9-2   1-9-0   1-9-5  1-10-7   2-1-0
buttock 1-6-0               -       -   1-4-1   0-5-6   0-4-2   0-4-4   0-6-7   1-0-3       -
buttock 1-0-0               -       -   0-6-4   0-3-7   0-3-2   0-3-3   0-4-1   0-9-0   1-2-4
buttock 0-6-0               -   0-9-1   0-4-1   0-3-0   0-2-5   0-2-5   0-3-4   0-6-5   1-0-0
rabbet                  0-4-4   0-3-5   0-2-5   0-2-3   0-2-1   0-2-0   0-2-0   0-2-0   0-2-0

half-breadths
sheer                   0-0-4  0-10-7   1-6-5  1-11-7   2-2-6   2-3-2   2-1-6  1-10-2   1-5-0
waterline 1-6-0         0-0-4   0-9-7   1-6-2  1-11-7   2-2-6   2-3-2   2-1-4   1-9-5   1-3-6
waterline 1-3-0         0-0-4   0-9-0   1-5-6  1-11-5   2-2-5   2-3-0   2-1-0   1-8-2   1-0-6
waterline 1-0-0         0-0-4   0-7-7   1-4-7  1-11-1   2-2-2   2-2-4  1-11-6   1-5-4   0-6-0
waterline 0-9-0         0-0-4   0-5-7   1-3-0   1-9-6   2-2-2   2-1-1   1-9-3  0-11-7   0-2-0
waterline 0-6-0         0-0-4   0-3-0  0-11-1   1-6-3  1-10-2   1-9-7   1-3-7   0-4-7   0-0-7
rabbet                  0-0-4   0-0-4   0-0-4   0-0-4   0-0-4   0-0-4   0-0-4   0-0-4   0-0-4

diagonals
diagonal 1-9-0 3-0-0    0-0-5  0-10-5   1-7-1   2-0-6   2-3-4   2-3-3   2-0-3   1-7-1   1-1-3
diagonal 1-3-0 1-3-0    0-0-6   0-8-3   1-1-5   1-3-7   1-4-6   1-4-5   1-2-7  0-10-7   0-5-5

ends
sheer                   0-0-0  14-0-0
waterline 1-6-0         0-2-0 13-10-4
waterline 1-3-0         0-3-0  13-9-7
waterline 1-0-0         0-4-4  13-9-1
waterline 0-9-0         0-6-5  13-8-4
waterline 0-6-0         0-9-7  13-7-7
rabbet                  1-0-0  13-7-0
