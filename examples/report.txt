benchmark   runs  before  after          shift        p  drift    verdict
decode     10+10   411.5  448.5   8.98% slower  1.09e-5  no       SLOWER
encode     10+10      96     97   1.04% slower  0.00614  no       unchanged
index      10+10   237.5  246.5   3.47% slower    0.226  no       needs more
lookup     10+10       2      2           none        1  no       coarse clock
render     10+10    55.1     48  14.76% faster  1.09e-5  no       faster
sort       10+10     180  179.5   0.55% faster    0.865  after    unchanged
startup      3+3    31.2   35.2  12.90% slower      0.1  too few  needs more

index: a change can't be shown or ruled out. Try 20 repetitions on each side.
lookup: the clock is too coarse to rule out a change. Time more work in each repetition.
sort: the run after the change got 8.23% slower as it went. Repeat it on a steady machine.
startup: a change can't be shown or ruled out. Try 6 repetitions on each side.

7 benchmarks: 1 slower, 4 unsettled
