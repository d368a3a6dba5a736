// --suite and --suite-size.
import server/scenarios { run_command }
import ../arrangements { Arrangements }
import ../main { refusal, reported, run_on, with_files }

with scenarios

test "in a suite, a slowdown that may be luck is only maybe slower" {
  before = """
    decode 410 412 409 415 411 413 408 414 410 412
    encode 960 962 958 961 959 963 960 957 962 961
    index 200 230 210 190 220 205 215 195 225 185
    sort 180 181 179 182 180 178 181 180 179 182
    """
  after = """
    decode 448 450 447 452 449 446 451 448 453 447
    encode 961 959 963 960 962 958 964 960 961 959
    index 233 208 248 223 238 213 243 218 228 203
    sort 181 180 182 179 180 181 178 182 180 181
    """
  printed = """
    benchmark   runs  before  after         shift        p  suite p  drift  verdict
    decode     10+10   411.5  448.5  9.17% slower  1.09e-5  4.34e-5  no     SLOWER
    encode     10+10   960.5  960.5          none    0.779        1  no     unchanged
    index      10+10   207.5  225.5  8.57% slower   0.0289   0.0865  no     maybe slower
    sort       10+10     180  180.5          none    0.768        1  no     unchanged

    index: it looks slower, but among 4 benchmarks that may be luck. Try 20 repetitions on each side.

    4 benchmarks: 1 slower, 1 unsettled (1 maybe slower)
    """
  expect run_on(before, after, "--suite") == reported(1, printed)
}

test "a suite leaves out a benchmark that one file lacks, and a maybe is unsettled" {
  before = """
    down 120 121 122 123
    flat 50 60 55 65
    gone 7 8 9
    up 100 101 102 103
    """
  after = """
    down 100 101 102 103
    flat 52 63 57 61
    new 7 8 9
    up 120 121 122 123
    """
  printed = """
    benchmark  runs  before  after          shift       p  suite p  drift    verdict
    down        4+4   121.5  101.5  19.60% faster  0.0286   0.0858  too few  maybe faster
    flat        4+4    57.5     59   1.66% slower   0.886    0.886  too few  needs more
    gone        3+0       8      -              -       -        -  -        only before
    new         0+3       -      8              -       -        -  -        only after
    up          4+4   101.5  121.5  19.60% slower  0.0286   0.0858  too few  maybe slower

    down: 2 of 70 arrangements are at least this extreme.
    down: it looks faster, but among 3 benchmarks that may be luck. Try 8 repetitions on each side.
    flat: 62 of 70 arrangements are at least this extreme.
    flat: a change can't be shown or ruled out. Try 8 repetitions on each side.
    gone: it needs timings in both files.
    new: it needs timings in both files.
    up: 2 of 70 arrangements are at least this extreme.
    up: it looks slower, but among 3 benchmarks that may be luck. Try 8 repetitions on each side.

    5 benchmarks: 0 slower, 5 unsettled (1 maybe slower)
    """
  expect run_on(before, after, "--suite --counts") == reported(3, printed)
}

test "a suite p of exactly alpha passes, and an unchanged benchmark takes its place in the order" {
  before = """
    big 100 101 102
    flat 50 60 55
    tiny 1000 1001 1002 1003
    """
  after = """
    big 120 121 122
    flat 52 63 57
    tiny 1010 1011 1012 1013
    """
  printed = """
    benchmark  runs  before   after          shift       p  suite p  drift    verdict
    big         3+3     101     121  19.80% slower     0.1      0.2  too few  SLOWER
    flat        3+3      55      57   4.00% slower     0.7      0.7  too few  needs more
    tiny        4+4  1001.5  1011.5   0.99% slower  0.0286   0.0858  too few  unchanged

    flat: a change can't be shown or ruled out. Try 6 repetitions on each side.

    3 benchmarks: 1 slower, 1 unsettled
    """
  expect run_on(before, after, "--suite --alpha 0.2") == reported(1, printed)
}

test "a suite leaves the clock and the drift check as they were" {
  before = """
    hash 2 2 2 2
    idle 0 0 0 0 0 0 0
    steady 500 501 502 503
    warm 100 101 102 103 120 121 122 123
    """
  after = """
    hash 2 2 2 2
    idle 1 0 1 1 0 1 1
    steady 501 502 503 500
    warm 110 112 111 113 109 110 112 111
    """
  printed = """
    benchmark  runs  before  after              shift      p  suite p  drift    verdict
    hash        4+4       2      2               none      1        1  too few  coarse clock
    idle        7+7       0      1  infinitely slower  0.021    0.084  too few  maybe slower
    steady      4+4   501.5  501.5               none      1        1  too few  unchanged
    warm        8+8   111.5    111               none      1        1  before   needs more

    hash: the clock is too coarse to rule out a change. Time more work in each repetition.
    idle: it looks slower, but among 4 benchmarks that may be luck. Try 14 repetitions on each side.
    warm: a change can't be shown or ruled out. Try 16 repetitions on each side.
    warm: the run before the change got 19.60% slower as it went. Repeat it on a steady machine.

    4 benchmarks: 0 slower, 3 unsettled (1 maybe slower)
    """
  expect run_on(before, after, "--suite --tick 1") == reported(3, printed)
}

test "a suite may have no benchmark that both files have" {
  before = "old 1 2 3"
  after = "new 1 2 3"
  printed = """
    benchmark  runs  before  after  shift  p  suite p  drift  verdict
    new         0+3       -      2      -  -        -  -      only after
    old         3+0       2      -      -  -        -  -      only before

    new: it needs timings in both files.
    old: it needs timings in both files.

    2 benchmarks: 0 slower, 2 unsettled
    """
  expect run_on(before, after, "--suite") == reported(3, printed)
}

test "a stated suite size sets each suite p, and the repetitions to try" {
  before = """
    big 100 101 102
    flat 50 60 55
    tiny 1000 1001 1002 1003
    parse 70 71 72 73 74 75 76
    uneven 100 103 101 104 102 100 103 101 104 102
    """
  after = """
    big 120 121 122
    flat 52 63 57
    tiny 1010 1011 1012 1013
    parse 90 91 92 93 94 95 96
    uneven 120 121
    """
  printed = """
    benchmark  runs  before   after          shift         p  suite p  drift    verdict
    big         3+3     101     121  19.80% slower       0.1        1  too few  maybe slower
    flat        3+3      55      57   4.00% slower       0.7        1  too few  needs more
    parse       7+7      73      93  27.39% slower  0.000583    0.117  before   SLOWER
    tiny        4+4  1001.5  1011.5   0.99% slower    0.0286        1  too few  unchanged
    uneven     10+2     102   120.5  17.64% slower    0.0304        1  too few  maybe slower

    big: it looks slower, but among 200 benchmarks that may be luck. Try 7 repetitions on each side.
    flat: a change can't be shown or ruled out. Try 7 repetitions on each side.
    parse: the run before the change got 5.63% slower as it went. Repeat it on a steady machine.
    uneven: it looks slower, but among 200 benchmarks that may be luck. Try 7 repetitions after the change.

    5 benchmarks: 1 slower, 4 unsettled (2 maybe slower)
    """
  expect run_on(before, after, "--suite-size 200 --alpha 0.2") == reported(1, printed)
}

test "--suite may be given with its size, and a speedup still passes" {
  before = """
    a 100 101 102 103
    b 200 201 202 203
    quick 300 304 301 305 302 303
    """
  after = """
    a 101 102 103 100
    b 201 202 203 204
    quick 200 204 201 205 202 203
    """
  printed = """
    benchmark  runs  before  after          shift        p  suite p  drift    verdict
    a           4+4   101.5  101.5           none        1        1  too few  unchanged
    b           4+4   201.5  202.5   0.49% slower    0.458    0.915  too few  unchanged
    quick       6+6   302.5  202.5  49.26% faster  0.00217   0.0065  too few  faster

    3 benchmarks: 0 slower, 0 unsettled
    """
  expect run_on(before, after, "--suite --suite-size 3") == reported(0, printed)
}

test "a suite can't be smaller than the benchmarks that both files have" {
  before = "big 100 101 102\nflat 50 60 55\ntiny 1000 1001 1002 1003\ngone 1\n"
  after = "big 120 121 122\nflat 52 63 57\ntiny 1010 1011 1012 1013\nnew 1\n"
  with_files(before, after, () => {
    expect run_command("--suite-size 2 before after")
      == refusal("--suite-size: must be at least 3, the number of benchmarks that both files have")
    expect Arrangements.count.calls.is_empty()
    expect run_command("--suite-size 3 before after") == run_command("--suite before after")
  })
}
