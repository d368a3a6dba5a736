// What the command does when there's much to count, or when Go's answer is no good.
import big { Nat }
import server/scenarios
import ../arrangements { Arrangements, Tally }
import ../main { refusal, reported, run_on, slowed, steady }

with scenarios

test "a very large benchmark gets a warning, and still its verdict" {
  result = run_on("a" + " 1".repeat(4), "a" + " 2".repeat(10_001))
  expect result.exit_code == 1 and result.stderr.contains("may need much time and memory")
}

test "a benchmark of just 40,000 pairs gets no warning" {
  expect run_on("a" + " 1".repeat(4), "a" + " 2".repeat(10_000)).stderr == ""
}

test "no counts give no verdicts" {
  Arrangements.count.answer_next(:malformed)
  expect run_on(steady, slowed) == refusal(`"a": the arrangements couldn't be counted`)
}

test "wrong counts give no verdicts" {
  Arrangements.count.answer_next(:ok([]))
  expect run_on(steady, slowed) == refusal(`"a": the arrangement counts don't add up`)
}

test "counts that add up, but at the wrong totals, give no verdicts" {
  Arrangements.count.answer_next(:ok([Tally { total: 0, count: Nat.from_u64(70) }]))
  expect run_on(steady, slowed) == refusal(`"a": the arrangement counts don't add up`)
}

test "the counts are exact with some ties, with little else and with none" {
  before = """
    rows 1000 1011 1022 1033 1007 1018 1029 1003 1014 1025 1036 1010 1021 1032 1006
    rows 1017 1028 1002 1013 1024 1035 1009 1020 1031 1005 1016 1027 1001 1012 1023
    ticks 2 2 3 2 2 3 2 2 3 2 2 3 2 2 3 2 2 3 2 2 3 2 2 3 2 2 3 2 2 3
    ticks 2 2 3 2 2 3 2 2 3 2 2 3 2 2 3 2 2 3 2 2 3 2 2 3 2 2 3 2 2 3
    untied 1001 1015 1029 1043 1057 1071 1005 1019 1033 1047 1061 1075 1009 1023 1037
    untied 1051 1065 1079 1013 1027 1041 1055 1069 1003 1017 1031 1045 1059 1073 1007
    untied 1021 1035 1049 1063 1077 1011 1025 1039 1053 1067
    """
  after = """
    rows 1004 1015 1026 1037 1011 1022 1033 1007 1018 1029 1040 1014 1025 1036 1010
    rows 1021 1032 1006 1017 1028 1039 1013 1024 1035 1009
    ticks 3 2 3 4 3 2 3 4 3 2 3 4 3 2 3 4 3 2 3 4 3 2 3 4 3 2 3 4 3 2
    ticks 3 4 3 2 3 4 3 2 3 4 3 2 3 4 3 2 3 4 3 2 3 4 3 2 3 4 3 2 3 4
    untied 1010 1040 1070 1028 1058 1016 1046 1076 1034 1064 1022 1052
    """
  printed = """
    benchmark   runs  before  after          shift        p  drift  verdict
    rows       30+25  1017.5   1022   0.39% slower    0.161  no     unchanged
    ticks      60+60       2      3  33.33% slower  1.03e-7  no     SLOWER
    untied     40+12    1040   1043   0.28% slower    0.708  no     unchanged

    rows: 495102965049389 of 3085851035479212 arrangements are at least this extreme.
    ticks: 9941777569241701069400378592 of 96614908840363322603893139521372656 arrangements are at least this extreme.
    untied: 146018276094 of 206379406870 arrangements are at least this extreme.

    3 benchmarks: 1 slower, 0 unsettled
    """
  expect run_on(before, after, "--counts") == reported(1, printed)
}
