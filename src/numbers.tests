import ./helpers { timings }

expect fixed(Nat.from_u64(5), 2) == "0.05"
expect fixed(Nat.from_u64(1000), 2) == "10.00"

expect median(timings([300, 100, 200]), 0) == "200"
expect median(timings([2, 1]), 3) == "0.0015"
expect median(timings([0, 0]), 2) == "0"
expect median(timings([123_456_789]), 12) == "0.000123457"
expect median(timings([1_234_565]), 6) == "1.23456" and median(timings([1_234_575]), 6) == "1.23458"
expect median(timings([123_456_789]), 0) == "123456789"

fn odds(extreme: u64, all: Nat) -> Text {
  p_value(PValue { part: Nat.from_u64(extreme), whole: all })
}

expect odds(70, Nat.from_u64(70)) == "1"
expect odds(2, Nat.from_u64(20)) == "0.1"
expect odds(2, Nat.from_u64(70)) == "0.0286"
expect odds(500_001, power_of_ten(7)) == "0.0501"
expect odds(9999, power_of_ten(4)) == "1"
expect odds(2, Nat.from_u64(184_756)) == "1.09e-5"
expect odds(9999, power_of_ten(12)) == "1e-8"
expect odds(25, power_of_ten(401)) == "2.5e-400"

test "a p-value is never understated, or overstated by more than 1%" (count: u32, others: u32) {
  extreme = u64(count) + 1
  exact = F64(extreme) / F64(extreme + others)
  shown = odds(extreme, Nat.from_u64(extreme + others)).to_float() else panic("it's a number")
  expect exact <= shown <= exact * 1.01
}
