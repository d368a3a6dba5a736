import big { Nat }
import ./arithmetic { power_of_ten }
import ./numbers

fn fraction(part: Int, whole: Int) -> PValue {
  PValue { part: Nat.from_u64(u64(part)), whole: Nat.from_u64(u64(whole)) }
}

fn suite_ps(p_values: [PValue], suite_size: Size) -> List<PValue> {
  holm = Holm.of(p_values, suite_size)
  p_values.map(p => holm.suite_p(p))
}

fn shown(hundredths: [Int], suite_size: Size) -> Text {
  p_values = hundredths.map(part => fraction(part, 100))
  suite_ps(p_values, suite_size).map(p => numbers.p_value(p)).join(" ")
}

expect shown([], 0) == ""
expect shown([3], 1) == "0.03"
expect shown([20, 1, 4], 3) == "0.2 0.03 0.08"

// A smaller p-value's product may be the larger.
expect shown([3, 4, 5], 3) == "0.09 0.09 0.09"
expect shown([2, 2, 2, 60], 4) == "0.08 0.08 0.08 0.6"
expect shown([60, 70], 2) == "1 1"
expect shown([1, 2], 10) == "0.1 0.18"

fn are_equal(first: PValue, second: PValue) -> Bool {
  first.part.mul(second.whole) == second.part.mul(first.whole)
}

test "p-values that no float could tell apart are ordered exactly" {
  whole = power_of_ten(400)
  low = PValue { part: power_of_ten(30), whole }
  high = PValue { part: low.part.add(Nat.from_u64(1)), whole }
  expect suite_ps([high, low], 2).all(p => are_equal(p, low.scaled(2)))
}

type Whole = Int where 1 <= it <= 10
type Drawn { part: Whole, whole: Whole }

// Every drawn p-value is a whole number of these, and many are equal in different terms.
const units = 25_200

test "each suite p is the largest product so far, and at most 1" (drawn: List<Drawn>, others: u8) {
  suite_size = drawn.size + others % 4
  in_units = drawn.map(one => one.part * units / (10 * one.whole))
  order = List.filled_by(drawn.size, at => at).sorted_by(at => in_units[at])
  found = suite_ps(drawn.map(one => fraction(one.part, 10 * one.whole)), suite_size)

  var largest = 0
  for place, at in order {
    largest = max(largest, in_units[at] * (suite_size - place))
    expect are_equal(found[at], fraction(min(largest, units), units))
  }
}
