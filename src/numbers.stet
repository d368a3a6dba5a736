// Writes exact numbers briefly.
import big { Nat }
import ./arithmetic { divide, power_of_ten, times }
import ./evidence { Timing }
import ./p_value { PValue }
import ./pool { Pool }

// Writes `digits` divided by 10 to the power `places`.
pub fn fixed(digits: Nat, places: Size) -> Text {
  if places == 0 { return digits.decimal() }
  text = digits.decimal().pad_start(places + 1, '0')
  "{text[..text.size - places]}.{text[text.size - places..]}"
}

fn trimmed(digits: Nat, places: Size) -> Text {
  var text = fixed(digits, places)
  if places == 0 { return text }
  while text.ends_with("0") { _ = text.pop() }
  text.trim_suffix(".")
}

const median_digits = 6

// Long fractions are rounded, but the whole part never is.
pub fn median(timings: [Timing], places: Size) -> Text {
  require not timings.is_empty()

  sorted = Pool.of(timings).timings

  // Half of the two middle timings is exact with one more place.
  middle = times(sorted[(sorted.size - 1) / 2].add(sorted[sorted.size / 2]), 5)
  dropped = (middle.decimal().size - median_digits).clamp(0, places + 1)
  trimmed(divide(middle, power_of_ten(dropped), :half_even), places + 1 - dropped)
}

// Gives three digits, rounded up so that the evidence never looks stronger than it is. This uses no
// floats, since a p-value can be smaller than any of them.
pub fn p_value(p: PValue) -> Text {
  // The p-value is `digits` divided by 10 to the power `places`.
  var places = p.whole.decimal().size - p.part.decimal().size + 2
  var digits = divide(p.part.mul(power_of_ten(places)), p.whole, :down)
  if digits.decimal().size < 3 { places += 1 }
  digits = divide(p.part.mul(power_of_ten(places)), p.whole, :up)

  if places <= 6 { return trimmed(digits, places) }
  point = digits.decimal().size - 1
  "{trimmed(digits, point)}e-{places - point}"
}
