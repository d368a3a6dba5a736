// Reads one number, which may be a timing in a file or the value of --tick.
import big { Nat }
import ./arithmetic { power_of_ten }
import ./evidence { Timing }
import ./file_format { Number, number_in }

// A timing exactly as it was written: `digits` divided by 10 to the power `places`.
pub type Reading { digits: Nat, pub readonly places: Int }

pub spec fn Reading.number(self) -> Number { Number { digits: @digits.value(), places: @places } }

pub spec fn as_numbers(readings: [Reading]) -> [Number] {
  readings.map(reading => reading.number())
}

// Three digits cover every float, and keep a short word from standing for a gigantic number.
fn parse_exponent(text: Str) -> Int? {
  exponent = try text.to_int()
  if -999 <= exponent <= 999 { exponent } else { none }
}

pub fn parse_reading(word: Str) -> Reading? {
  claim if result is some(reading) { reading.number() == number_in(word) }

  lower = word.lower_ascii()
  (mantissa, suffix) = lower.cut('e')
  exponent = if suffix is some(text) { try parse_exponent(text) } else { 0 }
  (whole, after_point) = mantissa.cut('.')
  fraction = after_point else ""
  digits = try Nat.parse_decimal(whole + fraction, word.size)
  Reading { digits, places: fraction.size - exponent }
}

pub Reading is Shown {
  fn text(self) -> Text { "{@digits}e{-@places}" }
}

pub Reading is FromText {
  misfit = "must be a timing such as 12.5"
  fn read(text: Str) -> Reading? { parse_reading(text) }
}

pub fn Reading.is_zero(self) -> Bool {
  claim result == (@number().digits == 0)

  @digits.is_zero()
}

// The number times 10 to the power `places`, which has to make it whole.
pub fn Reading.scaled(self, places: Int) -> Timing {
  claim result.value() == @number().scaled(places)

  @digits.mul(power_of_ten(places - @places))
}

// The number times 10 to the power `places`, which may still have a fraction.
pub fn Reading.shifted(self, places: Int) -> Reading {
  claim result.number() == Number { ..@number(), places: @places - places }

  Reading { ..self, places: @places - places }
}
