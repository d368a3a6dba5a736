// Small steps of exact arithmetic, on numbers of any size.
import big { Nat }

pub fn times(number: Nat, factor: u64) -> Nat {
  claim result.value() == number.value() * factor

  number.mul(Nat.from_u64(factor))
}

pub fn power_of_ten(exponent: Int) -> Nat { Nat.from_u64(10).pow(exponent) }

pub fn divide(dividend: Nat, divisor: Nat, rounding: Round) -> Nat {
  require not divisor.is_zero()

  claim if rounding == :down { result.value() == dividend.value() / divisor.value() }

  quotient = dividend.to_integer().div_rounded(divisor.to_integer(), rounding)
    else panic("the divisor isn't zero")
  quotient.magnitude
}
