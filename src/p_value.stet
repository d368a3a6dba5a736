// An exact p-value, which is a fraction that isn't kept in its lowest terms.
import big { Nat }
import ./arithmetic { times }
import ./fraction { Fraction }

pub type Probability = Decimal(9)
pub type Alpha = Probability where 0 < it < 1, "must be above 0 and below 1"

const certainty = 1_000_000_000  // The units of a Probability in 1.

// No count comes near 8 TB. Saying so tells the prover that every comparison in a sort returns.
type Count = Nat where it.limbs.size <= 1 << 40

pub data PValue { part: Count, whole: Count } where not whole.is_zero()

pub spec fn PValue.value(self) -> Fraction {
  claim result.is_valid()

  Fraction { part: @part.value(), whole: @whole.value() }
}

pub spec fn fractions(p_values: [PValue]) -> [Fraction] { p_values.map(p => p.value()) }

pub spec fn limit_of(alpha: Alpha) -> Fraction {
  Fraction { part: alpha.units, whole: 1_000_000_000 }
}

pub fn PValue.is_below(self, other: PValue) -> Bool {
  claim result == @value().is_below(other.value())

  @part.mul(other.whole).compare(other.part.mul(@whole)) < 0
}

pub fn PValue.passes(self, alpha: Alpha) -> Bool {
  claim result == @value().is_at_most(limit_of(alpha))

  times(@part, certainty).compare(times(@whole, u64(alpha.units))) <= 0
}

pub fn PValue.max(self, other: PValue) -> PValue {
  claim result == self or result == other
  claim every limit: Fraction {
    if limit.is_valid() {
      result.value().is_at_most(limit)
        == (@value().is_at_most(limit) and other.value().is_at_most(limit))
    }
  }

  if @is_below(other) { other } else { self }
}

// The product is at most 1.
pub fn PValue.scaled(self, factor: Size) -> PValue {
  claim result.part.value() <= result.whole.value()
  claim every limit: Fraction {
    if limit.is_below_one() {
      result.value().is_at_most(limit) == @value().times(factor).is_at_most(limit)
    }
  }

  product = times(@part, u64(factor))
  PValue { part: if product.compare(@whole) < 0 { product } else { @whole }, whole: @whole }
}
