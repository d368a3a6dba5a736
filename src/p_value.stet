// An exact p-value, which is a fraction that isn't kept in its lowest terms.
import big { Nat }
import ./change { Alpha, certainty, times }
import ./evidence { Evidence }

pub data PValue { part: Nat, whole: Nat } where not whole.is_zero()

pub fn PValue.of(evidence: Evidence) -> PValue {
  PValue { part: evidence.extreme, whole: evidence.all }
}

pub fn PValue.is_below(self, other: PValue) -> Bool {
  @part.mul(other.whole).compare(other.part.mul(@whole)) < 0
}

pub fn PValue.passes(self, alpha: Alpha) -> Bool {
  times(@part, certainty).compare(times(@whole, u64(alpha.units))) <= 0
}

// The product is at most 1.
pub fn PValue.scaled(self, factor: Size) -> PValue {
  product = times(@part, u64(factor))
  PValue { part: if product.compare(@whole) < 0 { product } else { @whole }, whole: @whole }
}
