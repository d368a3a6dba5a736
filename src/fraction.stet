// Exact fractions, for claims to use. None of this is run.

pub spec data Fraction { part: Int, whole: Int }

pub spec fn Fraction.is_valid(self) -> Bool { @part >= 0 and @whole > 0 }

pub spec fn Fraction.is_below_one(self) -> Bool { 0 <= @part < @whole }

pub spec fn Fraction.is_at_most(self, other: Fraction) -> Bool {
  opaque
  @part * other.whole <= other.part * @whole
}

pub spec fn Fraction.is_below(self, other: Fraction) -> Bool { not other.is_at_most(self) }

pub spec fn Fraction.times(self, factor: Int) -> Fraction {
  Fraction { ..self, part: @part * factor }
}

pub proof fn order_is_total(first: Fraction, second: Fraction) {
  claim first.is_at_most(second) or second.is_at_most(first)
}

// A smaller fraction and a smaller factor stay within any limit that the larger ones do.
pub proof fn smaller_products_pass(
  low: Fraction,
  high: Fraction,
  few: Int,
  many: Int,
  limit: Fraction,
) {
  require low.is_valid(), high.is_valid(), limit.is_valid()
  require low.is_at_most(high), few <= many, many >= 0

  claim if high.times(many).is_at_most(limit) { low.times(few).is_at_most(limit) }

  scaling_keeps_order(few, many, low.part * high.whole)
}
