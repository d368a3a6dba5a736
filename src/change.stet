// Decides whether timings changed, by the user's two thresholds.
import ./arithmetic { times }
import ./evidence { Evidence, Timing, values }
import ./p_value { Alpha }
import ./textbook { all_count, extreme_count, lead_of, swapping_negates_the_lead }

pub type Percent = Decimal(2)
pub type MinShift = Percent where it >= 0, "can't be negative"

pub data Thresholds { alpha: Alpha, min_shift: MinShift }

pub const hundred_percent = 10_000  // The units of a Percent in 100%.

pub type Change = slower | faster

// The evidence threshold: the p-value is at most alpha.
pub spec fn passes_evidence(evidence: Evidence, alpha: Alpha) -> Bool {
  evidence.p.part.value() * 1_000_000_000 <= evidence.p.whole.value() * alpha.units
}

// The same, of the textbook's p-value for these timings.
pub spec fn passes_rank_test(before: [Int], after: [Int], alpha: Alpha) -> Bool {
  extreme_count(before, after) * 1_000_000_000 <= all_count(before, after) * alpha.units
}

pub spec fn grew_by(from: Timing, to: Timing, shift: MinShift) -> Bool {
  to.value() > from.value() and (to.value() - from.value()) * 10_000 >= from.value() * shift.units
}

// The size threshold: more than half of all pairs of timings grew by at least the shift. That's the
// same as saying that the median pair did.
pub spec fn passes_size(from: [Timing], to: [Timing], shift: MinShift) -> Bool {
  2 * to.sum(timing => from.count(other => grew_by(other, timing, shift))) > from.size * to.size
}

fn has_grown(from: Timing, to: Timing, shift: MinShift) -> Bool {
  claim result == grew_by(from, to, shift)

  to.compare(from) > 0
    and times(to, hundred_percent).compare(times(from, u64(shift.units) + hundred_percent)) >= 0
}

pub fn mostly_grew(from: [Timing], to: [Timing], shift: MinShift) -> Bool {
  claim result == passes_size(from, to, shift)

  grown = to.sum(timing => from.count(other => has_grown(other, timing, shift)))
  2 * grown > from.size * to.size
}

pub fn detect(
  before: [Timing],
  after: [Timing],
  evidence: Evidence,
  thresholds: Thresholds,
) -> Change? {
  // **Both thresholds.** A change is reported when it passes both, and only then.
  spec is_proven = passes_evidence(evidence, thresholds.alpha)
  claim (result == :slower) == (is_proven and passes_size(before, after, thresholds.min_shift))
  claim (result == :faster) == (is_proven and passes_size(after, before, thresholds.min_shift))

  // Nobody is blamed for a slowdown unless more pairs got slower than got faster.
  claim if result == :slower { lead_of(values(before), values(after)) > 0 }

  proof growth_leads(before, after, thresholds.min_shift)
  proof growth_goes_one_way(before, after, thresholds.min_shift)

  if not evidence.p.passes(thresholds.alpha) { return none }
  if mostly_grew(before, after, thresholds.min_shift) { return :slower }
  if mostly_grew(after, before, thresholds.min_shift) { return :faster }
  none
}

// Each pair that grew adds 1 to the lead, and no other pair takes away more than 1.
proof fn growth_leads(from: [Timing], to: [Timing], shift: MinShift) {
  claim lead_of(values(from), values(to))
    >= 2 * to.sum(timing => from.count(other => grew_by(other, timing, shift)))
      - from.size * to.size

  if to.last() is some(last) { growth_leads(from, to[..to.size - 1], shift) }
}

// The two can't both pass the size threshold, since each would need the lead to go its way.
pub proof fn growth_goes_one_way(before: [Timing], after: [Timing], shift: MinShift) {
  claim not (passes_size(before, after, shift) and passes_size(after, before, shift))

  growth_leads(before, after, shift)
  growth_leads(after, before, shift)  // The same, from the other side.
  swapping_negates_the_lead(values(before), values(after))
}

// Two runs with the same results are never called slower or faster, whatever Go says.
pub proof fn the_same_timings_never_change(
  timings: [Timing],
  evidence: Evidence,
  thresholds: Thresholds,
) {
  claim if detect(timings, timings, evidence, thresholds) returns change { change is none }
}
