// How many repetitions a test needs.
import big { Nat }
import ./change { Alpha, is_significant }
import ./distribution { ways_to_choose }
import ./evidence { Evidence }

// The fewest timings on each side that could pass the evidence threshold. At best the sides don't
// overlap, and then just two arrangements are that extreme: the real one and its opposite.
// In a suite, the threshold to pass is alpha divided by its size.
pub fn fewest_useful(alpha: Alpha, suite_size: Size = 1) -> Size {
  var size = 1
  loop {
    all = ways_to_choose(2 * size, size)
    best = Evidence { lead: size * size, extreme: Nat.from_u64(u64(2 * suite_size)), all }
    if is_significant(best, alpha) { return size }
    size += 1
  }
}

// What to try next. Nothing can promise a verdict, since the true shift may sit on the threshold.
pub fn suggested(before_size: Size, after_size: Size, fewest: Size) -> Int {
  max(2 * min(before_size, after_size), fewest)
}
