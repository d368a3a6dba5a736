// How many repetitions a test needs.
import big { Nat }
import ./distribution { ways_to_choose }
import ./p_value { Alpha, PValue }

// The fewest timings on each side that could pass the evidence threshold. At best the sides don't
// overlap, and then just two arrangements are that extreme: the real one and its opposite.
// In a suite, the threshold to pass is alpha divided by its size.
pub fn fewest_useful(alpha: Alpha, suite_size: Size = 1) -> Size {
  var size = 1
  loop {
    best = PValue { part: Nat.from_u64(u64(2 * suite_size)), whole: ways_to_choose(2 * size, size) }
    if best.passes(alpha) { return size }
    size += 1
  }
}

// What to try next. Nothing can promise a verdict, since the true shift may sit on the threshold.
pub fn suggested(before_size: Size, after_size: Size, fewest: Size) -> Int {
  max(2 * min(before_size, after_size), fewest)
}
