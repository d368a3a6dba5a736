import big { Nat }
import ./evidence { Timing }

// With so few values, generated timings often tie, as a coarse clock's do.
pub type SmallTiming = Int where 0 <= it <= 6
pub type SmallTimings = List<SmallTiming> where 1 <= it.size <= 6

// A length to give as --tick.
pub type StatedTick = Int where 0 <= it <= 6

pub fn timings(values: [Int]) -> List<Timing> { values.map(value => Nat.from_u64(u64(value))) }

pub fn as_ints(drawn: SmallTimings) -> List<Int> { drawn.map(timing => Int(timing)) }

// Every way to divide the pool into an old side, and a new side of `after_size` samples.
pub fn every_division(pool: [Int], after_size: Int) -> List<(List<Int>, List<Int>)> {
  var found = List<(List<Int>, List<Int>)>()
  for subset in 0..(1 << pool.size) {
    var before = List<Int>(), after = List<Int>()
    for at, value in pool {
      if ((subset >> at) & 1) == 1 { after.push(value) } else { before.push(value) }
    }

    if after.size == after_size { found.push((before, after)) }
  }

  found
}
