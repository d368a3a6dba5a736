// Pairs each benchmark's timings from before and after, in one unit that makes them all whole.
import ./evidence { Timing, values }
import ./file_format { Number }
import ./input { Run, names_in }
import ./reading { Reading, as_numbers }

// Both sides' timings are multiplied by 10 to the power `places`, which makes them all whole. A
// side is empty if its file didn't have the benchmark.
pub data Benchmark { name: Text, places: Size, before: List<Timing>, after: List<Timing> }

pub spec fn has_both_sides(benchmark: Benchmark) -> Bool {
  benchmark.before.size > 0 and benchmark.after.size > 0
}

pub fn Benchmark.is_in_both(self) -> Bool {
  claim result == has_both_sides(self)

  not @before.is_empty() and not @after.is_empty()
}

// The timings are exactly these numbers, all in the benchmark's unit.
pub spec fn Benchmark.holds(self, before: [Number], after: [Number]) -> Bool {
  (before + after).all(number => number.places <= @places)
    and values(@before) == before.map(number => number.scaled(@places))
    and values(@after) == after.map(number => number.scaled(@places))
}

fn Benchmark.of(name: Text, before: [Reading], after: [Reading]) -> Benchmark {
  claim result.name == name and result.holds(as_numbers(before), as_numbers(after))

  var places = 0
  for one in before + after { places = max(places, one.places) }
  Benchmark {
    name,
    places,
    before: before.map(one => one.scaled(places)),
    after: after.map(one => one.scaled(places)),
  }
}

pub spec fn Benchmark.number_of(self, reading: Reading?) -> Number? {
  written = (try reading).number()
  Number { ..written, places: written.places - @places }
}

// Converts a time from the files' unit to the benchmark's, where it may still have a fraction.
pub fn Benchmark.in_own_unit(self, reading: Reading?) -> Reading? {
  claim result?.number() == @number_of(reading)

  (try reading).shifted(@places)
}

pub spec fn are_paired(benchmarks: [Benchmark], before: Run, after: Run) -> Bool {
  is_complete = every name: Text {
    if before.numbers(name).size > 0 or after.numbers(name).size > 0 {
      any one in benchmarks { one.name == name }
    }
  }

  is_complete
    and every at in 1..benchmarks.size { benchmarks[at - 1].name < benchmarks[at].name }
    and every one in benchmarks { one.holds(before.numbers(one.name), after.numbers(one.name)) }
}

// Returns every benchmark that's in either run, in order of name.
pub fn pair_up(before: Run, after: Run) -> List<Benchmark> {
  // **No benchmark is left out,** or listed twice, and each has all of its timings.
  claim are_paired(result, before, after)

  names = names_in(before, after)
  names.map(name => Benchmark.of(name, before.readings_of(name), after.readings_of(name)))
}
