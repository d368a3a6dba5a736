// What a file of timings says, for claims to use. None of this is run.
import big

// `digits` divided by 10 to the power `places`.
pub spec data Number { digits: Int, places: Int }

// The number times 10 to the power `places`, provided that it has no more places than that.
pub spec fn Number.scaled(self, places: Int) -> Int { @digits * big.power(10, places - @places) }

// The number that a well-formed word stands for.
pub spec fn number_in(word: [u8]) -> Number {
  (mantissa, suffix) = word.lower_ascii().cut('e')
  (whole, after_point) = mantissa.cut('.')
  fraction = after_point else []
  exponent = if suffix is some(text) { parsed_int(text) else 0 } else { 0 }
  Number { digits: value_of_digits(whole + fraction, 10), places: fraction.size - exponent }
}

pub spec fn without_marks(line: [u8]) -> [u8] {
  decreases line.size

  if line.strip_prefix("\u{feff}") is some(rest) { without_marks(rest) } else { line }
}

// A line ends with LF, CR LF or CR, and may begin with any number of byte-order marks.
pub spec fn lines_of(contents: [u8]) -> [[u8]] {
  contents.replace("\r\n", "\n").replace("\r", "\n").parts('\n').map(line => without_marks(line))
}

// All that follows the name, unless the line is another benchmark's or a comment.
pub spec fn numbers_on(line: [u8], name: [u8]) -> [Number] {
  words = line.word_list()
  if words.size == 0 or words[0] != name or name.starts_with("#") { return [] }
  words[1..].map(word => number_in(word))
}

pub spec fn numbers_for(lines: [[u8]], name: [u8]) -> [Number] {
  lines.flat_map(line => numbers_on(line, name))
}
