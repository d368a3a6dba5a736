// Reads files of timings, where each line is a benchmark's name and one or more of its timings.
import system
import ./characters { first_forbidden, is_visible }
import ./file_format { Number, lines_of, number_in, numbers_for, without_marks }
import ./reading { Reading, as_numbers, parse_reading }

// The timings in one file, by benchmark, in the order that they were taken.
pub type Run { readings: Map<Text, List<Reading>> }
  // **No name hides a character,** which would part it from the same name in the other file.
  claim every name, _ in @readings { is_visible(name) }

pub spec fn Run.numbers(self, name: Text) -> [Number] {
  if @readings.get(name) is some(found) { as_numbers(found) } else { [] }
}

pub spec fn Run.is_read_from(self, contents: [u8]) -> Bool {
  every name: Text { @numbers(name) == numbers_for(lines_of(contents), name) }
}

pub type InputError =
  | not_utf8(line: Int)
  | forbidden(line: Int, character: Char)
  | no_name(line: Int)
  | no_timing(line: Int)
  | bad_timing(line: Int, word: Text)
  | empty

InputError is Shown {
  fn text(self) -> LogLine {
    match self {
      :not_utf8(line) => "line {line}: the text isn't UTF-8"
      :forbidden(line, character) => {
        code = system.unquoted_line(Int(character).hex(4).upper_ascii())
        "line {line}: the character U+{code} isn't allowed here"
      }
      :no_name(line) => "line {line}: expected a benchmark's name before the timings"
      :no_timing(line) => "line {line}: expected a timing after the benchmark's name"
      :bad_timing(line, word) => "line {line}: expected a timing such as 12.5, but found: {word}"
      :empty => "there are no timings"
    }
  }
}

// This includes numbers that can't be timings, such as -1.
fn is_number(word: Str) -> Bool {
  _ = word.parse_float() catch e { return e is :too_large }
  true
}

// Any line may begin with byte-order marks, since files may have been joined.
fn skip_marks(line: [u8]) -> List<u8> {
  claim result == without_marks(line)

  var rest = line
  while rest.strip_prefix("\u{feff}") is some(shorter) { rest = shorter }

  copy rest
}

fn split_lines(contents: [u8]) -> List<List<u8>> {
  claim result == lines_of(contents)

  plain = contents.replace("\r\n", "\n").replace("\r", "\n")
  plain.split('\n').map(line => skip_marks(line))
}

pub fn Run.parse(contents: [u8]) -> Run {
  // **No timing is left out.** Each name gets exactly the numbers on its lines, in order.
  claim if succeeds { result.is_read_from(contents) }

  lines = split_lines(contents)
  var readings = Map<Text, List<Reading>>()
  for at, bytes in lines {
    invariant every known, _ in readings { is_visible(known) }
    invariant every other: Text {
      Run { readings }.numbers(other) == numbers_for(lines[..at], other)
    }

    prove lines[..at + 1] == lines[..at] + [bytes]
    line = at + 1
    text = bytes.utf8() else fail InputError.not_utf8(line)
    words = text.words().list()
    name = words.first() else continue
    is_comment = name.starts_with("#")
    if first_forbidden(words, is_comment) is some(c) { fail InputError.forbidden(line, c) }
    if is_comment { continue }

    // Taking a number for a name would lose a timing without a word.
    if is_number(name) { fail InputError.no_name(line) }
    if words.size == 1 { fail InputError.no_timing(line) }

    edit found = readings.get_or_insert(name, [])
    spec earlier = as_numbers(found)
    for done, word in words[1..] {
      invariant as_numbers(found)
        == earlier + bytes.word_list()[1..1 + done].map(one => number_in(one))

      found.push(parse_reading(word) else fail InputError.bad_timing(line, word))
    }
  }

  if readings.is_empty() { fail InputError.empty }
  Run { readings }
}

pub fn Run.readings_of(self, name: Text) -> List<Reading> {
  claim as_numbers(result) == @numbers(name)

  if @readings.get(name) is some(found) { found } else { [] }
}

pub fn names_in(before: Run, after: Run) -> List<Text> {
  claim every name: Text {
    result.has(name) == (before.readings.has(name) or after.readings.has(name))
  }

  claim every at in 1..result.size { result[at - 1] < result[at] }

  var names = (before.readings.keys() + after.readings.keys()).sorted()
  names.dedup()
  names
}
