import ./benchmark { Benchmark, pair_up }
import ./helpers { timings }

fn paired(before: Str, after: Str) -> List<Benchmark> {
  pair_up(Run.parse(before), Run.parse(after))
}

fn benchmark(name: Str, places: Size, before: [Int], after: [Int]) -> Benchmark {
  Benchmark { name, places, before: timings(before), after: timings(after) }
}

test "a benchmark's lines are joined in order, and no benchmark is dropped" {
  expect paired("\u{feff}# a comment\r\nz 3\t1\r\n\r\n a 7\nz 2", "z 4\nm 5\n")
    == [benchmark("a", 0, [7], []), benchmark("m", 0, [], [5]), benchmark("z", 0, [3, 1, 2], [4])]
}

test "one number ties with itself however it's written" {
  expect paired("a 1.5 1.50 15e-1", "a .15E+1 001.5 2.")
    == [benchmark("a", 2, [150, 150, 150], [150, 150, 200])]
  expect paired("a 1e3", "a 2e2") == [benchmark("a", 0, [1000], [200])]
}

test "no digit is rounded away" {
  found = paired("a 0.00012345678901234567891", "a 99999999999999999999")[0]
  expect "{found.before[0]}" == "12345678901234567891"
  expect "{found.after[0]}" == "9".repeat(20) + "0".repeat(23)
}

test "an exponent is from -999 to 999" {
  found = paired("a 1e-999", "a 1e999")[0]
  expect found.places == 999 and "{found.before[0]}" == "1"
  expect "{found.after[0]}" == "1" + "0".repeat(1998)

  word = each("1e1000", "1e-1000")
  expect Run.parse("a {word}") fails InputError.bad_timing(1, word)
}

test "a word that isn't a timing is refused" {
  word = each("-1", "+1", "1ms", "NaN", "inf", ".", "1.2.3", "1,5", "1e", "e5", "1e1000", "#")
  expect Run.parse("a 1\nb 2 {word}") fails InputError.bad_timing(2, word)
}

expect Run.parse("12 13 14") fails InputError.no_name(1)
expect Run.parse("a 1\n\nb") fails InputError.no_timing(3)
expect Run.parse("a 1\r\n\ra 2\n\r\nb") fails InputError.no_timing(5)
expect Run.parse([0x61, 0xff, 0x20, 0x31]) fails InputError.not_utf8(1)
expect Run.parse("# nothing\n") fails InputError.empty

test "damaged input is read or refused, and never panics" (position: u8, byte: u8) {
  var contents = copy "# c\na 1.5e-3 20\nb .5E+2\n".bytes
  contents[Int(position) % contents.size] = byte
  run = Run.parse(contents) catch _ { return }
  expect pair_up(run, run).all(found => found.before == found.after and found.before.size > 0)
}

test "a carriage return ends a comment" {
  expect paired("# warming up\rslow 1 2\nb 3\n", "b 4")
    == [benchmark("b", 0, [3], [4]), benchmark("slow", 0, [1, 2], [])]
}

test "files that each begin with a byte-order mark can be joined" {
  expect paired("\u{feff}a 1 2\r\n" + "\u{feff}a 3\r\n", "a 4")
    == [benchmark("a", 0, [1, 2, 3], [4])]
}

table Ending | text: Str {
  lf         | "\n"
  cr_lf      | "\r\n"
  cr         | "\r"
}

type Content = blank | comment | timing(u8)
pub type Marks = Int where 0 <= it <= 4
type Line { marks: Marks, content: Content, ending: Ending }

test "every timing is read, however the lines begin and end" (lines: List<Line>) {
  var contents = "", expected = List<Int>()
  for line in lines {
    contents.add("\u{feff}".repeat(line.marks))
    match line.content {
      :blank => {}
      :comment => contents.add("# a 1")
      :timing(value) => {
        contents.add("a {value}")
        expected.push(value)
      }
    }

    contents.add(line.ending.text)
  }

  expect paired(contents + "a 0", "a 1") == [benchmark("a", 0, expected + [0], [1])]
}

test "a number isn't a name, even if it couldn't be a timing" {
  word = each("-1", "+3", "-.5e-3", "1e1000", "1e-1000", "1e99999999999999999999")
  expect Run.parse("a 1\n{word} 5 5") fails InputError.no_name(2)
}

test "no timing is taken for a name" {
  word = each("0", "007", "2.", ".5", "9".repeat(400)) + each("", "e0", "E+2", "e-999", "e999")
  expect parse_reading(word) is not none
  expect Run.parse("{word} 5") fails InputError.no_name(1)
}

test "a name may begin like a number" {
  name = each("1k", "3des", "1.2.3", "e5", "1e", "-", "-O2", "inf", "NaN")
  expect paired("{name} 1", "{name} 2") == [benchmark(name, 0, [1], [2])]
}
