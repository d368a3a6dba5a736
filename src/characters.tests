import ./benchmark { pair_up }
import ./input { Marks, Run }

// Returns the timings or the error, as text.
fn outcome(contents: Str) -> Text {
  run = Run.parse(contents) catch e { return "{e}" }
  pair_up(run, run).map(found => "{found.name} {found.places} {found.before}").join("\n")
}

table Piece | text: Str {
  name      | "a"
  timing    | " 1"
  space     | " "
  comment   | "#"
  mark      | "\u{feff}"
  no_break  | "\u{a0}"
}

test "marks at the start of a line change neither the timings nor an error" (
  lines: List<(Marks, List<Piece>)>,
) {
  var plain = "", marked = ""
  for (marks, pieces) in lines {
    line = pieces.map(piece => piece.text).join("") + "\n"
    plain.add(line)
    marked.add("\u{feff}".repeat(marks) + line)
  }

  expect outcome(marked) == outcome(plain)
}

const forbidden: List<Text> = [
  "000B", "0085", "00A0", "1680", "2000", "2001", "2002", "2003", "2004", "2005", "2006", "2007",
  "2008", "2009", "200A", "200B", "2028", "2029", "202F", "205F", "3000", "FEFF",
]

fn refusal(code: Str) -> Text { "line 2: the character U+{code} isn't allowed here" }

test "a name is refused for just the forbidden characters, and a comment for just the mark" {
  for number in 0..=0x100ff {
    c = Char.of(u32(number)) else continue
    if c is ' ' | '\t' | '\n' | '\u{c}' | '\r' { continue }
    code = number.hex(4).upper_ascii()
    expect outcome("a 1\nb{c}b 2")
      == if forbidden.has(code) { refusal(code) } else { "a 0 [1]\nb{c}b 0 [2]" }
    expect outcome("a 1\n # b{c}b 2") == if code == "FEFF" { refusal(code) } else { "a 0 [1]" }
  }
}

test "a line's first forbidden character is named, wherever it is and whatever else is wrong" {
  code = each(forbidden)
  c = Char.of(u32(code.parse_digits(16) else panic("it's hex"))) else panic("it's a character")
  line = each(" @", " @b 2", " @# b", "b@", "b @ 2", "b 2@", "b 2 @", "3 4@", "b 2ms @", "b # @")
  expect outcome("a 1\n" + line.replace("@", "{c}") + each("", "\u{3000}\u{feff}")) == refusal(code)
}
