// The characters that a line of a file may not hold, once its leading byte-order marks are skipped.

fn is_forbidden(c: Char, is_in_comment: Bool) -> Bool {
  match c {
    // A byte-order mark is where another file was joined on, whose first line a comment would hide.
    '\u{feff}' => true

    // These look like a space or like nothing, but don't separate words.
    '\u{b}' | '\u{85}' | '\u{a0}' | '\u{1680}' | '\u{2000}'..='\u{200b}' => not is_in_comment
    '\u{2028}' | '\u{2029}' | '\u{202f}' | '\u{205f}' | '\u{3000}' => not is_in_comment
    else => false
  }
}

pub spec fn is_visible(word: Str) -> Bool {
  opaque
  every c in word.char_list() { not is_forbidden(c, false) }
}

pub fn first_forbidden(words: [Str], is_comment: Bool) -> Char? {
  claim if result is none and not is_comment {
    every word in words { is_visible(word) }
  }

  for word in words {
    for c in word.chars {
      if is_forbidden(c, is_comment) { return c }
    }
  }

  none
}
