// Evens out the spacing and case of what people type.
import unicode

// Trims the text, and makes each run of white space a single plain space.
pub fn tidy(text: Str) -> Text {
  var tidied = "", is_after_space = false
  for char in unicode.trim(text).chars {
    if not char.is_space() {
      if is_after_space { tidied.push(' ') }
      tidied.push_char(char)
    }

    is_after_space = char.is_space()
  }

  tidied
}

// Leaves out the characters that show as nothing, such as a zero-width space. It's not for numbers,
// where a soft hyphen may be meant as a minus sign.
pub fn visible(text: Str) -> Text {
  if text.is_ascii() { return text }
  unicode.split_where(text, char => unicode.is_default_ignorable(char)).join("")
}

// Two names are the same if their keys are.
pub fn key(name: Str) -> Text { unicode.name_key(tidy(visible(name))) }

pub fn is_footnote_mark(char: Char) -> Bool { char is '*' | '†' | '‡' }

pub fn without_footnote_marks(name: Str) -> Text {
  unicode.split_where(name, char => is_footnote_mark(char)).join("")
}

// Leaves out *, †, ‡, and round brackets with their contents. A bracket that isn't closed runs to
// the end, since a separator inside it may have cut the name short.
pub fn without_footnotes(name: Str) -> Text {
  var bare = "", depth = 0
  for char in name.chars {
    match char {
      '(' => depth += 1
      ')' => if depth > 0 { depth -= 1 }
      else => if depth == 0 and not is_footnote_mark(char) { bare.push_char(char) }
    }
  }

  bare
}

expect tidy(" Loss\u{a0} on\ndrying ") == "Loss on drying"
expect key("LOSS  on Drying") == key("loss on drying")
expect key("Impurity A") != key("Impurity B")
