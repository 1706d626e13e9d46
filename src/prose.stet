// What a title or a story may say, whether it's in a puzzle file or typed after --title.
import unicode

pub table Kind | max_length: Size {
  title        | 40
  story        | 120
}

// `word` is the part of the text that's to blame, or the kind's name if it's all of it.
pub data Flaw { word: Text, problem: Text }

pub data BadTitle { problem: Text }

// Returns the first thing that's wrong with the text, or none if it will do.
pub fn flaw_in(text: Str, kind: Kind) -> Flaw? {
  length = text.char_count()
  if length > kind.max_length {
    return Flaw {
      word: kind.name,
      problem: "it has {length} characters, and there's room for {kind.max_length}",
    }
  }

  for word in text.split(' ') {
    letter = word.char_list().first_where(each => not is_printable(each)) else continue
    code = Int(letter).hex(4).upper_ascii()
    return Flaw { word, problem: "a {kind.name} can't have the unprintable U+{code}" }
  }

  none
}

// Joiners and no-break spaces are welcome, since some scripts and emoji need them.
fn is_printable(letter: Char) -> Bool {
  not letter.is_unsafe_to_print() and unicode.category(letter) != :unassigned
}

// Reads a title by itself. Like any of a file's fields, it's UTF-8, trimmed and not blank.
pub fn read_title(typed: [u8]) -> Text {
  text = typed.utf8() else fail BadTitle { problem: "a title has to be UTF-8" }
  title = unicode.trim(text)
  if title.is_empty() { fail BadTitle { problem: "a title can't be blank" } }
  if flaw_in(title, :title) is some(flaw) { fail BadTitle { problem: flaw.problem } }

  title
}
