// Reads a picture back as a player would see it: by where things are, and by the letters that are
// drawn. It follows only the `translate` of a group and the `y` of a panel.

pub type Kind = lit | unlit | print | title | desc

// Some words, and where they begin in the whole picture.
pub data Mark { kind: Kind, words: Text, x: F64, y: F64 }

fn attribute(tag: Str, name: Str) -> Str? { (try tag.cut_text(" {name}='").1).cut('\'').0 }

fn number(digits: Str?) -> F64 { (digits else "0").to_float() else panic("not a number") }

// How far an element moves what's inside it.
fn shift(tag: Str) -> (F64, F64) {
  if tag.starts_with("svg ") { return (0.0, number(attribute(tag, "y"))) }

  some(rest) = (attribute(tag, "transform") else "").cut_text("translate(").1 else return (0.0, 0.0)
  (across, down) = rest.cut(')').0.cut(' ')
  (number(across), number(down))
}

pub fn marks_in(svg: Str) -> List<Mark> {
  var marks = List<Mark>(), origins: List<(F64, F64)> = [(0.0, 0.0)], is_core = false
  var last_letter = 0.0
  for piece in svg.split('<') {
    (tag, some(content)) = piece.cut('>') else continue
    if tag.starts_with("/") {
      _ = origins.pop()
      continue
    }

    (x, y) = origins[origins.size - 1]
    if tag.starts_with("use href='#letter") {
      // A lit tube is drawn again, in white.
      edit word = marks[marks.size - 1]
      if is_core {
        word.kind = :lit
      } else {
        code = tag.trim_prefix("use href='#letter").cut('\'').0.to_int() else panic("no letter")
        across = number(attribute(tag, "x"))
        expect word.words.is_empty() or across > last_letter + 6.0  // A letter is 6 wide.
        last_letter = across
        word = Mark { ..word, words: "{word.words}{Char(u8(code))}", x, y }
      }
    } else if tag.starts_with("g ") {
      is_core = attribute(tag, "stroke") == "#fff"
      if attribute(tag, "role") == "img" { marks.push(Mark { kind: :unlit, words: "", x, y }) }
    } else if tag.starts_with("text ") {
      marks.push(Mark { kind: :print, words: content, x, y })
    } else if Kind.from_name(tag) is some(kind) {
      marks.push(Mark { kind, words: content, x, y })
    }

    if not tag.ends_with("/") {
      (across, down) = shift(tag)
      origins.push((x + across, y + down))
    }
  }

  expect origins.size == 1
  marks
}

// The width and height of all that a viewer shows.
pub fn extent(svg: Str) -> (F64, F64) {
  ["0", "0", width, height] =
    (attribute(svg, "viewBox") else "").words().list() else panic("the view begins at the origin")
  (number(width), number(height))
}
