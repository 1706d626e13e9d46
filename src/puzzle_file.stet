// Puzzles as text, for players to write and share. README.md gives the format.
import unicode
import ./cast { Century, Family, Sign, Trade, present }
import ./names { ordinal }
import ./pages { Page }
import ./prose
import ./rules { Puzzle }

pub const max_lots = 6
const byte_order_mark = "\u{feff}"

pub type Field = title | story | line | passengers | shopkeepers | wanted

// Lines are counted from 1.
pub type Fault = missing(Field) | at(line: Int, word: Text, problem: Text)

data Entry { field: Field, line: Int, value: Text }

fn Entry.fault(self, word: Str, problem: Str) -> Fault { :at(@line, word, problem) }

pub fn write(page: Page) -> Text {
  puzzle = page.puzzle
  lots: List<Text> =
    puzzle.goal.map(lot => if lot is some(sign) { names.shop(sign) } else { "empty" })
  var text = ""
  for field in Field.all {
    value: Text = match field {
      :title => page.title
      :story => page.story else ""
      :line => "{puzzle.first} to {puzzle.last}"
      :passengers => puzzle.passengers.map(family => family.name).join(" ")
      :shopkeepers => puzzle.shopkeepers.map(family => family.name).join(" ")
      :wanted => lots.join(", ")
    }

    if not value.is_empty() { text.add("{field.name}: {value}\n") }
  }

  text
}

// Fails with the first Fault that it finds.
pub fn read(contents: [u8]) -> Page {
  entries = entries_in(contents)
  title = read_prose(required(entries, :title), :title)
  story =
    entries.first_where(entry => entry.field == :story).map(entry => read_prose(entry, :story))
  (first, last) = read_line(required(entries, :line))

  // These are read in the file's order, so that a repeated name is reported at the repeat.
  var passengers = List<Family>(), shopkeepers = List<Family>(), goal = List<Sign?>()
  for entry in entries {
    match entry.field {
      :passengers => passengers = read_people(entry, first, last, shopkeepers)
      :shopkeepers => shopkeepers = read_people(entry, first, last, passengers)
      :wanted => goal = read_goal(entry)
      :title | :story | :line => {}
    }
  }

  if passengers.is_empty() { fail Fault.missing(:passengers) }

  Page { title, story, puzzle: Puzzle { first, last, passengers, shopkeepers, goal } }
}

fn entries_in(contents: [u8]) -> List<Entry> {
  var entries = List<Entry>(), line = 0
  for bytes in (contents.strip_prefix(byte_order_mark) else contents).split('\n') {
    line += 1
    decoded = bytes.utf8_lossy()
    text = unicode.trim(decoded)
    if text.is_empty() or text.starts_with("#") { continue }
    if bytes.utf8() is none { fail Fault.at(line, text, "save the file as UTF-8") }

    (label, some(rest)) = text.cut(':')
      else fail Fault.at(line, text, "write a field and a colon, as in title: Mind the Gap")
    name = unicode.trim(label)
    field = Field.from_name(name.lower_ascii())
      else fail Fault.at(line, name, "the fields are {Field.all.map(each => each.name).join(", ")}")

    if entries.any(entry => entry.field == field) {
      fail Fault.at(line, name, "a field can only be given once")
    }

    if rest.is_empty() { fail Fault.at(line, name, "a field can't be blank") }
    entries.push(Entry { field, line, value: unicode.trim(rest) })
  }

  entries
}

fn required(entries: [Entry], field: Field) -> Entry {
  entries.first_where(entry => entry.field == field) else fail Fault.missing(field)
}

fn read_prose(entry: Entry, kind: prose.Kind) -> Text {
  if prose.flaw_in(entry.value, kind) is some(flaw) { fail entry.fault(flaw.word, flaw.problem) }

  entry.value
}

fn read_line(entry: Entry) -> (Century, Century) {
  format = "write the line like 14 to 23"
  [start, joint, end] = unicode.words(entry.value) else fail entry.fault(entry.value, format)
  if not joint.equals_no_case_ascii("to") { fail entry.fault(joint, format) }

  first = read_century(entry, start)
  last = read_century(entry, end)
  if not (first <= present <= last) {
    fail entry.fault(if first > present { start } else { end }, "the line has to include {present}")
  }

  (first, last)
}

fn read_century(entry: Entry, word: Str) -> Century {
  if word.parse_digits(10) is some(number) and Century.of(number) is some(century) {
    return century
  }

  fail entry.fault(word, "a century is a number from 11 to 23")
}

fn read_people(entry: Entry, first: Century, last: Century, others: [Family]) -> List<Family> {
  var people = List<Family>()
  for word in unicode.words(entry.value) {
    family = Family.from_name(word.lower_ascii())
      else fail entry.fault(word, "nobody has that name: see `polite cast`")
    if people.has(family) or others.has(family) {
      fail entry.fault(word, "nobody can be named twice")
    }

    if not (first <= family.century <= last) {
      fail entry.fault(word, "the line doesn't reach the {ordinal(family.century)} century")
    }

    people.push(family)
  }

  people
}

fn read_goal(entry: Entry) -> List<Sign?> {
  var goal = List<Sign?>()
  for piece in entry.value.split(',') {
    lot = unicode.trim(piece)
    if lot.is_empty() {
      fail entry.fault(",", "each lot needs a shop, or the word empty")
    }

    if goal.size == max_lots {
      fail entry.fault(lot, "no more than {max_lots} lots can be wanted")
    }

    goal.push(if lot.equals_no_case_ascii("empty") { none } else { read_sign(entry, lot) })
  }

  if goal[goal.size - 1] is none {
    fail entry.fault(
      unicode.trim(entry.value.cut_last(',').1 else entry.value),
      "the last lot needs a shop",
    )
  }

  goal
}

// A kind and a trade may each be two words, as in "plague doctor tea room".
fn read_sign(entry: Entry, lot: Str) -> Sign {
  words = unicode.words(lot)
  for family in Family.all {
    kind_size = family.kind.words().count()
    if not words.first_items(kind_size).join(" ").equals_no_case_ascii(family.kind) { continue }

    label = words[kind_size..].join(" ")
    if label.is_empty() {
      fail entry.fault(lot, "a shop needs a trade: see `polite trades`")
    }

    trade = Trade.all.first_where(each => label.equals_no_case_ascii(each.label))
      else fail entry.fault(label, "there's no such trade: see `polite trades`")
    return Sign { family, trade }
  }

  fail entry.fault(lot, "a shop begins with a kind of person: see `polite cast`")
}
