import ./book
import ./pages { Page }
import ./puzzle_file { read, write }

test "a title by itself is trimmed, and then counted in characters" {
  expect read_title("  {"🚋".repeat(40)}\u{a0}") == "🚋".repeat(40)
  expect read_title("🚋".repeat(41)) fails BadTitle { .. }
}

test "a title by itself is read as it is in a file" (text: Text) {
  alone: Text? = some(read_title(text)) catch _ { none }
  if alone is some(title) {
    page = Page { ..book.levels[4].page, title }
    expect read(write(page)) == page
  }

  // In a file, a line break would end the title.
  if not text.has('\n') {
    file = "title: {text}\nline: 21 to 21\npassengers: dot"
    expect alone == (some(read(file).title) catch _ { none })
  }
}
