// Everything that the game says to the player.
import ./book
import ./cast { Century, Trade }

pub fn ordinal(century: Century) -> Text {
  suffix = match century {
    21 => "st"
    22 => "nd"
    23 => "rd"
    else => "th"
  }

  "{century}{suffix}"
}

pub fn contents() -> Text {
  var lines = ""
  for index, page in book.pages {
    span = "{ordinal(page.puzzle.first)} to {ordinal(page.puzzle.last)} century"
    lines.add("{index + 1}. {page.title.pad_end(27)}{span}, par {page.par}\n")
  }

  lines
}

pub fn trade_guide() -> Text {
  var guide = "Each generation changes the family business, and dresses for it.\n\n"
  for trade in Trade.all {
    shoulder = "{trade.cloth.label} ({trade.cloth.softness})"
    next = "becomes {trade.after(1).label}: {trade.excuse}"
    guide.add("  {trade.label.pad_end(13)}{shoulder.pad_end(15)}{next}\n")
  }

  guide
}
