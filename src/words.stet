// Everything that the game says to the player.
import ./cast { Trade }

pub fn trade_guide() -> Text {
  var guide = "Each generation changes the family business, and dresses for it.\n\n"
  for trade in Trade.all {
    shoulder = "{trade.cloth.label} ({trade.cloth.softness})"
    next = "becomes {trade.after(1).label}: {trade.excuse}"
    guide.add("  {trade.label.pad_end(13)}{shoulder.pad_end(15)}{next}\n")
  }

  guide
}
