// The puzzle's title, and the strip under the present that shows what's wanted there.
import markup
import unicode
import /src/cast { Sign }
import /src/names
import /src/session { Session }
import /src/street
import ./neon { Pen }
import ./shopfront

pub const title_height = 150
pub const goal_height = 64
const subtitle_colour = "#2fe3ff"
const column_width = 12  // Of plain lettering, in which a wide character takes two columns.

pub fn title(played: Session, width: Int) -> Html {
  naps = played.naps.size.with_noun("nap", "naps")
  status = if street.is_won(played.game) { "home in {naps}" } else { "{naps} so far" }
  target = if played.par is some(par) { "   par {par}" } else { "" }
  game_name =
    neon.text("Too Polite to Move", width / 2, 28, 48, Pen { colour: "#ff4fa3", width: 5.0 })
  line = "{played.page.title}   {status}{target}"
  subtitle: Html = if neon.can_write(line) {
    neon.text(line, width / 2, 102, 18, Pen { colour: subtitle_colour, width: 2.4 })
  } else {
    "{plain_text(played.page.title, width / 2, 112)}{plain_text("{status}{target}", width / 2, 138)}"
  }

  "<g filter='url(#glow)'><rect width='{width}' height='{title_height}' fill='none'/>{game_name}{subtitle}</g>"
}

// One line in the viewer's own font, centred on `middle`. Its length is fixed, so that it fits
// however wide that font's letters are.
fn plain_text(words: Str, middle: Int, baseline: Int) -> Html {
  length = max(unicode.display_width(words), 1) * column_width
  "<text x='{middle}' y='{baseline}' font-family='monospace' font-size='20' fill='{subtitle_colour}' textLength='{length}' lengthAdjust='spacingAndGlyphs' xml:space='preserve'>{words}</text>"
}

pub fn goal_heading() -> Html { neon.text("wanted", 120, 22, 20, Pen { colour: "#ffe9b8" }) }

// One lot's part of the strip, with the same left edge as its shopfront.
pub fn goal(wanted: Sign?, found: Sign?) -> Html {
  is_met = wanted == found
  (colour, mark) = if is_met {
    ("#35f59a", "M0 7L5 12L14 0")
  } else {
    ("#ff6b61", "M1 0L13 12M13 0L1 12")
  }

  (first, second) = if wanted is some(sign) {
    (sign.family.kind, sign.trade.label)
  } else {
    ("nothing", "open")
  }

  pen = Pen { colour, width: 1.7, is_lit: false }
  """
    <g><desc>{names.wanted(wanted)}: {if is_met { "yes" } else { "no" }}</desc>
    <rect x='8' y='6' width='{shopfront.width - 16}' height='52' rx='8' fill='{colour}' fill-opacity='.08' stroke='{colour}' stroke-opacity='.5'/>
    {neon.outline(mark, 22, 26, 1.0, pen)}{neon.text(first, 124, 15, 12, pen)}{neon.text(second, 124, 35, 14, pen)}</g>
    """
}
