// The ground floor of one lot, and its signs. The origin is the lot's left edge, level with the
// top of its century's panel.
import markup
import /src/cast { Sign }
import /src/names
import /src/street { Lot }
import ./emblems
import ./neon { Pen }

pub const width = 220
pub const ground = 310
const middle = width / 2

// The signboard, window and door. An open shop's window is warmed by its neon.
pub fn woodwork(lot: Lot, number: Int) -> Html {
  tint = if lot.sign() is some(sign) { emblems.of_trade(sign.trade).colour } else { "#1c2140" }
  """
    <rect x='12' y='158' width='196' height='62' rx='6' fill='#090815' stroke='#332e52'/>
    <rect x='20' y='228' width='124' height='66' fill='#090815' stroke='#332e52' stroke-width='3'/>
    <rect x='20' y='228' width='124' height='66' fill='{tint}' opacity='.16'/>
    <path d='M158 {ground}V244Q158 228 179 228T200 244V{ground}Z' fill='#0d0b1c' stroke='#332e52' stroke-width='3'/>
    <text x='179' y='258' font-size='16' fill='#a9a2cf'>{number}</text><circle cx='193' cy='276' r='2' fill='#a9a2cf'/>
    """
}

// `before` is the sign that would be here if the player had stayed awake.
pub fn lights(lot: Lot, before: Sign?) -> Html {
  current: Html = match lot {
    :open(keeper) => signs(keeper.sign(), true)
    :back_soon(keeper) => "{signs(keeper.sign(), false)}{neon.text("back in 5 minutes", 82, 258, 7, Pen { colour: "#ffb0a0", width: 1.4 })}"
    :to_let =>
      neon.text("to let", middle, 182, 14, Pen { colour: "#4b4770", width: 1.8, is_lit: false })
  }

  struck: Html = if before is some(old_sign) and before != lot.sign() {
    struck_out(old_sign)
  } else {
    ""
  }

  "{current}{struck}"
}

fn signs(sign: Sign, is_lit: Bool) -> Html {
  family = emblems.of_family(sign.family)
  trade = emblems.of_trade(sign.trade)
  family_pen = Pen { colour: if is_lit { family.colour } else { "#433f66" }, width: 2.2, is_lit }
  trade_pen = Pen { colour: if is_lit { trade.colour } else { "#433f66" }, width: 3.0, is_lit }

  kind = neon.text(sign.family.kind, middle, 167, 12, family_pen)
  business = neon.text(
    sign.trade.label,
    middle,
    189,
    if sign.trade.label.size > 8 { 18 } else { 22 },
    trade_pen,
  )
  portrait = neon.outline(family.outline, middle, 128, 1.4, family_pen)
  wares: Html = if is_lit { neon.outline(trade.outline, 57, 236, 1.05, trade_pen) } else { "" }
  label = if is_lit { names.shop(sign) } else { "closed" }
  "<g><title>{label}</title>{kind}{business}{portrait}{wares}</g>"
}

// The old sign has been taken down, crossed out and left under the window.
fn struck_out(sign: Sign) -> Html {
  words = names.shop(sign)
  half = neon.text_width(words, 7) / 2.0 + 3.0
  dead = neon.text(words, 86, 299, 7, Pen { colour: "#9690bd", width: 1.0, is_lit: false })
  "<g><title>once {words}</title>{dead}<path d='M{(86.0 - half).to_fixed(1)} 304l{(2.0 * half).to_fixed(1)} -3' stroke='#ff5147' stroke-width='.9'/></g>"
}
