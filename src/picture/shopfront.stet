// The ground floor of one lot, and its signs. The origin is the lot's left edge, level with the
// top of its century's panel.
import markup
import /src/cast { Century, Sign }
import /src/names
import /src/street { Lot }
import ./emblems
import ./neon { Pen }

pub const width = 220
pub const ground = 310
const middle = width / 2

// The signboard, window and door. An open shop's window is warmed by its neon.
pub fn woodwork(lot: Lot, number: Int) -> Html {
  tint = if lot.sign() is some(sign) { emblems.of_trade(sign.trade).colour } else { "#1c2140" }
  """
    <rect x='12' y='158' width='196' height='62' rx='6' fill='#090815' stroke='#332e52'/>
    <rect x='20' y='228' width='124' height='66' fill='#090815' stroke='#332e52' stroke-width='3'/>
    <rect x='20' y='228' width='124' height='66' fill='{tint}' opacity='.16'/>
    <path d='M158 {ground}V244Q158 228 179 228T200 244V{ground}Z' fill='#0d0b1c' stroke='#332e52' stroke-width='3'/>
    <text x='179' y='258' font-size='16' fill='#a9a2cf'>{number}</text><circle cx='193' cy='276' r='2' fill='#a9a2cf'/>
    """
}

// `before` is the sign that would be here if the player had stayed awake.
pub fn lights(lot: Lot, before: Sign?, century: Century, at: Size) -> Html {
  current: Html = match lot {
    :open(keeper) => signs(keeper.sign(), true)
    :back_soon(keeper) => "{signs(keeper.sign(), false)}{neon.text("back in 5 minutes", 82, 258, 7, Pen { colour: "#ffb0a0", width: 1.4 })}"
    :to_let => advertisement(century, at)
  }

  struck: Html = if before is some(old_sign) and before != lot.sign() {
    struck_out(old_sign)
  } else {
    ""
  }

  "{current}{struck}"
}

// What the letting agent has to say for each century's empty shops.
table boasts(century: Century) -> Str {
  11   => "freshly pillaged,dry straw,goat included,near longships,has a roof"
  12   => "quiet neighbours,handy for matins,few rats,recently blessed,nearly level"
  13   => "moat views,siege ready,pay in turnips,no dragons,own bucket"
  14   => "suddenly vacant,just a cough,rats negotiable,well aired,going fast"
  15   => "leans a bit,flat earth views,now with stairs,witch free,some glass"
  16   => "priest hole,suit sixth wife,bard upstairs,ruff area,mind your head"
  17   => "hardly burnt,no dancing,tulips accepted,now with gravity,ghost included"
  18   => "low window tax,wig storage,gin on tap,no highwaymen,suit fop"
  19   => "own urchin,fog included,indoor drains,arsenic decor,gas lit"
  20   => "best asbestos,avocado suite,fax ready,shag carpet,ample parking"
  21   => "cosy,vibrant area,suit pop up,some wifi,no deposit back"
  22   => "air extra,above sea level,drone perch,nearly real,moon views"
  else => "humans welcome,gravity optional,rarely abducted,larger inside,earth views"
}

// This is dimmer than any shop's sign, so that the shops stand out.
fn advertisement(century: Century, at: Size) -> Html {
  choices = boasts(century).split(',').list()
  heading =
    neon.text("to let", middle, 170, 16, Pen { colour: "#a8647e", width: 2.0, is_lit: false })
  boast = neon.text(choices[at % choices.size], middle, 197, 11, Pen {
    colour: "#6f86b8",
    width: 1.4,
    is_lit: false,
  })

  "{heading}{boast}"
}

fn signs(sign: Sign, is_lit: Bool) -> Html {
  family = emblems.of_family(sign.family)
  trade = emblems.of_trade(sign.trade)
  family_pen = Pen { colour: if is_lit { family.colour } else { "#433f66" }, width: 2.2, is_lit }
  trade_pen = Pen { colour: if is_lit { trade.colour } else { "#433f66" }, width: 3.0, is_lit }

  kind = neon.text(sign.family.kind, middle, 167, 12, family_pen)
  business = neon.text(
    sign.trade.label,
    middle,
    189,
    if sign.trade.label.size > 8 { 18 } else { 22 },
    trade_pen,
  )
  portrait = neon.outline(family.outline, middle, 128, 1.4, family_pen)
  wares: Html = if is_lit { neon.outline(trade.outline, 57, 236, 1.05, trade_pen) } else { "" }
  label = if is_lit { names.shop(sign) } else { "closed" }
  "<g><title>{label}</title>{kind}{business}{portrait}{wares}</g>"
}

// The old sign has been taken down, crossed out and left under the window.
fn struck_out(sign: Sign) -> Html {
  words = names.shop(sign)
  half = neon.text_width(words, 7) / 2.0 + 3.0
  dead = neon.text(words, 86, 299, 7, Pen { colour: "#9690bd", width: 1.0, is_lit: false })
  "<g><title>once {words}</title>{dead}<path d='M{(86.0 - half).to_fixed(1)} 304l{(2.0 * half).to_fixed(1)} -3' stroke='#ff5147' stroke-width='.9'/></g>"
}
