// The street in every century, one above the other, as an SVG file.
import markup
import /src/cast { Century, present }
import /src/names
import /src/session { Session }
import /src/street { Lot }
import ./banners
import ./neon { Pen }
import ./scenery
import ./shopfront
import ./tram

const panel_height = 450
const stop_width = 240  // The tram stop, to the left of No. 1.
const min_lots = 5

// In a window that's 1280 pixels wide or more, each century is at least 300 pixels tall.
const min_window_pixels = 1280 - 20  // A scroll bar takes some of it.
const min_panel_pixels = 300

pub fn draw(played: Session) -> Text {
  puzzle = played.page.puzzle
  lot_count = max(street.lots(played.game, puzzle.last).size, max(puzzle.goal.size, min_lots))
  width = width_of(lot_count)

  var panels: List<Html> = [title(played, width)], top = banners.title_height
  for century in puzzle.first..=puzzle.last {
    panels.push(
      "<svg id='century{century}' y='{top}' width='{width}' height='{panel_height}'>{panel(played, century, lot_count, width)}</svg>\n"
    )
    top += panel_height
    if century == present and not puzzle.is_draft() {
      panels.push("<g transform='translate(0 {top})'>{goal(played, lot_count)}</g>\n")
      top += banners.goal_height
    }
  }

  document: Html = """
    <svg xmlns='http://www.w3.org/2000/svg' viewBox='0 0 {width} {top}' style='width: 100%; min-width: {min_pixels(width)}px; height: auto; background: #07060f; color-scheme: dark' font-family='Verdana, DejaVu Sans, sans-serif' text-anchor='middle' stroke-linecap='round' stroke-linejoin='round'>
    <title>Too Polite to Move: {played.page.title}</title>
    <defs>{neon.definitions()}{scenery.definitions}</defs>
    <rect width='{width}' height='{top}' fill='#07060f'/>
    {panels}{scenery.rain(width, top)}</svg>

    """
  document.xml()
}

fn width_of(lot_count: Size) -> Int { stop_width + lot_count * shopfront.width + 20 }

// How narrow a browser may show the picture. It's 0 unless the street is long enough to scroll
// sideways, so that any other fits even a small window.
fn min_pixels(width: Int) -> Int {
  // Going just over leaves room for the browser's rounding.
  readable = width * min_panel_pixels / panel_height + 1
  if readable > min_window_pixels { readable } else { 0 }
}

// The middle of a street that scrolls sideways may be out of sight, so its title slides left to the
// middle of the window. In this transform, a px is one of the picture's own units.
fn title(played: Session, width: Int) -> Html {
  banner = banners.title(played, width)
  if min_pixels(width) == 0 { return banner }

  half_window = 50 * panel_height / min_panel_pixels
  half_narrowest = width_of(min_lots) / 2  // Any title fits the narrowest picture.
  "<g style='transform: translateX(min(0px, max({half_window}vw, {half_narrowest}px) - {width / 2}px))'>{banner}</g>"
}

fn lot_at(lots: [Lot], at: Size) -> Lot {
  if at < lots.size { lots[at] } else { :to_let }
}

fn at_lot(at: Size, drawing: Html) -> Html {
  "<g transform='translate({stop_width + at * shopfront.width})'>{drawing}</g>\n"
}

fn panel(played: Session, century: Century, lot_count: Size, width: Int) -> Html {
  lots = street.lots(played.game, century)
  untouched = street.lots(played.start(), century)
  var walls = List<Html>(), lights: List<Html> = [stop_sign(century)]
  for at in 0..lot_count {
    lot = lot_at(lots, at)
    house = scenery.house(century, at, lot.sign() is not none)
    walls.push(at_lot(at, "{house}{shopfront.woodwork(lot, at + 1)}"))
    lights.push(at_lot(at, shopfront.lights(lot, street.sign_at(untouched, at), century, at)))
  }

  // The unpainted rectangle gives the glow room to spread in a street with few lights.
  """
    {scenery.sky(century, width)}{walls}{scenery.road(century, width, panel_height)}
    <g filter='url(#glow)'><g id='lights{century}'><rect width='{width}' height='{shopfront.ground}' fill='none'/>{lights}</g></g>
    {tram.draw(played.game.passengers(century), century == played.game.here, width)}
    """
}

fn stop_sign(century: Century) -> Html {
  pen = Pen { colour: "#ffe9b8", width: 3.2 }
  number = neon.text(names.ordinal(century), 110, 24, 36, pen)
  "{number}{neon.text("century", 110, 72, 13, Pen { ..pen, width: 1.8 })}"
}

fn goal(played: Session, lot_count: Size) -> Html {
  lots = street.lots(played.game, present)
  var parts: List<Html> = [banners.goal_heading()]
  for at in 0..lot_count {
    wanted = street.wanted_at(played.page.puzzle.goal, at)
    found = street.sign_at(lots, at)
    if at < played.page.puzzle.goal.size or found is not none {
      parts.push(at_lot(at, banners.goal(wanted, found)))
    }
  }

  "{parts}"
}
