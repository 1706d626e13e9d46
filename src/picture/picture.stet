// The street in every century, one above the other, as an SVG file.
import markup
import /src/cast { Century, present }
import /src/names
import /src/session { Session }
import /src/street { Lot }
import ./banners
import ./layout { min_lots, panel_height, stop_width, width_of }
import ./neon { Pen }
import ./scenery
import ./shopfront
import ./tram
import ./window

pub fn draw(played: Session) -> Text {
  puzzle = played.page.puzzle
  lot_count = max(street.lots(played.game, puzzle.last).size, max(puzzle.goal.size, min_lots))
  width = width_of(lot_count)

  title = window.keep_in_sight(banners.title(played, width), width)
  var panels: List<Html> = [title], top = banners.title_height
  for century in puzzle.first..=puzzle.last {
    panels.push(
      "<svg id='century{century}' y='{top}' width='{width}' height='{panel_height}'>{panel(played, century, lot_count, width)}</svg>\n"
    )
    top += panel_height
    if century == present and not puzzle.is_draft() {
      panels.push("<g transform='translate(0 {top})'>{goal_strip(played, lot_count)}</g>\n")
      top += banners.goal_height
    }
  }

  contents: Html = """
    <title>Too Polite to Move: {played.page.title}</title>
    <defs>{neon.definitions()}{scenery.definitions}</defs>
    <rect width='{width}' height='{top}' fill='#07060f'/>
    {panels}{scenery.rain(width, top)}
    """
  window.frame(contents, width, top).xml()
}

fn shifted_to_lot(at: Size, drawing: Html) -> Html {
  "<g transform='translate({stop_width + at * shopfront.width})'>{drawing}</g>\n"
}

fn panel(played: Session, century: Century, lot_count: Size, width: Int) -> Html {
  lots = street.lots(played.game, century)
  untouched = street.lots(played.start(), century)
  var walls = List<Html>(), lights: List<Html> = [stop_sign(century)]
  for at in 0..lot_count {
    lot: Lot = lots.get(at) else :to_let  // A panel may have more houses than were ever let.
    house = scenery.house(century, at, lot.sign() is not none)
    walls.push(shifted_to_lot(at, "{house}{shopfront.woodwork(lot, at + 1)}"))
    lights.push(
      shifted_to_lot(at, shopfront.lights(lot, street.sign_at(untouched, at), century, at))
    )
  }

  // The unpainted rectangle gives the glow room to spread in a street with few lights.
  """
    {scenery.sky(century, width)}{walls}{scenery.road(century, width, panel_height)}
    <g filter='url(#glow)'><g id='lights{century}'><rect width='{width}' height='{shopfront.ground}' fill='none'/>{lights}</g></g>
    {tram.draw(played.game.passengers(century), century == played.game.here, width)}
    """
}

fn stop_sign(century: Century) -> Html {
  pen = Pen { colour: "#ffe9b8", width: 3.2 }
  number = neon.text(names.ordinal(century), 110, 24, 36, pen)
  "{number}{neon.text("century", 110, 72, 13, Pen { ..pen, width: 1.8 })}"
}

fn goal_strip(played: Session, lot_count: Size) -> Html {
  lots = street.lots(played.game, present)
  var parts: List<Html> = [banners.goal_heading()]
  for at in 0..lot_count {
    wanted = street.wanted_at(played.page.puzzle.goal, at)
    found = street.sign_at(lots, at)
    if at < played.page.puzzle.goal.size or found is not none {
      parts.push(shifted_to_lot(at, banners.goal(wanted, found)))
    }
  }

  "{parts}"
}
