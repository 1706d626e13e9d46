// How naps are typed: `in:dot` is an inbound nap on Dot, and `out:colin2` an outbound one on
// Colin II, who is Colin's child.
import ./cast { Century, Family, Person }
import ./rules { Direction, Nap }

table prefix(direction: Direction) -> Str {
  :inbound  => "in"
  :outbound => "out"
}

pub fn write(nap: Nap) -> Text {
  number = if nap.pillow.generation == 0 { "" } else { "{nap.pillow.generation + 1}" }
  "{prefix(nap.direction)}:{nap.pillow.family.name}{number}"
}

pub fn write_all(naps: [Nap]) -> Text { naps.map(write).join(" ") }

// The word doesn't give the pillow's century, since you can only sleep on someone in your own.
pub fn read(word: Str, here: Century) -> Nap? {
  lowered = word.lower_ascii()
  (tram, some(who)) = lowered.cut(':') else return none
  direction = try Direction.all.first_where(each => prefix(each) == tram)

  family = try Family.all.first_where(each => who.starts_with(each.name))
  digits = who.trim_prefix(family.name)
  generation = if digits.is_empty() { 0 } else { try Size.of((try digits.parse_digits(10)) - 1) }
  Nap { pillow: Person { family, generation, born: here }, direction }
}
