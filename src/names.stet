// What people, shops and centuries are called, in print and in pictures.
import ./cast { Century, Person, Sign }
import ./street { Lot }

pub fn ordinal(century: Century) -> Text {
  suffix = match century {
    21 => "st"
    22 => "nd"
    23 => "rd"
    else => "th"
  }

  "{century}{suffix}"
}

const numerals: List<(Int, Text)> = [
  (1000, "M"),
  (900, "CM"),
  (500, "D"),
  (400, "CD"),
  (100, "C"),
  (90, "XC"),
  (50, "L"),
  (40, "XL"),
  (10, "X"),
  (9, "IX"),
  (5, "V"),
  (4, "IV"),
  (1, "I"),
]

fn roman(number: Int) -> Text {
  var written = "", left = number
  for (value, letters) in numerals {
    written.add(letters.repeat(left / value))
    left %= value
  }

  written
}

expect [2, 4, 9, 14, 1994].map(roman) == ["II", "IV", "IX", "XIV", "MCMXCIV"]

pub fn person(who: Person) -> Text {
  if who.generation == 0 {
    who.family.first_name
  } else {
    "{who.family.first_name} {roman(who.generation + 1)}"
  }
}

pub fn shop(sign: Sign) -> Text { "{sign.family.kind} {sign.trade.label}" }

pub fn wanted(sign: Sign?) -> Text {
  if sign is some(lit) { shop(lit) } else { "nothing open" }
}

pub fn lot(state: Lot) -> Text {
  match state {
    :to_let => "to let"
    :open(keeper) => shop(keeper.sign())
    :back_soon(_) => "back in 5 minutes"
  }
}

pub fn with_article(noun: Str) -> Text {
  if noun.get(0) is some('a' | 'e' | 'i' | 'o' | 'u') { "an {noun}" } else { "a {noun}" }
}
