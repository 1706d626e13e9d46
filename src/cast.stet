// Who rides the tram, what they wear, and what becomes of their shops.

// A century by its ordinal, so that 21 is the 2000s.
pub type Century = Int where 11 <= it <= 23

pub const present: Century = 21

pub const longest_nap = 4

// How many centuries a shoulder is good for.
pub type Softness = Int where 1 <= it <= longest_nap

pub table Cloth | label: Str        | softness: Softness {
  armour        | "armour"          | 1
  tin           | "tin"             | 1
  studs         | "studs"           | 1
  whalebone     | "whalebone"       | 1
  sequins       | "sequins"         | 1
  starch        | "starch"          | 1
  leather       | "leather"         | 2
  tweed         | "tweed"           | 2
  felt          | "felt"            | 2
  linen         | "linen"           | 2
  anorak        | "an anorak"       | 2
  spacesuit     | "a spacesuit"     | 2
  wool          | "wool"            | 3
  velvet        | "velvet"          | 3
  fleece        | "fleece"          | 3
  towelling     | "towelling"       | 3
  bearskin      | "bearskin"        | 4
  puffer        | "a puffer jacket" | 4
}

// Each generation turns the family business into the next one here, and the last into the first.
// An heir dresses for the trade. `excuse` says how the next trade came about.
pub table Trade | label: Str    | cloth: Cloth | excuse: Str {
  smithy        | "smithy"      | :armour      | "nobody wants swords, but they all want hinges"
  ironmonger    | "ironmonger"  | :leather     | "someone had to try out the irons"
  launderette   | "launderette" | :towelling   | "the customers kept climbing in"
  bathhouse     | "bathhouse"   | :towelling   | "it's a shame to waste hot water"
  tea_room      | "tea room"    | :linen       | "the leaves began to say things"
  oracle        | "oracle"      | :velvet      | "the oracle knew who would win"
  bookie        | "bookie"      | :tweed       | "the losers paid in furniture"
  pawnshop      | "pawnshop"    | :felt        | "nobody came back for the banjos"
  music_hall    | "music hall"  | :sequins     | "the quartet needed a day job"
  barber        | "barber"      | :starch      | "it's best not to ask"
  pie_shop      | "pie shop"    | :wool        | "the crusts were very hard"
  dentist       | "dentist"     | :starch      | "the pliers kept getting bigger"
}

pub fn Trade.after(self, generations: Size) -> Trade {
  Trade.all[(Int(self) + generations) % Trade.all.size]
}

// A family is named after its first member, whom the other columns describe. `kind` is also the
// word that stays on the family's signs for ever.
pub table Family | first_name: Str | kind: Str       | century: Century | cloth: Cloth | trade: Trade {
  astrid         | "Astrid"        | "Viking"        | 11               | :bearskin    | :music_hall
  odo            | "Odo"           | "monk"          | 12               | :wool        | :tea_room
  giles          | "Giles"         | "knight"        | 13               | :armour      | :smithy
  quill          | "Quill"         | "plague doctor" | 14               | :leather     | :dentist
  pip            | "Pip"           | "jester"        | 15               | :felt        | :music_hall
  bess           | "Bess"          | "queen"         | 16               | :velvet      | :pawnshop
  grace          | "Grace"         | "pirate"        | 17               | :linen       | :bookie
  beau           | "Beau"          | "dandy"         | 18               | :velvet      | :barber
  mabel          | "Mabel"         | "governess"     | 19               | :whalebone   | :tea_room
  spike          | "Spike"         | "punk"          | 20               | :studs       | :ironmonger
  colin          | "Colin"         | "commuter"      | 21               | :anorak      | :launderette
  dot            | "Dot"           | "tourist"       | 21               | :fleece      | :oracle
  priya          | "Priya"         | "student"       | 21               | :puffer      | :bathhouse
  vega           | "Vega"          | "astronaut"     | 22               | :spacesuit   | :barber
  bolt           | "Bolt"          | "robot"         | 23               | :tin         | :bathhouse
}

// Generation 0 is the family's first member. The century of birth is part of who someone is: if
// an ancestor settles somewhere else, the child who is born there is a different person.
pub data Person { family: Family, generation: Size, born: Century }

pub fn Family.first_member(self) -> Person {
  Person { family: self, generation: 0, born: @century }
}

pub fn Person.trade(self) -> Trade { @family.trade.after(@generation) }

pub fn Person.cloth(self) -> Cloth {
  if @generation == 0 { @family.cloth } else { @trade().cloth }
}

// What a shop's neon says, such as "Viking launderette".
pub data Sign { family: Family, trade: Trade }

pub fn Person.sign(self) -> Sign { Sign { family: @family, trade: @trade() } }
