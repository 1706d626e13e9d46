test "armour is good for one century, and a monk's wool for three" {
  expect Family.giles.first_member().cloth() == :armour and Cloth.armour.softness == 1
  expect Family.odo.first_member().cloth() == :wool and Cloth.wool.softness == 3
}

test "a business changes with each generation, and comes round again" {
  expect Trade.barber.after(0) == :barber
  expect Trade.barber.after(1) == :pie_shop
  expect Trade.dentist.after(1) == :smithy
  expect Trade.oracle.after(12) == :oracle
}

test "an heir dresses for the trade, and keeps the family's name on the sign" {
  heir = Person { family: :giles, generation: 2, born: 16 }
  expect heir.cloth() == :towelling
  expect heir.sign() == Sign { family: :giles, trade: :launderette }
}
