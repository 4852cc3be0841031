import ../rules/water { Tally }

test "the photograph's account gives each amount its own name" {
  landed = Tally { speaker: 1, couple: 2, guests: 3, dog: 4, deck: 5, harbor: 6 }
  expect Place.all.map(place => "{place_name(place)} {landed.on(place)}").join(", ")
    == "The speaker 1, The couple 2, Bystanders 3, You 4, The deck 5, The harbor 6"
}
