test "nobody counts on a white shirt" { expect Shirt.new().friends_worn() == [] }

test "a friend counts until their last patch is covered" {
  var shirt = Shirt.new()
  shirt.dust([:chest, :belly], :asha, 5)
  shirt.dust([:chest], :dev, 6)
  expect shirt.friends_worn() == [:asha, :dev] and shirt.parts_kept_by(:asha) == [:belly]

  shirt.dust([:belly], :hari, 6)
  expect shirt.friends_worn() == [:dev, :hari]
  expect shirt.at(:belly).coats.map(coat => coat.giver) == [:asha, :hari]
}

test "water runs a color to the wet patch's neighbors, and no further" {
  var shirt = Shirt.new()
  shirt.dust([:chest], :asha, 9)
  shirt.soak([:chest, :belly])
  expect shirt.parts_kept_by(:asha) == [:chest, :belly, :right_sleeve, :left_sleeve]
  expect shirt.at(:belly).coats == [Coat { giver: :asha, amount: 4, source: :water }]
  expect shirt.at(:chest).strength(:asha) == 9
}

test "colors run both ways across a wet edge, and not across a dry one" {
  var shirt = Shirt.new()
  shirt.dust([:chest], :asha, 8)
  shirt.dust([:belly], :dev, 6)
  shirt.soak([:chest])
  expect shirt.at(:chest).strength(:dev) == 3 and shirt.at(:belly).strength(:asha) == 4
  expect shirt.at(:front_hem).coats == [] and shirt.friends_worn() == [:asha, :dev]
}

test "a heavy color swamps a faint neighbor" {
  var shirt = Shirt.new()
  shirt.dust([:chest, :belly, :right_sleeve, :left_sleeve], :asha, 2)
  shirt.dust([:belly, :right_sleeve, :left_sleeve], :dev, 9)
  expect shirt.friends_worn() == [:asha, :dev]
  shirt.soak([:chest])
  expect shirt.friends_worn() == [:dev]
}

test "standing under water for a long time comes to rest" {
  var shirt = Shirt.new()
  shirt.dust([:chest], :asha, 9)
  for _ in 0..30 { shirt.soak(Part.all) }
  rested = copy shirt
  shirt.soak(Part.all)
  expect shirt == rested and Part.all.all(part => shirt.at(part).strength(:asha) <= 9)
}

test "colors that run in together are listed alphabetically by friend" {
  var shirt = Shirt.new()
  for friend in Friend.all.reversed() { shirt.dust([:chest], friend, 30) }
  shirt.soak([:chest])
  expect shirt.at(:belly).coats.map(coat => coat.giver)
    == Friend.all.sorted_by(friend => friend.title)
}
