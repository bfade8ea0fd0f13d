test "nobody counts on a white shirt" { expect Shirt.new().friends_worn() == [] }

test "a friend counts until their last patch is covered" {
  var shirt = Shirt.new()
  shirt.dust([:chest, :belly], :asha, 5)
  shirt.dust([:chest], :dev, 6)
  expect shirt.friends_worn() == [:asha, :dev] and shirt.parts_kept_by(:asha) == [:belly]

  shirt.dust([:belly], :hari, 6)
  expect shirt.friends_worn() == [:dev, :hari]
  expect shirt.at(:belly).coats.map(coat => coat.giver) == [:asha, :hari]
}
