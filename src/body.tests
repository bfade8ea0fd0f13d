fn head_on(throw: Throw, is_ducking: Bool = false, is_over_cart: Bool = false) -> List<Part> {
  Approach { heading: :west, throw, is_over_cart }.parts_reached(Pose { facing: :east, is_ducking })
}

test "turning decides which side catches a cloud from the north" {
  approach = Approach { heading: :south, throw: :full }
  expect approach.parts_reached(Pose { facing: :north }) == [:chest, :belly, :front_hem]
  expect approach.parts_reached(Pose { facing: :east }) == [:left_sleeve, :left_ribs, :left_hip]
  expect approach.parts_reached(Pose { facing: :south }) == [:shoulders, :lower_back, :back_hem]
  expect approach.parts_reached(Pose { facing: :west }) == [:right_sleeve, :right_ribs, :right_hip]
}

test "a cloud lands only at its own heights" {
  expect head_on(:high) == [:chest, :belly]
  expect head_on(:low) == [:belly, :front_hem]
  expect head_on(:lobbed) == [:chest]
}

test "ducking brings the whole shirt down by one patch" {
  expect head_on(:full, is_ducking: true) == [:chest, :belly]
  expect head_on(:high, is_ducking: true) == [:chest]
  expect head_on(:low, is_ducking: true) == [:chest, :belly]
  expect head_on(:lobbed, is_ducking: true) == []
}

test "a cart leaves only the top open, and nothing if you duck" {
  expect head_on(each(:full, :high, :lobbed), is_over_cart: true) == [:chest]
  expect head_on(:low, is_over_cart: true) == []
  expect head_on(each(Throw.all), is_ducking: true, is_over_cart: true) == []
}

fn neighbors(part: Part) -> List<Part> { Part.all.filter(other => part.touches(other)) }

test "neighbors share an edge, all the way around the body" {
  expect neighbors(:belly) == [:chest, :front_hem, :right_ribs, :left_ribs]
  expect neighbors(:left_sleeve) == [:chest, :shoulders, :left_ribs]
  (a, b) = (each(Part.all), each(Part.all))
  expect a.touches(b) == b.touches(a) and not a.touches(a)
}

test "a part is called by its own name" {
  part = each(Part.all)
  expect part.title == part.name.replace("_", " ")
}
