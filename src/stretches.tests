test "every plan is a rectangle of nine rows, whose middle row joins its neighbors" {
  middles = gatherings + jets + splashes
  for stretch in starts + middles + ends {
    expect stretch.plan.size == 9 and stretch.plan.all(row => row.size == stretch.width())
  }

  expect (starts + middles).all(stretch => stretch.plan[4].ends_with("."))
  expect (middles + ends).all(stretch => stretch.plan[4].starts_with("."))
}

test "people turn with a stretch that's turned over" {
  var stretch = Stretch("Yard", :way, ["v>=s", "#w.^"])
  stretch.swap_north_and_south()
  expect stretch.plan == ["#w.v", "^>=n"]
  stretch.swap_east_and_west()
  expect stretch.plan == ["v.e#", "n=<^"] and stretch.friend_count() == 3
  expect friend_heading('<') == :west and child_heading('s') == :south
}
