test "every plan is a rectangle of nine rows, whose middle row joins its neighbors" {
  middles = gatherings + jets + splashes
  for template in starts + middles + ends {
    expect template.plan.size == 9 and template.plan.all(row => row.size == template.width())
  }

  expect (starts + middles).all(template => template.plan[4].ends_with("."))
  expect (middles + ends).all(template => template.plan[4].starts_with("."))
}

test "people turn with a template that's turned over" {
  var template = Template("Yard", :way, ["v>=s", "#w.^"])
  template.swap_north_and_south()
  expect template.plan == ["#w.v", "^>=n"]
  template.swap_east_and_west()
  expect template.plan == ["v.e#", "n=<^"] and template.friend_count() == 3
  expect friend_heading('<') == :west and child_heading('s') == :south
}
