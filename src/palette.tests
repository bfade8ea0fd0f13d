test "no two friends share an initial, a color's name or a color on the screen" {
  (a, b) = (each(Friend.all), each(Friend.all))
  if a != b {
    expect a.initial() != b.initial() and a.color != b.color and of_friend(a) != of_friend(b)
  }
}

test "a friend's powder has their color, and water has nobody's" {
  friend = each(Friend.all)
  expect of_load(:powder(friend)) == of_friend(friend) and of_load(:water) != of_friend(friend)
}
