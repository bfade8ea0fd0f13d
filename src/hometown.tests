import ./friends { Friend }
import ./helpers { careless_route, walked, winning_route }

test "it's possible to arrive wearing every friend's color" {
  walk = walked(hometown, winning_route)
  expect walk.has_arrived() and walk.beat == 94
  expect walk.shirt.friends_worn() == Friend.all
}

test "hurrying straight there loses half of them" {
  walk = walked(hometown, careless_route)
  expect walk.has_arrived() and walk.shirt.friends_worn() == [:bilal, :charu, :esha, :hari]
}

// Clouds that come on one beat land in this order.
test "each friend throws once, in alphabetical order, and water comes last" {
  friends = Friend.all.sorted_by(friend => friend.title).map(friend => Load.powder(friend))
  loads = hometown.throwers.map(each => each.load)
  expect loads[..friends.size] == friends
  expect loads[friends.size..].all(load => load is :water)
}
