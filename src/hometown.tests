import ./friends { Friend }
import ./test_helpers/dry_ways { can_avoid }
import ./test_helpers/routes { careless_route, walked, winning_route }

test "it's possible to arrive wearing every friend's color" {
  walk = walked(hometown, winning_route)
  expect walk.has_arrived() and walk.beat == 94
  expect walk.shirt.friends_worn() == Friend.all
}

test "hurrying straight there loses half of them" {
  walk = walked(hometown, careless_route)
  expect walk.has_arrived() and walk.shirt.friends_worn() == [:bilal, :charu, :esha, :hari]
}

// Clouds that come on one beat land in this order.
test "each friend throws once, in alphabetical order, and water comes last" {
  friends = Friend.all.sorted_by(friend => friend.title).map(friend => Load.powder(friend))
  loads = hometown.throwers.map(each => each.load)
  expect loads[..friends.size] == friends
  expect loads[friends.size..].all(load => load is :water)
}

fn jet(mark: u8) -> Thrower {
  hometown.throwers.first_where(each => each.spot == marked(mark)) else panic("no such jet")
}

test "the first jet at the old arch can be avoided, but only by ducking" {
  expect can_avoid(hometown, jet('2'), may_duck: true)
  expect not can_avoid(hometown, jet('2'), may_duck: false)
}

test "no route, pose or timing avoids the second jet" {
  expect not can_avoid(hometown, jet('3'), may_duck: true)
}

test "each thrower stands in the stretch whose tip is about them" {
  expect "ABCD1EF23GH4".bytes.map(mark => hometown.stretch_at(marked(mark)).title).join(", ")
    == "Your street, The bazaar, Sweets Lane, Well Square, Well Square, The crossroads, "
      + "The crossroads, The old arch, The old arch, Grandmother's, Grandmother's, Grandmother's"
}
