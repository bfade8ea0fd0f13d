import ./body { Pose }
import ./clouds { puff_at }
import ./friends { Friend }
import ./helpers { careless_route, walked, winning_route }

test "it's possible to arrive wearing every friend's color" {
  walk = walked(hometown, winning_route)
  expect walk.has_arrived() and walk.beat == 94
  expect walk.shirt.friends_worn() == Friend.all
}

test "hurrying straight there loses half of them" {
  walk = walked(hometown, careless_route)
  expect walk.has_arrived() and walk.shirt.friends_worn() == [:bilal, :charu, :esha, :hari]
}

// Clouds that come on one beat land in this order.
test "each friend throws once, in alphabetical order, and water comes last" {
  friends = Friend.all.sorted_by(friend => friend.title).map(friend => Load.powder(friend))
  loads = hometown.throwers.map(each => each.load)
  expect loads[..friends.size] == friends
  expect loads[friends.size..].all(load => load is :water)
}

// Whether there's a beat and a way to face on which this jet misses someone on a square.
fn can_miss(jet: Thrower, spot: Spot, is_ducking: Bool) -> Bool {
  for beat in 0..jet.period {
    puff = puff_at(hometown, jet, spot, beat) else return true
    for facing in Direction.all {
      if puff.approach.parts_reached(Pose { facing, is_ducking }).is_empty() { return true }
    }
  }

  false
}

// Searches for a way to the door over the squares where a jet can miss. It lets the player pick
// their beat and their pose afresh on each square, so if it finds no way, there's none.
fn can_avoid(mark: u8, may_duck: Bool) -> Bool {
  jet = hometown.throwers.first_where(each => each.spot == marked(mark)) else panic("no such jet")
  var seen = Set<Spot>(), waiting: List<Spot> = [hometown.start]
  while waiting.pop() is some(spot) {
    if seen.has(spot) or not hometown.is_free(spot) { continue }
    seen.add(spot)
    if not (can_miss(jet, spot, false) or (may_duck and can_miss(jet, spot, true))) { continue }
    if hometown.tile(spot) is :door { return true }
    for direction in Direction.all { waiting.push(spot.toward(direction)) }
  }

  false
}

test "the first jet at the old arch can be avoided, but only by ducking" {
  expect can_avoid('2', may_duck: true)
  expect not can_avoid('2', may_duck: false)
}

test "no route, pose or timing avoids the second jet" { expect not can_avoid('3', may_duck: true) }

test "each thrower stands in the district whose tip is about them" {
  expect "ABCD1EF23GH4".bytes.map(mark => hometown.district_at(marked(mark)).title).join(", ")
    == "Your street, The bazaar, Sweets Lane, Well Square, Well Square, The crossroads, "
      + "The crossroads, The old arch, The old arch, Grandmother's, Grandmother's, Grandmother's"
}
