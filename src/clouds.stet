// Where the clouds are. A jet of water counts as a cloud too. Everyone throws on a steady beat, so
// it all follows from the beat's number, and nothing is stored.
import ./body { Approach }
import ./grid { Direction, Spot }
import ./patch { Amount }
import ./town { Load, Thrower, Tile, Town }

// A cloud starts this strong, and loses 1 for each square that it drifts.
pub const full_strength = 9

type Distance = Int where 1 <= it <= full_strength

// The piece of a cloud that's over one square.
pub data Puff { load: Load, approach: Approach, strength: Amount }

fn squares_toward(direction: Direction, from: Spot, to: Spot) -> Int {
  (to.x - from.x) * direction.east_by + (to.y - from.y) * direction.south_by
}

// Returns how far this thrower's clouds drift to reach a square, or none if they never do. They fan
// out diagonally to their full width, and then go straight.
pub fn drift_to(town: Town, thrower: Thrower, spot: Spot) -> Distance? {
  claim (result is not none) == is_in_path(town, thrower, spot)
  claim if result is some(squares) { squares == bearing(thrower, spot).ahead }

  distance = try Distance.of(squares_toward(thrower.heading, thrower.spot, spot))
  across = squares_toward(thrower.heading.right(), thrower.spot, spot)
  if across.abs() > min(distance, thrower.spread) { return none }

  for step in 1..=distance {
    middle = thrower.spot.toward(thrower.heading, step)
    passed = middle.toward(thrower.heading.right(), across.clamp(-step, step))
    if town.tile(passed).stops_clouds { return none }
  }

  distance
}

pub fn puff_at(town: Town, thrower: Thrower, spot: Spot, beat: Int) -> Puff? {
  claim (result is not none) == is_over(town, thrower, spot, beat)
  claim if result is some(puff) { puff.is_from(town, thrower, spot) }

  distance = try drift_to(town, thrower, spot)
  if (beat - distance) % thrower.period != 0 { return none }

  is_over_cart = town.tile(spot.toward(thrower.heading.opposite())) is :cart
  Puff {
    load: thrower.load,
    approach: Approach { heading: thrower.heading, throw: thrower.throw, is_over_cart },
    strength: full_strength + 1 - distance,
  }
}

// Returns the puff met by someone who gets from one square to another on this beat. If they walk
// straight at a cloud, they can't swap places with it.
pub fn puff_met(town: Town, thrower: Thrower, from: Spot, to: Spot, beat: Int) -> Puff? {
  claim (result is not none) == is_met(town, thrower, from, to, beat)
  claim if result is some(puff) { puff.is_from(town, thrower, to) }

  if puff_at(town, thrower, to, beat) is some(puff) { return puff }
  if from == to.toward(thrower.heading) { puff_at(town, thrower, to, beat - 1) } else { none }
}

pub fn puffs_met(town: Town, from: Spot, to: Spot, beat: Int) -> List<Puff> {
  // There's one for each thrower whose cloud is met, in the town's order.
  spec met = town.throwers.filter(thrower => is_met(town, thrower, from, to, beat))
  claim result.size == met.size
    and every index, puff in result { puff.is_from(town, met[index], to) }

  town.throwers.filter_map(thrower => puff_met(town, thrower, from, to, beat))
}

// The rest of this file states the rules that the claims above hold the code to.

// A square as a thrower sees it. This is spelled out, so as not to rely on the table of directions.
spec data Bearing { ahead: Int, rightward: Int }

spec fn bearing(thrower: Thrower, spot: Spot) -> Bearing {
  (east, south) = (spot.x - thrower.spot.x, spot.y - thrower.spot.y)
  match thrower.heading {
    :north => Bearing { ahead: -south, rightward: east }
    :east => Bearing { ahead: east, rightward: south }
    :south => Bearing { ahead: south, rightward: -east }
    :west => Bearing { ahead: -east, rightward: -south }
  }
}

spec fn tile_seen(town: Town, thrower: Thrower, ahead: Int, rightward: Int) -> Tile {
  Spot { x, y } = thrower.spot
  match thrower.heading {
    :north => town.tile_at(x + rightward, y - ahead)
    :east => town.tile_at(x + ahead, y + rightward)
    :south => town.tile_at(x - rightward, y + ahead)
    :west => town.tile_at(x - ahead, y - rightward)
  }
}

// The square is inside the thrower's fan, with nothing but street and carts on the way to it.
pub spec fn is_in_path(town: Town, thrower: Thrower, spot: Spot) -> Bool {
  Bearing { ahead, rightward } = bearing(thrower, spot)
  1 <= ahead <= 9 and rightward.abs() <= min(ahead, thrower.spread) and every step in 1..=ahead {
    tile_seen(town, thrower, step, max(-step, min(rightward, step))) is :street | :cart
  }
}

// A cloud drifts a square each beat, so one is here if it was thrown as many beats ago.
pub spec fn is_over(town: Town, thrower: Thrower, spot: Spot, beat: Int) -> Bool {
  is_in_path(town, thrower, spot) and (beat - bearing(thrower, spot).ahead) % thrower.period == 0
}

// The cloud is over the square that you end on, or you'd have had to swap places with it.
pub spec fn is_met(town: Town, thrower: Thrower, from: Spot, to: Spot, beat: Int) -> Bool {
  (start, end) = (bearing(thrower, from), bearing(thrower, to))
  is_upwind = end.ahead == start.ahead - 1 and end.rightward == start.rightward
  is_over(town, thrower, to, beat) or (is_upwind and is_over(town, thrower, to, beat - 1))
}

// This is what the thrower's clouds are like by the time that they get to a square.
pub spec fn Puff.is_from(self, town: Town, thrower: Thrower, spot: Spot) -> Bool {
  Bearing { ahead, rightward } = bearing(thrower, spot)
  @load == thrower.load
    and @strength == 10 - ahead
    and @approach.heading == thrower.heading
    and @approach.throw == thrower.throw
    and @approach.is_over_cart == (tile_seen(town, thrower, ahead - 1, rightward) is :cart)
}
