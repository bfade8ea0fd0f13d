// Where the clouds are. A jet of water counts as a cloud too. Everyone throws on a steady beat, so
// it all follows from the beat's number, and nothing is stored.
import ./body { Approach }
import ./grid { Direction, Spot }
import ./patch { Amount }
import ./town { Load, Thrower, Town }

// A cloud starts this strong, and loses 1 for each square that it drifts.
pub const full_strength = 9

type Distance = Int where 1 <= it <= full_strength

// The piece of a cloud that's over one square.
pub data Puff { load: Load, approach: Approach, strength: Amount }

fn squares_toward(direction: Direction, from: Spot, to: Spot) -> Int {
  (to.x - from.x) * direction.east_by + (to.y - from.y) * direction.south_by
}

// Returns how far this thrower's clouds drift to reach a square, or none if they never do. They fan
// out diagonally to their full width, and then go straight.
pub fn drift_to(town: Town, thrower: Thrower, spot: Spot) -> Distance? {
  distance = try Distance.of(squares_toward(thrower.heading, thrower.spot, spot))
  across = squares_toward(thrower.heading.right(), thrower.spot, spot)
  if across.abs() > min(distance, thrower.spread) { return none }

  for step in 1..=distance {
    middle = thrower.spot.toward(thrower.heading, step)
    passed = middle.toward(thrower.heading.right(), across.clamp(-step, step))
    if town.tile(passed).stops_clouds { return none }
  }

  distance
}

pub fn puff_at(town: Town, thrower: Thrower, spot: Spot, beat: Int) -> Puff? {
  distance = try drift_to(town, thrower, spot)
  if (beat - distance) % thrower.period != 0 { return none }

  is_over_cart = town.tile(spot.toward(thrower.heading.opposite())) is :cart
  Puff {
    load: thrower.load,
    approach: Approach { heading: thrower.heading, throw: thrower.throw, is_over_cart },
    strength: full_strength + 1 - distance,
  }
}

// Returns the puff met by someone who gets from one square to another on this beat. If they walk
// straight at a cloud, they can't swap places with it.
pub fn puff_met(town: Town, thrower: Thrower, from: Spot, to: Spot, beat: Int) -> Puff? {
  if puff_at(town, thrower, to, beat) is some(puff) { return puff }
  if from == to.toward(thrower.heading) { puff_at(town, thrower, to, beat - 1) } else { none }
}

pub fn puffs_met(town: Town, from: Spot, to: Spot, beat: Int) -> List<Puff> {
  town.throwers.filter_map(thrower => puff_met(town, thrower, from, to, beat))
}
