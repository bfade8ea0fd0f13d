// Searches a town for a way to the door that a child's water doesn't reach.
import ../body { Pose }
import ../clouds { puff_at, puff_met }
import ../grid { Direction, Spot }
import ../town { Thrower, Town }

// Whether there's a beat and a way to face on which this jet misses someone on a square.
fn can_miss(town: Town, jet: Thrower, spot: Spot, is_ducking: Bool) -> Bool {
  for beat in 0..jet.period {
    puff = puff_at(town, jet, spot, beat) else return true
    for facing in Direction.all {
      if puff.approach.parts_reached(Pose { facing, is_ducking }).is_empty() { return true }
    }
  }

  false
}

// Searches for a way to the door over the squares where a jet can miss. It lets the player pick
// their beat and their pose afresh on each square, so if it finds no way, there's none.
pub fn can_avoid(town: Town, jet: Thrower, may_duck: Bool) -> Bool {
  var seen = Set<Spot>(), waiting: List<Spot> = [town.start]
  while waiting.pop() is some(spot) {
    if seen.has(spot) or not town.is_free(spot) { continue }
    seen.add(spot)
    if not (can_miss(town, jet, spot, false) or (may_duck and can_miss(town, jet, spot, true))) {
      continue
    }

    if town.tile(spot) is :door { return true }
    for direction in Direction.all { waiting.push(spot.toward(direction)) }
  }

  false
}

// Searches every walk to the door, beat by beat, for one that never meets this child's water.
pub fn can_pass_dry(town: Town, child: Thrower) -> Bool {
  var seen = Set<(Spot, Int)>(), waiting: List<(Spot, Int)> = [(town.start, 0)]
  while waiting.pop() is some((from, beat)) {
    if town.tile(from) is :door { return true }
    for to in Direction.all.map(direction => from.toward(direction)) + [from] {
      next = (to, (beat + 1) % child.period)
      if seen.has(next) or not town.is_free(to) { continue }
      if puff_met(town, child, from, to, beat + 1) is not none { continue }
      seen.add(next)
      waiting.push(next)
    }
  }

  false
}
