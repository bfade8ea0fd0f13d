import ./body { Pose }
import ./clouds { puff_at }
import ./grid { Direction, Spot }
import ./town { Thrower, Town }
import ./towns { TownNumber }
import ./walk { Walk, move_for }

pub fn walked(town: Town, route: Str) -> Walk {
  var walk = Walk.new(town)
  for mark in route.bytes { walk.play(move_for(mark)) }
  walk
}

// What a terminal sends for a route's moves. Any other character stands for itself.
pub fn keys_for(route: Str) -> Text {
  arrows = route
    .replace("^", "\x1b[A")
    .replace("v", "\x1b[B")
    .replace(">", "\x1b[C")
    .replace("<", "\x1b[D")
  arrows.replace(".", " ")
}

pub fn par_route_of(town: TownNumber) -> Text {
  towns.par_walk(town)
    .flat_map(move => "^>v<zxc.".bytes.filter(mark => move_for(mark) == move))
    .utf8_lossy()
}

// A way through the hometown that arrives with everyone's color.
pub const winning_route = ">>>>>>>>>>>>>>>^>>>>>>>>>v>>>>>>>x>^>>>>>>>>>>>>>>>>>>>>"
  + "v>>>>>>>>>^z>>>>>>>>>>^>>xc>>>v>>>>>v>"

// This gets everyone too, in one beat more and without turning.
pub const ducking_route = ">>>>>>>>>>>>>>>^>>>>>>>>>v>>>>>>>^>>>>>>>>c>>>>>>>>>v>>>>>c>>>vc."
  + ">>>>>>>>>>>>>>>c^>>>>>>>>v>>^>"

// These stop under the jets at the old arch, standing and facing south.
pub const route_to_first_jet = winning_route[..66] + ">"
pub const route_to_second_jet = route_to_first_jet + ">>>"

// A way that never turns or ducks.
pub const careless_route =
  "^>>>>>>>>>>>>>>>>>>>>>>>v>>>>>>>>v>>>>>>>>>>>>>>>^>>>>>>>>>" + "^>>>>>>>>>>>>>>>^>>>>>>>v>>>>v>"

// This arrives with 4 in 90 too.
pub const short_route =
  ">>>>>>>>>>>>>>>>^>>>>>>>>v>>>>>>>>^>>>>>>>>>>>>>>>>>>>>^>>>>>v>>>>>>>>>>>>>>>>>^>>>>>>>vv>"

// A way through town 2 that arrives with 3 in 104.
pub const town_2_route = ">>>>^^>>>>>>v>>>>>>v>>>>>>>^^>>>>>vv>>>^>>>>>>>>>>>>>>>>"
  + "v>>>>>>>>>^>>>>>>>>v>>>^>>>>v>>>>>>>>>>>>>>>>>>>"

// Whether there's a beat and a way to face on which this jet misses someone on a square.
fn can_miss(town: Town, jet: Thrower, spot: Spot, is_ducking: Bool) -> Bool {
  for beat in 0..jet.period {
    puff = puff_at(town, jet, spot, beat) else return true
    for facing in Direction.all {
      if puff.approach.parts_reached(Pose { facing, is_ducking }).is_empty() { return true }
    }
  }

  false
}

// Searches for a way to the door over the squares where a jet can miss. It lets the player pick
// their beat and their pose afresh on each square, so if it finds no way, there's none.
pub fn can_avoid(town: Town, jet: Thrower, may_duck: Bool) -> Bool {
  var seen = Set<Spot>(), waiting: List<Spot> = [town.start]
  while waiting.pop() is some(spot) {
    if seen.has(spot) or not town.is_free(spot) { continue }
    seen.add(spot)
    if not (can_miss(town, jet, spot, false) or (may_duck and can_miss(town, jet, spot, true))) {
      continue
    }

    if town.tile(spot) is :door { return true }
    for direction in Direction.all { waiting.push(spot.toward(direction)) }
  }

  false
}
