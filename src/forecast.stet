// What will reach the player next if they hold still.
import ./body { Part, is_hit }
import ./clouds { Puff, is_over, puffs_met }
import ./friends { Friend }
import ./shirt { Shirt }
import ./town { Thrower }
import ./walk { Walk, have_landed, land_all }

pub data Forecast { beats: Int, puffs: List<Puff> }

spec fn is_clear(walk: Walk, beats: Int) -> Bool {
  every thrower in walk.town.throwers {
    not is_over(walk.town, thrower, walk.spot, walk.beat + beats)
  }
}

// A thrower whose clouds miss a square for one whole period will always miss it.
proof fn stays_clear(walk: Walk, thrower: Thrower, later: Int) {
  require every beats in 1..=thrower.period {
    not is_over(walk.town, thrower, walk.spot, walk.beat + beats)
  }

  claim not is_over(walk.town, thrower, walk.spot, walk.beat + later)

  sooner = (later - 1).floor_mod(thrower.period) + 1
  prove not is_over(walk.town, thrower, walk.spot, walk.beat + sooner)
}

// Returns none if no cloud ever crosses the player's square.
pub fn next_clouds(walk: Walk) -> Forecast? {
  claim if result is some(next) {
    next.beats >= 1
      and not next.puffs.is_empty()
      and next.puffs == puffs_met(walk.town, walk.spot, walk.spot, walk.beat + next.beats)
      and every sooner in 1..next.beats { is_clear(walk, sooner) }
  }

  claim if result is none {
    every later: Int { is_clear(walk, later) }
  }

  slowest = try walk.town.throwers.max_by(thrower => thrower.period)
  for beats in 1..=slowest.period {
    puffs = puffs_met(walk.town, walk.spot, walk.spot, walk.beat + beats)
    if not puffs.is_empty() { return Forecast { beats, puffs } }
  }

  prove every later: Int { is_clear(walk, later) } by {
    prove every thrower in walk.town.throwers {
      not is_over(walk.town, thrower, walk.spot, walk.beat + later)
    } by {
      stays_clear(walk, thrower, later)
    }
  }

  none
}

// Returns those of the next clouds that will land on this part.
pub fn bound_for(walk: Walk, part: Part) -> List<Puff> {
  claim result == match next_clouds(walk) {
    some(coming) => coming.puffs.filter(puff => is_hit(part, walk.pose, puff.approach))
    none => []
  }

  next = next_clouds(walk) else return []
  next.puffs.filter(puff => puff.approach.reaches(part, walk.pose))
}

// Returns the friends who count now, but won't once the next clouds have landed.
pub fn at_risk(walk: Walk) -> List<Friend> {
  claim match next_clouds(walk) {
    some(coming) => any landed: Shirt {
      have_landed(coming.puffs, walk.pose, walk.shirt, landed) and every friend: Friend {
        result.has(friend) == (walk.shirt.wears(friend) and not landed.wears(friend))
      }
    }
    none => result.is_empty()
  }

  next = next_clouds(walk) else return []
  var after = copy walk.shirt
  land_all(edit after, next.puffs, walk.pose)
  walk.shirt.friends_worn().filter(friend => not after.wears(friend))
}

// The game never calls this. Its claim proves that if you hold still, your shirt doesn't change
// until the beat that was forecast, and then just the forecast clouds land, in the same pose.
pub fn comes_true(start: Walk) -> ProofOnly<Bool> {
  claim result

  next = next_clouds(start) else return proof_only(true)
  var walk = copy start
  prove not start.has_arrived()
  for beats in 1..next.beats {
    invariant walk.town == start.town and walk.spot == start.spot and walk.pose == start.pose
    invariant walk.beat == start.beat + beats - 1 and walk.shirt == start.shirt

    prove is_clear(start, beats)
    walk.play(:wait)
  }

  spec was_untouched = walk.shirt == start.shirt
  walk.play(:wait)
  proof_only(was_untouched and have_landed(next.puffs, start.pose, start.shirt, walk.shirt))
}
