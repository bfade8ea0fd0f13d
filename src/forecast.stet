// What will reach the player next if they hold still.
import ./body { Part }
import ./clouds { Puff, puffs_met }
import ./walk { Walk }

pub data Forecast { beats: Int, puffs: List<Puff> }

// Returns none if no cloud ever crosses the player's square.
pub fn next_clouds(walk: Walk) -> Forecast? {
  slowest = try walk.town.throwers.max_by(thrower => thrower.period)
  for beats in 1..=slowest.period {
    puffs = puffs_met(walk.town, walk.spot, walk.spot, walk.beat + beats)
    if not puffs.is_empty() { return Forecast { beats, puffs } }
  }

  none
}

// Returns those of the next clouds that will land on this part.
pub fn bound_for(walk: Walk, part: Part) -> List<Puff> {
  next = next_clouds(walk) else return []
  next.puffs.filter(puff => puff.approach.reaches(part, walk.pose))
}
