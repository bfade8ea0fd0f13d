// One walk across town, a beat at a time.
import ./body { Approach, Part, Pose, faces, is_hit, is_sheltered }
import ./clouds { Puff, is_met, puffs_met }
import ./grid { Direction, Spot }
import ./patch { Coat, powder_count }
import ./shirt { Shirt }
import ./town { Thrower, Town }

// Each of these takes one beat.
pub type Move = step(Direction) | turn_left | turn_right | duck_or_stand | wait

pub type Walk {
  pub readonly town: Town,
  pub readonly spot: Spot,
  pub readonly pose: Pose = Pose { facing: :east },
  pub readonly beat: Int = 0,
  pub readonly shirt: Shirt = Shirt.new(),
}
  claim @town.is_free(@spot)

pub fn Walk.new(take town: Town) -> Walk {
  require town.is_free(town.start)

  Walk { spot: town.start, town }
}

pub fn Walk.has_arrived(self) -> Bool { @town.tile(@spot) is :door }

// The part faces this thrower's clouds and isn't sheltered from them, going by the town's plan.
spec fn is_open_to(town: Town, thrower: Thrower, spot: Spot, pose: Pose, part: Part) -> Bool {
  is_over_cart = town.tile(spot.toward(thrower.heading, -1)) is :cart
  approach = Approach { heading: thrower.heading, throw: thrower.throw, is_over_cart }
  faces(part, pose, approach) and not is_sheltered(part, pose, approach)
}

// Powder adds one coat, of its whole strength, to each part that it hits. Water soaks those parts.
spec fn is_landing(puff: Puff, pose: Pose, before: Shirt, after: Shirt) -> Bool {
  hit = Part.all.filter(part => is_hit(part, pose, puff.approach))
  every part: Part {
    match puff.load {
      :powder(giver) => {
        coat = Coat { giver, amount: puff.strength, source: :powder }
        after.at(part).coats == before.at(part).coats + if hit.has(part) { [coat] } else { [] }
      }
      :water => before.soaks_to(after.at(part).coats, part, hit)
    }
  }
}

// Each of the puffs has landed, from first to last, and nothing else has touched the shirt.
pub spec fn have_landed(puffs: [Puff], pose: Pose, before: Shirt, after: Shirt) -> Bool {
  last = puffs.last() else return after == before
  any between: Shirt {
    have_landed(puffs[..puffs.size - 1], pose, before, between)
      and is_landing(last, pose, between, after)
  }
}

fn land(edit shirt: Shirt, puff: Puff, pose: Pose) {
  claim is_landing(puff, pose, old shirt, shirt)
  claim every part: Part {
    (old shirt).at(part).coats.is_prefix_of(shirt.at(part).coats)
  }

  claim every part: Part {
    powder_count(shirt.at(part).coats)
      == powder_count((old shirt).at(part).coats)
        + if puff.load is :powder(_) and puff.approach.reaches(part, pose) { 1 } else { 0 }
  }

  parts = puff.approach.parts_reached(pose)
  match puff.load {
    :powder(giver) => shirt.dust(parts, giver, puff.strength)
    :water => shirt.soak(parts)
  }
}

pub fn Walk.play(edit self, move: Move) {
  claim if not (old self).has_arrived() {
    have_landed(puffs_met(@town, old @spot, @spot, @beat), @pose, old @shirt, @shirt)
  }

  claim every part: Part {
    (old @shirt).at(part).coats.is_prefix_of(@shirt.at(part).coats)
  }

  claim every part: Part {
    powder_count(@shirt.at(part).coats) == powder_count((old @shirt).at(part).coats)
      or any thrower in @town.throwers {
        thrower.load is :powder(_)
          and is_met(@town, thrower, old @spot, @spot, @beat)
          and is_open_to(@town, thrower, @spot, @pose, part)
      }
  }

  claim if (old self).has_arrived() { identical(self, old self) }
  claim (@spot.x - old @spot.x).abs() + (@spot.y - old @spot.y).abs() <= 1

  if @has_arrived() { return }
  from = @spot
  match move {
    :step(direction) => if @town.is_free(@spot.toward(direction)) {
      @spot = @spot.toward(direction)
    }
    :turn_left => @pose.facing = @pose.facing.left()
    :turn_right => @pose.facing = @pose.facing.right()
    :duck_or_stand => @pose.is_ducking = not @pose.is_ducking
    :wait => {}
  }

  @beat += 1
  for puff in puffs_met(@town, from, @spot, @beat) { land(edit @shirt, puff, @pose) }
}
