// One walk across town, a beat at a time.
import ./body { Approach, Part, Pose, are_neighbors, faces, is_hit, is_sheltered }
import ./clouds { Puff, is_met, puffs_met }
import ./friends { Friend }
import ./grid { Direction, Spot }
import ./patch { Coat, powder_count, total, water_count }
import ./shirt { CoatCounts, Shirt }
import ./town { Thrower, Town }

// Each of these takes one beat.
pub type Move = step(Direction) | turn_left | turn_right | duck_or_stand | wait

// A route has a character for each move.
pub fn move_for(mark: u8) -> Move {
  match mark {
    '^' => :step(:north)
    '>' => :step(:east)
    'v' => :step(:south)
    '<' => :step(:west)
    'z' => :turn_left
    'x' => :turn_right
    'c' => :duck_or_stand
    '.' => :wait
    else => panic("that isn't a move")
  }
}

// How things stood before a move.
data Footprint { spot: Spot, pose: Pose, coats: CoatCounts }

pub type Walk {
  pub readonly town: Town,
  pub readonly spot: Spot,
  pub readonly pose: Pose = Pose { facing: :east },
  pub readonly beat: Int = 0,
  pub readonly shirt: Shirt = Shirt.new(),
  // There's a footprint for each move, and the latest comes last.
  trail: List<Footprint> = [],
}
  claim @town.is_free(@spot)
  claim @trail.size == @beat
  claim every footprint in @trail { @town.is_free(footprint.spot) }
  claim every method {
    if (old self).has_arrived() { identical(self, old self) }
  }

pub fn Walk.new(take town: Town) -> Walk {
  require town.is_free(town.start)
  claim result.town == old town and result.spot == old town.start
  claim every part: Part { result.shirt.at(part).coats.is_empty() }

  Walk { spot: town.start, town }
}

pub fn Walk.has_arrived(self) -> Bool {
  claim result == (@town.tile_at(@spot.x, @spot.y) is :door)

  @town.tile(@spot) is :door
}

// A move does its one thing, and takes a beat even if it's a step that's blocked.
spec fn is_move(move: Move, before: Walk, after: Walk) -> Bool {
  spot = match move {
    :step(direction) if before.town.is_free(before.spot.toward(direction)) =>
      before.spot.toward(direction)
    else => before.spot
  }

  quarter_turns = match move {
    :turn_right => 1
    :turn_left => 3
    else => 0
  }

  after.spot == spot
    and Int(after.pose.facing) == (Int(before.pose.facing) + quarter_turns) % 4
    and (after.pose.is_ducking != before.pose.is_ducking) == (move is :duck_or_stand)
    and after.beat == before.beat + 1
}

// The part faces this thrower's clouds and isn't sheltered from them, going by the town's plan.
spec fn is_open_to(town: Town, thrower: Thrower, spot: Spot, pose: Pose, part: Part) -> Bool {
  is_over_cart = town.tile(spot.toward(thrower.heading, -1)) is :cart
  approach = Approach { heading: thrower.heading, throw: thrower.throw, is_over_cart }
  faces(part, pose, approach) and not is_sheltered(part, pose, approach)
}

// Powder adds one coat, of its whole strength, to each part that it hits. Water soaks those parts.
spec fn is_landing(puff: Puff, pose: Pose, before: Shirt, after: Shirt) -> Bool {
  hit = Part.all.filter(part => is_hit(part, pose, puff.approach))
  every part: Part {
    match puff.load {
      :powder(giver) => {
        coat = Coat { giver, amount: puff.strength, source: :powder }
        after.at(part).coats == before.at(part).coats + if hit.has(part) { [coat] } else { [] }
      }
      :water => before.soaks_to(after.at(part).coats, part, hit)
    }
  }
}

// Each of the puffs has landed, from first to last, and nothing else has touched the shirt.
pub spec fn have_landed(puffs: [Puff], pose: Pose, before: Shirt, after: Shirt) -> Bool {
  last = puffs.last() else return after == before
  any between: Shirt {
    have_landed(puffs[..puffs.size - 1], pose, before, between)
      and is_landing(last, pose, between, after)
  }
}

spec fn splashes_near(puff: Puff, pose: Pose, part: Part) -> Bool {
  puff.load is :water and any wet: Part {
    (wet == part or are_neighbors(wet, part)) and is_hit(wet, pose, puff.approach)
  }
}

spec fn is_no_richer(friend: Friend, before: Shirt, after: Shirt) -> Bool {
  every part: Part {
    any richest: Part {
      total(after.at(part).coats, friend) <= total(before.at(richest).coats, friend)
    }
  }
}

fn land(edit shirt: Shirt, puff: Puff, pose: Pose) {
  // This is the whole rule. The other claims are steps toward the matching ones on land_all.
  claim is_landing(puff, pose, old shirt, shirt)

  // Color only runs into a part that's wet, or that has a wet neighbor.
  claim every part: Part {
    water_count(shirt.at(part).coats) == water_count((old shirt).at(part).coats)
      or splashes_near(puff, pose, part)
  }

  // Only a friend's powder gives a part more of their color than the richest one had.
  claim every friend: Friend {
    puff.load == :powder(friend) or is_no_richer(friend, old shirt, shirt)
  }

  parts = puff.approach.parts_reached(pose)
  match puff.load {
    :powder(giver) => shirt.dust(parts, giver, puff.strength)
    :water => shirt.soak(parts)
  }
}

pub fn land_all(edit shirt: Shirt, puffs: [Puff], pose: Pose) {
  // This is the whole rule. The other claims are steps toward the harms that Walk.play rules out.
  // Without any one of them, its proof takes several times as long.
  claim have_landed(puffs, pose, old shirt, shirt)

  // No color is removed or reordered.
  claim every part: Part {
    (old shirt).at(part).coats.is_prefix_of(shirt.at(part).coats)
  }

  // A part only gets powder from a puff that hits it.
  claim every part: Part {
    powder_count(shirt.at(part).coats) == powder_count((old shirt).at(part).coats)
      or any puff in puffs {
        puff.load is :powder(_) and is_hit(part, pose, puff.approach)
      }
  }

  // Color only runs into a part that's wet, or that has a wet neighbor.
  claim every part: Part {
    water_count(shirt.at(part).coats) == water_count((old shirt).at(part).coats)
      or any puff in puffs { splashes_near(puff, pose, part) }
  }

  // Only a friend's powder gives a part more of their color than the richest one had.
  claim every friend: Friend {
    is_no_richer(friend, old shirt, shirt) or any puff in puffs { puff.load == :powder(friend) }
  }

  for puff in puffs { land(edit shirt, puff, pose) }
}

pub fn Walk.play(edit self, move: Move) {
  // These three are the rule: the move is made, and the clouds that you meet land. Each of the
  // other claims rules out a harm in its own terms, in case the rule is wrong.
  claim @town == old @town
  claim if not (old self).has_arrived() { is_move(move, old self, self) }
  claim if not (old self).has_arrived() {
    have_landed(puffs_met(@town, old @spot, @spot, @beat), @pose, old @shirt, @shirt)
  }

  // No color is removed or reordered.
  claim every part: Part {
    (old @shirt).at(part).coats.is_prefix_of(@shirt.at(part).coats)
  }

  // Powder only lands on a part that faces a cloud that you meet, and isn't sheltered from it.
  claim every part: Part {
    powder_count(@shirt.at(part).coats) == powder_count((old @shirt).at(part).coats)
      or any thrower in @town.throwers {
        thrower.load is :powder(_)
          and is_met(@town, thrower, old @spot, @spot, @beat)
          and is_open_to(@town, thrower, @spot, @pose, part)
      }
  }

  // Color only runs into a part if you meet water that can get at it, or at one of its neighbors.
  claim every part: Part {
    water_count(@shirt.at(part).coats) == water_count((old @shirt).at(part).coats)
      or any thrower in @town.throwers {
        thrower.load is :water
          and is_met(@town, thrower, old @spot, @spot, @beat)
          and any wet: Part {
            (wet == part or are_neighbors(wet, part))
              and is_open_to(@town, thrower, @spot, @pose, wet)
          }
      }
  }

  // Unless you meet a friend's powder, no part gets more of their color than the richest one had.
  claim every friend: Friend {
    is_no_richer(friend, old @shirt, @shirt) or any thrower in @town.throwers {
      thrower.load == :powder(friend) and is_met(@town, thrower, old @spot, @spot, @beat)
    }
  }

  // You never move more than one square.
  claim (@spot.x - old @spot.x).abs() + (@spot.y - old @spot.y).abs() <= 1

  if @has_arrived() { return }
  @trail.push(Footprint { spot: @spot, pose: @pose, coats: @shirt.coat_counts() })
  from = @spot
  match move {
    :step(direction) => if @town.is_free(@spot.toward(direction)) {
      @spot = @spot.toward(direction)
    }
    :turn_left => @pose.facing = @pose.facing.left()
    :turn_right => @pose.facing = @pose.facing.right()
    :duck_or_stand => @pose.is_ducking = not @pose.is_ducking
    :wait => {}
  }

  @beat += 1
  land_all(edit @shirt, puffs_met(@town, from, @spot, @beat), @pose)
}

// Arriving is final.
pub fn Walk.can_take_back(self) -> Bool { @beat > 0 and not @has_arrived() }

// Takes back the latest move, if there's one that can be.
pub fn Walk.take_back(edit self) {
  claim if old @beat == 0 { identical(self, old self) }
  claim if old @beat > 0 and not (old self).has_arrived() { @beat == old @beat - 1 }

  // Taking back never adds a color, or disturbs the ones that remain.
  claim every part: Part {
    @shirt.at(part).coats.is_prefix_of((old @shirt).at(part).coats)
  }

  if not @can_take_back() { return }
  footprint = @trail.pop() else panic("every beat left a footprint")
  @spot = footprint.spot
  @pose = footprint.pose
  @beat -= 1
  @shirt.strip_to(footprint.coats)
}

// The game never calls this. Its claim proves that taking back a move that didn't arrive leaves no
// trace of it. That includes the trail, so the move before can be taken back in just the same way.
pub fn leaves_no_trace(start: Walk, move: Move) -> ProofOnly<Bool> {
  claim result

  var walk = copy start
  walk.play(move)
  if walk.has_arrived() { return proof_only(true) }
  walk.take_back()
  proof_only(identical(walk, start))
}
