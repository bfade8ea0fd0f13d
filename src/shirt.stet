// The whole shirt: a patch for each part, and the friends who can still be seen on it.
import ./body { Part, are_neighbors }
import ./friends { Friend }
import ./patch { Amount, Coat, Patch, is_strongest, powder_count, total }

const part_count = Part.all.size

pub type Shirt { patches: [Patch; part_count] }

pub fn Shirt.new() -> Shirt {
  claim every part: Part { result.at(part).coats.is_empty() }

  Shirt { patches: [Patch.new(); part_count] }
}

pub fn Shirt.at(self, part: Part) -> read Patch { @patches[Int(part)] }

// Coats only go on the end of a patch's list, so their counts are enough to get an earlier shirt
// back.
pub type CoatCounts { by_part: [Size; part_count] }

pub fn Shirt.coat_counts(self) -> CoatCounts {
  var by_part: [Size; part_count] = [0; part_count]
  for at in 0..part_count { by_part[at] = @patches[at].coats.size }
  CoatCounts { by_part }
}

pub fn Shirt.strip_to(edit self, counts: CoatCounts) {
  for at in 0..part_count { @patches[at].keep_oldest(counts.by_part[at]) }
}

pub fn Shirt.dust(edit self, parts: [Part], giver: Friend, amount: Amount) {
  claim every part: Part {
    @at(part).coats
      == (old self).at(part).coats
        + if parts.has(part) { [Coat { giver, amount, source: :powder }] } else { [] }
  }

  for part in Part.all {
    if parts.has(part) {
      @patches[Int(part)].receive(Coat { giver, amount, source: :powder })
    }
  }
}

// Color crosses an edge, either way, if the patch on one side of it is wet.
spec fn is_wet_edge(from: Part, to: Part, wet: [Part]) -> Bool {
  are_neighbors(from, to) and (wet.has(from) or wet.has(to))
}

// The amount is half of the widest gap in this color across a part's wet edges, rounded down, or 0
// if no neighbor there has more.
spec fn Shirt.is_half_of_gap(self, amount: Int, part: Part, giver: Friend, wet: [Part]) -> Bool {
  here = total(@at(part).coats, giver)
  is_enough = every from: Part {
    if is_wet_edge(from, part, wet) { total(@at(from).coats, giver) - here <= 2 * amount + 1 }
  }

  has_source = any from: Part {
    is_wet_edge(from, part, wet) and total(@at(from).coats, giver) - here >= 2 * amount
  }

  is_enough and (amount == 0 or (amount > 0 and has_source))
}

// From this position on, each friend has one coat at most, in the order that friends are listed.
spec fn is_one_each(coats: [Coat], from: Size) -> Bool {
  every at in from + 1..coats.size { Int(coats[at - 1].giver) < Int(coats[at].giver) }
}

// These are a part's coats after a splash: those it had, and then what ran in.
pub spec fn Shirt.soaks_to(self, coats: [Coat], part: Part, wet: [Part]) -> Bool {
  dry = @at(part).coats
  dry.is_prefix_of(coats)
    and powder_count(coats) == powder_count(dry)
    and is_one_each(coats, dry.size)
    and every giver: Friend {
      @is_half_of_gap(total(coats, giver) - total(dry, giver), part, giver, wet)
    }
}

fn can_run(from: Part, to: Part, wet: [Part]) -> Bool {
  claim result == is_wet_edge(from, to, wet)

  from.touches(to) and (wet.has(from) or wet.has(to))
}

// Returns how much of a color runs into a part: half of what it lacks beside its richest neighbor.
fn Shirt.inflow(self, part: Part, giver: Friend, wet: [Part]) -> Int {
  claim @is_half_of_gap(result, part, giver, wet)
  claim result >= 0
  claim result == 0 or any from: Part {
    is_wet_edge(from, part, wet)
      and total(@at(part).coats, giver) + result < total(@at(from).coats, giver)
  }

  sources = Part.all.filter(from => can_run(from, part, wet))
  richest = sources.max_by(from => @at(from).strength(giver)) else return 0
  max(@at(richest).strength(giver) - @at(part).strength(giver), 0) / 2
}

fn Shirt.soaked_patch(self, part: Part, wet: [Part]) -> Patch {
  claim @soaks_to(result.coats, part, wet)

  // Without this step, proving the same of Shirt.soak takes a long search.
  claim result == @at(part) or any from: Part { is_wet_edge(from, part, wet) }

  var patch = copy @at(part)
  for done, giver in Friend.all {
    invariant every friend: Friend {
      total(patch.coats, friend)
        == total(@at(part).coats, friend)
          + if Int(friend) < done { @inflow(part, friend, wet) } else { 0 }
    }

    invariant is_one_each(patch.coats, @at(part).coats.size)
    invariant every at in @at(part).coats.size..patch.coats.size {
      Int(patch.coats[at].giver) < done
    }

    amount = @inflow(part, giver, wet)
    if amount > 0 { patch.receive(Coat { giver, amount, source: :water }) }
  }

  patch
}

// Every patch runs at the same moment, so one splash carries a color across one edge at most.
pub fn Shirt.soak(edit self, wet: [Part]) {
  // This is the whole rule. Each of the other claims rules out a harm in its own terms.
  claim every part: Part { (old self).soaks_to(@at(part).coats, part, wet) }

  // Water leaves a patch alone unless it hits that patch or a neighbor.
  claim every part: Part {
    @at(part) == (old self).at(part) or any from: Part { is_wet_edge(from, part, wet) }
  }

  // A color only grows where a neighbor across a wet edge had more of it, and stays below that.
  claim every part: Part {
    every giver: Friend {
      total(@at(part).coats, giver) == total((old self).at(part).coats, giver) or any from: Part {
        is_wet_edge(from, part, wet)
          and total(@at(part).coats, giver) < total((old self).at(from).coats, giver)
      }
    }
  }

  dry = copy self
  for part in Part.all { @patches[Int(part)] = dry.soaked_patch(part, wet) }
}

pub fn Shirt.parts_kept_by(self, friend: Friend) -> List<Part> {
  claim every part: Part { result.has(part) == is_strongest(@at(part).coats, friend) }
  claim result.size == Part.all.count(part => is_strongest(@at(part).coats, friend))

  Part.all.filter(part => @at(part).keeper() == friend)
}

pub fn Shirt.wears(self, friend: Friend) -> Bool {
  claim result == any part: Part { is_strongest(@at(part).coats, friend) }

  Part.all.any(part => @at(part).keeper() == friend)
}

pub fn Shirt.friends_worn(self) -> List<Friend> {
  claim every friend: Friend { result.has(friend) == @wears(friend) }
  claim result.size == Friend.all.count(friend => @wears(friend))

  Friend.all.filter(friend => @wears(friend))
}
