// The whole shirt: a patch for each part, and the friends who can still be seen on it.
import ./body { Part }
import ./friends { Friend }
import ./patch { Amount, Coat, Patch, is_strongest }

const part_count = Part.all.size

pub type Shirt { patches: [Patch; part_count] }

pub fn Shirt.new() -> Shirt {
  claim every part: Part { result.at(part).coats.is_empty() }

  Shirt { patches: [Patch.new(); part_count] }
}

pub fn Shirt.at(self, part: Part) -> read Patch { @patches[Int(part)] }

pub fn Shirt.dust(edit self, parts: [Part], giver: Friend, amount: Amount) {
  claim every part: Part {
    @at(part).coats
      == (old self).at(part).coats
        + if parts.has(part) { [Coat { giver, amount, source: :powder }] } else { [] }
  }

  for part in Part.all {
    if parts.has(part) {
      @patches[Int(part)].receive(Coat { giver, amount, source: :powder })
    }
  }
}

pub fn Shirt.parts_kept_by(self, friend: Friend) -> List<Part> {
  claim every part: Part { result.has(part) == is_strongest(@at(part).coats, friend) }

  Part.all.filter(part => @at(part).keeper() == friend)
}

pub fn Shirt.wears(self, friend: Friend) -> Bool {
  claim result == any part: Part { is_strongest(@at(part).coats, friend) }

  Part.all.any(part => @at(part).keeper() == friend)
}

pub fn Shirt.friends_worn(self) -> List<Friend> {
  claim every friend: Friend { result.has(friend) == @wears(friend) }

  Friend.all.filter(friend => @wears(friend))
}
