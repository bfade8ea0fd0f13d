// One patch of cloth: the colors that it has received, and whose is the strongest.
import ./friends { Friend }

pub type Amount = Int where it >= 1

// Color arrives as powder, or runs in with water from a neighboring patch.
pub type Source = powder | water

pub data Coat { giver: Friend, amount: Amount, source: Source }

// The oldest coat comes first.
pub type Patch { pub readonly coats: List<Coat> = [] }

pub fn Patch.new() -> Patch { Patch {} }

pub fn Patch.receive(edit self, coat: Coat) {
  claim @coats == old @coats + [coat]

  @coats.push(coat)
}

pub fn Patch.keep_oldest(edit self, count: Size) { @coats.truncate(count) }

pub spec fn total(coats: [Coat], friend: Friend) -> Int {
  coats.sum(coat => if coat.giver == friend { coat.amount } else { 0 })
}

pub spec fn powder_count(coats: [Coat]) -> Int { coats.count(coat => coat.source is :powder) }

pub spec fn water_count(coats: [Coat]) -> Int { coats.size - powder_count(coats) }

// There's some of this friend's color, and more of it than of anyone else's.
pub spec fn is_strongest(coats: [Coat], friend: Friend) -> Bool {
  total(coats, friend) > 0 and every other: Friend {
    other == friend or total(coats, other) < total(coats, friend)
  }
}

pub fn Patch.strength(self, friend: Friend) -> Int {
  claim result == total(@coats, friend) and result >= 0

  var sum = 0
  for coat in @coats {
    if coat.giver == friend { sum += coat.amount }
  }

  sum
}

pub data Share { giver: Friend, total: Int }

spec fn comes_before(a: Share, b: Share) -> Bool {
  a.total > b.total or (a.total == b.total and Int(a.giver) < Int(b.giver))
}

// Lists each friend who has color here, strongest first. Equal totals are in the friends' order.
pub fn Patch.totals(self) -> List<Share> {
  claim every share in result {
    share.total == total(@coats, share.giver) and share.total > 0
  }

  claim every coat in @coats {
    any share in result { share.giver == coat.giver }
  }

  claim every at in 1..result.size { comes_before(result[at - 1], result[at]) }

  // The patch is a friend's exactly when their total is shown, and is above every other one shown.
  claim every friend: Friend {
    is_strongest(@coats, friend) == any share in result {
      share.giver == friend
        and every other in result { other == share or other.total < share.total }
    }
  }

  Friend.all
    .map(giver => Share { giver, total: @strength(giver) })
    .filter(share => share.total > 0)
    .sorted_by(share => -share.total)
}

// Returns the friend whose color is the strongest here, or none if the patch is white or tied.
pub fn Patch.keeper(self) -> Friend? {
  claim every friend: Friend { (result == some(friend)) == is_strongest(@coats, friend) }

  for friend in Friend.all {
    strength = @strength(friend)
    if Friend.all.all(other => other == friend or @strength(other) < strength) { return friend }
  }

  none
}
