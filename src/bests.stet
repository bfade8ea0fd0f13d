// The best result so far in each town.
import json { Json }
import ./friends { Friend }
import ./towns { TownNumber }

pub type FriendCount = Int where 0 <= it <= 8

pub data Score { friends: FriendCount, beats: Size }

pub fn Score.is_better_than(self, other: Score) -> Bool {
  claim result == (@friends > other.friends or (@friends == other.friends and @beats < other.beats))

  if @friends == other.friends { @beats < other.beats } else { @friends > other.friends }
}

pub fn Score.earns_star(self, par: Int) -> Bool { @friends == Friend.all.size and @beats <= par }

pub type Bests { by_town: Map<TownNumber, Score> }

pub Bests is Json { is_saved = true }

pub fn Bests.new() -> Bests { Bests { by_town: Map() } }

pub fn Bests.of_town(self, town: TownNumber) -> Score? { @by_town.get(town) }

// Every best among the others is here too, or has been bettered.
pub spec fn Bests.is_no_worse_than(self, others: Bests) -> Bool {
  every town: TownNumber {
    if others.of_town(town) is some(other) {
      @of_town(town) is some(best) and not other.is_better_than(best)
    }
  }
}

// The score is the town's first, or is strictly better than its best.
pub spec fn Bests.is_beaten_by(self, town: TownNumber, score: Score) -> Bool {
  if @of_town(town) is some(best) { score.is_better_than(best) }
}

pub fn Bests.would_record(self, town: TownNumber, score: Score) -> Bool {
  claim result == @is_beaten_by(town, score)

  best = @of_town(town) else return true
  score.is_better_than(best)
}

// Returns whether the score is the town's new best.
pub fn Bests.record(edit self, town: TownNumber, score: Score) -> Bool {
  claim result == (old self).is_beaten_by(town, score)
  claim every any_town: TownNumber {
    @of_town(any_town)
      == if result and any_town == town { some(score) } else { (old self).of_town(any_town) }
  }

  claim @is_no_worse_than(old self)

  if not @would_record(town, score) { return false }
  @by_town[town] = score
  true
}

pub fn Bests.merged_with(self, others: Bests) -> Bests {
  claim result.is_no_worse_than(self) and result.is_no_worse_than(others)
  claim every town: TownNumber {
    result.of_town(town) == @of_town(town) or result.of_town(town) == others.of_town(town)
  }

  var merged = copy self
  for town, score in others.by_town { _ = merged.record(town, score) }
  merged
}
