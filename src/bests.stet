// The best result so far in each town.
import json { Json }
import ./friends { Friend }
import ./towns { TownNumber }

pub type FriendCount = Int where 0 <= it <= 8

pub data Score { friends: FriendCount, beats: Size }

pub fn Score.is_better_than(self, other: Score) -> Bool {
  claim result == (@friends > other.friends or (@friends == other.friends and @beats < other.beats))

  if @friends == other.friends { @beats < other.beats } else { @friends > other.friends }
}

pub fn Score.earns_star(self, par: Int) -> Bool { @friends == Friend.all.size and @beats <= par }

pub type Bests { by_town: Map<TownNumber, Score> }

pub Bests is Json { is_saved = true }

pub fn Bests.new() -> Bests { Bests { by_town: Map() } }

pub fn Bests.of_town(self, town: TownNumber) -> Score? { @by_town.get(town) }

// Returns whether the score is the town's new best.
pub fn Bests.record(edit self, town: TownNumber, score: Score) -> Bool {
  if @of_town(town) is some(best) and not score.is_better_than(best) { return false }
  @by_town[town] = score
  true
}

pub fn Bests.merged_with(self, others: Bests) -> Bests {
  var merged = copy self
  for town, score in others.by_town { _ = merged.record(town, score) }
  merged
}
