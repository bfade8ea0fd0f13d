// The state of the interface, and what the player can do to it.
import ./bests { Bests, Score }
import ./outing { Outing }
import ./towns { TownNumber }
import ./walk { Move }

// The player's own outing is set aside while they choose a town.
pub type Activity = playing | choosing(picked: TownNumber)

pub data App {
  own: Outing,
  activity: Activity = :playing,
  bests: Bests = Bests.new(),
  // Whether the player's latest arrival set a best.
  is_new_best: Bool = false,
}

pub fn App.new(town: TownNumber) -> App {
  App { own: Outing(town, :welcome, is_step_by_step: false) }
}

pub fn App.start_walk(edit self, town: TownNumber) {
  @own = Outing(town, :street, @own.is_step_by_step)
  @activity = :playing
}

pub fn App.open_list(edit self) { @activity = :choosing(@own.town_number) }

// Makes a move in the player's own walk, and records their score if it arrives.
pub fn App.play(edit self, move: Move) {
  if @own.walk.has_arrived() { return }
  @own.play(move)
  if not @own.walk.has_arrived() { return }

  score = Score { friends: @own.walk.shirt.friends_worn().size, beats: @own.walk.beat }
  @is_new_best = @bests.record(@own.town_number, score)
}
