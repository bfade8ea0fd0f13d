// The state of the interface, and what the player can do to it.
import ./bests { Bests, Score }
import ./bests_file { Attempt }
import ./outing { Outing }
import ./towns { TownNumber }
import ./walk { Move }

// The player's own outing is set aside while they choose a town, or watch its par walk.
pub type Activity = playing | choosing(picked: TownNumber) | watching(Outing)

// How the latest use of the file of bests went, which is the load at the start or else a save.
pub type FileState = fine | load_failed | save_failed

fn state_after(attempt: Attempt) -> FileState {
  if attempt.is_saved { :fine } else { :save_failed }
}

pub data App {
  own: Outing,
  activity: Activity = :playing,
  bests: Bests,
  file_state: FileState,
  // Whether the player's latest arrival set a best.
  is_new_best: Bool = false,
}

// `saved` is none if the file of bests couldn't be read.
pub fn App.new(town: TownNumber, saved: Bests?) -> App {
  App {
    own: Outing(town, :welcome, is_paused: false),
    bests: saved else Bests.new(),
    file_state: if saved is none { :load_failed } else { :fine },
  }
}

pub fn App.start_walk(edit self, town: TownNumber) {
  @own = Outing(town, :street, @own.is_paused)
  @activity = :playing
}

pub fn App.open_list(edit self) { @activity = :choosing(@own.town_number) }

pub fn App.watch(edit self) {
  @activity = :watching(Outing(@own.town_number, :street, @own.is_paused))
}

// Makes a move in the player's own walk, and records their score if it arrives.
pub fn App.play(edit self, move: Move, file: Path?) {
  claim @bests.is_no_worse_than(old @bests)
  claim if (old @own.walk).has_arrived() or not @own.walk.has_arrived() {
    identical(@bests, old @bests) and bests_file.save never called
  }

  if @own.walk.has_arrived() { return }
  @own.play(move)
  if not @own.walk.has_arrived() { return }

  score = Score { friends: @own.walk.shirt.friends_worn().size, beats: @own.walk.beat }
  @record(@own.town_number, score, file)
}

fn App.record(edit self, town: TownNumber, score: Score, file: Path?) {
  // A best is new exactly when it beats both the game's and the file's, even if it isn't saved.
  claim bests_file.save.calls.size == 1
  claim every bests_file.save returned attempt {
    @is_new_best
      == ((old @bests).is_beaten_by(town, score) and attempt.found.is_beaten_by(town, score))
  }

  // Nothing is listed as a best when the file was seen to have a better one.
  claim every bests_file.save returned attempt { @bests.is_no_worse_than(attempt.found) }

  known = copy @bests
  _ = @bests.record(town, score)
  attempt = bests_file.save(file, @bests)
  @file_state = state_after(attempt)

  // To be new, the score also has to beat what other games have saved.
  to_beat = known.merged_with(attempt.found)
  @is_new_best = to_beat.would_record(town, score)
  @bests = to_beat.merged_with(@bests)
}

pub fn App.retry_failed_save(edit self, file: Path?) {
  claim bests_file.save.calls.size == if old @file_state is :save_failed { 1 } else { 0 }
  claim before bests_file.save(_, bests) { bests.is_no_worse_than(old @bests) }

  if @file_state is :save_failed { @file_state = state_after(bests_file.save(file, @bests)) }
}
