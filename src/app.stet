// The state of the interface, and what the player can do to it.
import ./commentary
import ./hometown { hometown }
import ./walk { Move, Walk }

pub data App {
  walk: Walk,
  // Whether the clouds hold still between moves, or drift on by themselves.
  is_step_by_step: Bool = false,
  news: Text = "",
}

pub fn App.new() -> App { App { walk: Walk.new(hometown) } }

pub fn App.play(edit self, move: Move) {
  before = copy @walk
  @walk.play(move)
  if commentary.news(before, @walk) is some(news) { @news = news }
}
