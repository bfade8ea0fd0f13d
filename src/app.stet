// The state of the interface, and what the player can do to it.
import ./hometown { hometown }
import ./walk { Move, Walk }

pub data App {
  walk: Walk,
  // Whether the clouds hold still between moves, or drift on by themselves.
  is_step_by_step: Bool = false,
}

pub fn App.new() -> App { App { walk: Walk.new(hometown) } }

pub fn App.play(edit self, move: Move) { @walk.play(move) }
