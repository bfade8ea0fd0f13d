// The state of the interface, and what the player can do to it.
import ./outing { Outing }
import ./towns { TownNumber }

pub data App { own: Outing }

pub fn App.new(town: TownNumber) -> App {
  App { own: Outing(town, :welcome, is_step_by_step: false) }
}

pub fn App.start_walk(edit self, town: TownNumber) {
  @own = Outing(town, :street, @own.is_step_by_step)
}
