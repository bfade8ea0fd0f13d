// The state of the interface, and what the player can do to it.
import ./outing { Outing }
import ./towns { TownNumber }

// The player's own outing is set aside while they choose a town.
pub type Activity = playing | choosing(picked: TownNumber)

pub data App { own: Outing, activity: Activity = :playing }

pub fn App.new(town: TownNumber) -> App {
  App { own: Outing(town, :welcome, is_step_by_step: false) }
}

pub fn App.start_walk(edit self, town: TownNumber) {
  @own = Outing(town, :street, @own.is_step_by_step)
  @activity = :playing
}

pub fn App.open_list(edit self) { @activity = :choosing(@own.town_number) }
