// What's added to the town's sign in the street, or to the flat shirt's headline.
import extra/tui { Run }
import ./app { App }
import ./body { Pose }
import ./commentary
import ./palette { banner, colored, white }
import ./walk { Move }

pub const watching = Run { text: " Watching ", style: banner }

pub fn next_move(move: Move, pose: Pose) -> Run {
  colored(" Next: {commentary.move_name(move, pose)} ", white)
}

// What the ending says of the town's best.
pub fn town_best(app: App) -> Run? {
  if not app.own.walk.has_arrived() { return none }
  town = app.own.town_number
  best = commentary.score_in(town, try app.bests.of_town(town))
  if app.is_new_best {
    Run { text: "New best! {best}", style: banner }
  } else {
    colored("Best: {best}", white)
  }
}
