// Plays the game by its keys at 80 by 24, with no terminal. It saves to the file "bests", so a test
// that uses it has to provide a disk.
import extra/term_ui as ui
import extra/tui
import ../app { App }
import ../bests { Bests }
import ../towns { TownNumber }
import ../view
import ./key_codes { keys_for }

pub data Game { app: App, session: ui.Session }

pub fn Game.at_welcome(town: TownNumber = 1) -> Game {
  Game { app: App.new(town, Bests.new()), session: ui.Session.new((80, 24)) }
}

// A game that has just set out.
pub fn Game.new(town: TownNumber = 1) -> Game {
  var game = Game.at_welcome(town)
  expect game.screen().contains("S H I R T")
  _ = game.press("\r")
  game
}

pub fn Game.frame(edit self) -> tui.Frame {
  @session.render((edit provider) => with ui.View = edit provider { view.show(edit @app, "bests") })
}

pub fn Game.screen(edit self) -> Text { @frame().text() }

// The style of the first place on the screen that has this text, all in one style.
pub fn Game.style_of(edit self, text: Str) -> tui.Style {
  runs = @frame().runs().flat_map(row => row)
  runs.first_where(run => run.text.contains(text))?.style else panic("{text} isn't shown")
}

// Takes a route's marks for the arrows and the space bar, and returns the screen afterward.
pub fn Game.press(edit self, keys: Str) -> Text {
  @session.send_keys(keys_for(keys))
  @screen()
}

pub fn Game.idle(edit self, time: Duration) {
  @session.advance(time)
  _ = @screen()
}
