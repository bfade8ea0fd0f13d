// Helpers for tests that run the real main as a process on a simulated machine.
import extra/tui
import server/scenarios { HostProcess, becomes_true, set_disk_fault, start_command, wait }
import ./key_codes { keys_for }
import ./routes { town_2_route }

pub fn start_game(arguments: Str = "--bests bests") -> HostProcess {
  start_command(arguments, has_terminal: true)
}

pub fn frame_of(game: HostProcess) -> tui.Frame {
  var pane = tui.Pane.new(80, 24, 0)
  _ = pane.push(game.terminal_output().bytes)
  pane.frame(0)
}

pub fn screen_of(game: HostProcess) -> Text { frame_of(game).text() }

// Presses the keys, and returns the screen once it shows this text.
pub fn press(game: HostProcess, keys: Str, text: Str) -> Text {
  game.type_text(keys_for(keys))
  expect becomes_true(5s, () => screen_of(game).contains(text))
  screen_of(game)
}

pub fn list_in(game: HostProcess) -> Text { press(game, "t", "Choose a town") }

pub fn arrive(game: HostProcess, route: Str) -> Text { press(game, "\rp" + route, "Arrived") }

// Has another game hold the file for about 8 s from now, by saving 3 in 104 for town 2 very slowly.
pub fn hold_file(file: Str) {
  holder = start_game("--bests {file} --town 2")
  _ = press(holder, "\rp" + town_2_route[..103], "beat 103")
  set_disk_fault(:slow(8s))
  holder.type_text(keys_for(">"))
  wait(100ms)
  set_disk_fault(:ok)
}
