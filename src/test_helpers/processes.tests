// Helpers for tests that run the real main as a process on a simulated machine.
import extra/tui
import server/scenarios { HostProcess, becomes_true, set_disk_fault, start_command, wait }
import ./key_codes { keys_for }
import ./routes { to_doorstep, town_2_route }

pub fn start_game(arguments: Str = "--bests bests") -> HostProcess {
  start_command(arguments, has_terminal: true)
}

pub fn frame_of(game: HostProcess) -> tui.Frame {
  var pane = tui.Pane.new(80, 24, 0)
  _ = pane.push(game.terminal_output().bytes)
  pane.frame(0)
}

pub fn screen_of(game: HostProcess) -> Text { frame_of(game).text() }

// Presses the keys, and returns the screen once it shows this text.
pub fn press(game: HostProcess, keys: Str, text: Str) -> Text {
  game.type_text(keys_for(keys))
  expect becomes_true(5s, () => screen_of(game).contains(text))
  screen_of(game)
}

pub fn list_in(game: HostProcess) -> Text { press(game, "t", "Choose a town") }

pub fn arrive(game: HostProcess, route: Str) -> Text { press(game, "\rp" + route, "Arrived") }

pub fn walk_to_doorstep(game: HostProcess, route: Str) {
  moves = to_doorstep(route)
  _ = press(game, "\rp" + moves, "beat {moves.size}")
}

// Has another game spend about 8 s from now on saving 3 in 104 for town 2.
pub fn keep_file_busy(file: Str) {
  holder = start_game("--bests {file} --town 2")
  walk_to_doorstep(holder, town_2_route)
  set_disk_fault(:slow(8s))
  holder.type_text(keys_for(">"))
  wait(100ms)
  set_disk_fault(:ok)
}
