// Types into the built program, PROGRAM, on a terminal of its own, and checks what it draws.
import exec
import io
import net
import settings
import tasks
import extra/tui

// A walk that arrives with every color. ^, v and > stand for the arrow keys.
const route = ">>>>>>>>>>>>>>>^>>>>>>>>>v>>>>>>>x>^>>>>>>>>>>>>>>>>>>>>"
  + "v>>>>>>>>>^z>>>>>>>>>>^>>xc>>>v>>>>>v>"

// Plays the program's output on `screen`, which is a terminal emulator, until that shows `text`.
fn wait_for(terminal: net.Conn, edit screen: tui.Pane, text: Str) {
  while not screen.frame(0).text().contains(text) {
    output = tasks.limit_waits(10s, () => terminal.next()) catch _ { none }
    _ = screen.push(output else panic("it didn't show {text}, but {screen.frame(0).text()}"))
  }
}

// Keys go in batches, since the program stops reading them while its output isn't being read.
fn press_100_times(terminal: net.Conn, edit screen: tui.Pane, key: Str, until_beat: Int) {
  terminal.add(key.repeat(100).bytes)
  wait_for(terminal, edit screen, "beat {until_beat}\n")
}

// Starts the game and sets out, paused.
fn set_out(home: Str) -> (exec.Child, net.ConnId, tui.Pane) {
  program = settings.program("PROGRAM") else panic("PROGRAM isn't set")
  options = exec.Start {
    input: :terminal,
    output: :terminal,
    settings: [exec.any_env("HOME", home)],
    rows: 24,
    columns: 80,
    input_permit: exec.any_input(),
  }

  :started(child) = exec.start(program, options) else panic("it didn't start")
  terminal = Exec.stream(child, :input) else panic("it has no terminal")
  var screen = tui.Pane.new(80, 24, 0)
  wait_for(terminal, edit screen, "enter set out")
  terminal.add("\rp".bytes)
  wait_for(terminal, edit screen, "@→")
  (child, terminal, screen)
}

fn arrive(terminal: net.Conn, edit screen: tui.Pane) {
  terminal.add(route.replace("^", "\x1b[A").replace("v", "\x1b[B").replace(">", "\x1b[C").bytes)
  wait_for(terminal, edit screen, "8 of 8 friends")
}

fn close_terminal_after_failed_save() {
  var (child, terminal, screen) = set_out("missing")
  arrive(terminal, edit screen)
  wait_for(terminal, edit screen, "Bests not saved")
  io.make_folders("missing")
  Net.close(terminal)
  if not exec.wait_for_end(child) is :killed(1) { panic("it didn't end by SIGHUP") }
  if not io.read_text("missing/.holi-bests").contains("94") { panic("the best wasn't saved") }
}

fn play_through() {
  var (child, terminal, screen) = set_out(".")  // The script starts in an empty folder.
  arrive(terminal, edit screen)
  wait_for(terminal, edit screen, "Totals: Charu")
  wait_for(terminal, edit screen, "New best!")
  if not io.read_text(".holi-bests").contains("94") { panic("the best wasn't saved") }

  // Watch the whole par walk, and then look at the list.
  terminal.add("w{" ".repeat(94)}".bytes)
  wait_for(terminal, edit screen, "94 beats.  Watching")
  terminal.add("wt".bytes)
  wait_for(terminal, edit screen, "[ 1] 8 in 94 ★")
  terminal.add("t".bytes)

  // Start over with Caps Lock on, and stand in Asha's powder until there are three pages of it.
  terminal.add("R{"\x1b[C".repeat(4)}{" ".repeat(7 * 39)}\t\x1b[CZZ".bytes)
  wait_for(terminal, edit screen, "32 later")
  wait_for(terminal, edit screen, "Totals: Asha 240")

  // Stand there for 10,000 beats, and take them all back.
  terminal.add("r{"\x1b[C".repeat(6)}{" ".repeat(94)}".bytes)
  for hundreds in 2..=100 {
    press_100_times(terminal, edit screen, " ", until_beat: hundreds * 100)
  }

  terminal.add("\t\x1b[C".bytes)
  wait_for(terminal, edit screen, "Totals: Asha 8574")
  press_100_times(terminal, edit screen, "u", until_beat: 9900)
  terminal.add("\t".bytes)
  wait_for(terminal, edit screen, "Totals: Asha 8484")
  for hundreds in reverse 0..99 {
    press_100_times(terminal, edit screen, "u", until_beat: hundreds * 100)
  }

  wait_for(terminal, edit screen, "Asha    not yet")
  terminal.add("Q".bytes)

  // Read to the end, since it can't end while the terminal's buffer is full.
  while tasks.limit_waits(10s, () => terminal.next()) is not none {}
  if not exec.wait_for_end(child) is :exited(0) { panic("it didn't end cleanly") }
}

fn main() {
  play_through()
  close_terminal_after_failed_save()
}
