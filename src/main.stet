// A Shirt for Holi
//
// Runs the game on the terminal until the player quits.
import cli
import colors { ColorSupport }
import io
import screen_io { ScreenIo }
import settings
import terminal
import extra/term_ui as ui
import ./app { App }
import ./bests_file
import ./towns { TownNumber }
import ./view

// Cross town during Holi, and arrive wearing a patch of every friend's color.
data Options {
  town: TownNumber = 1,  // begin in town N
  bests: cli.File?,      // keep bests in FILE, and not in .holi-bests in the home folder
}

Options is cli.Cli { town as "--town N", bests as "--bests FILE" }

// How long the program has to finish after a signal such as SIGTERM.
const time_to_stop = 5s

// std takes GNU screen to have 16 colors, even if TERM says 256.
fn terminal_colors() -> ColorSupport {
  detected = terminal.palette(:output)
  says_256 = Env.get("TERM") is some(name) and name.contains("256color")
  if detected is :ansi16 and says_256 { :ansi256 } else { detected }
}

fn run_until_left(edit app: App, file: Path?) -> ui.Ending {
  ending = ui.run(
    edit app,
    ui.Options { uses_mouse: false, palette: terminal_colors() },
    (edit draft, edit provider) => with ui.View = edit provider { view.show(edit draft, file) },
  )

  // This comes before the terminal is put back, since a signal or a second Ctrl-C would then end
  // the program partway through. It's a cleanup because a signal cancels this task.
  as_cleanup(() => app.retry_failed_save(file))
  ending
}

// Takes over the terminal, runs the game, puts the terminal back, and returns the exit status.
fn run_on_screen(edit app: App, file: Path?) -> u8 {
  (ending, received) = terminal.full_screen(time_to_stop, screen => with ScreenIo = screen.io() {
    run_until_left(edit app, file)
  })

  // If a signal stopped the program, it exits by that signal once main has returned.
  if received is some(signal) { Signals.exit_with_signal(signal) }

  match ending {
    :quit => 0
    :interrupted => 130  // as a shell reports Ctrl-C
  }
}

// Returns none if no file is given and there's no usable home folder.
fn bests_path(options: Options) -> Path? {
  if options.bests is some(file) { return file.path() }
  settings.path("HOME/.holi-bests") catch _ { none }
}

pub fn main() -> u8 {
  options = cli.read<Options>("holi") catch e { return cli.report(e) }
  file = bests_path(options)
  var app = App.new(options.town, bests_file.load(file))
  status = run_on_screen(edit app, file) catch e {
    io.report(1, "holi: can't use the terminal: {e}")
  }

  if app.file_state is :save_failed { Log.line("holi: bests not saved") }
  status
}
