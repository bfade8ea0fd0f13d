// These tests run the real main on terminals of different kinds, and read back its colors.
import extra/tui { Color }
import server/scenarios { HostProcess }
import ./main
import ./processes { frame_of, press, start_game }

// The garlands and the list of friends both have a solid block of each friend's color.
fn colors_of_friends(game: HostProcess) -> List<Color> {
  var found = List<Color>()
  for run in frame_of(game).runs().flat_map(row => row) {
    if run.text.contains("██") { found.push_unique(run.style.color) }
  }

  found
}

// The friends' different colors, which have to be the same on the welcome screen and the street.
fn colors_under(settings: [Str]) -> List<Color> {
  var shown = List<Color>()
  scenarios.run(main.main, autostart: false, settings: settings, () => {
    game = start_game()
    _ = press(game, "", "enter set out")
    shown = colors_of_friends(game)
    _ = press(game, "\rp", "Paused")
    expect colors_of_friends(game) == shown
  })

  shown
}

test "GNU screen with 256 colors shows the same eight as xterm does" with scenarios {
  term = each("screen-256color", "screen.xterm-256color", "screen-256color-bce")
  shown = colors_under(["TERM={term}"])
  expect shown.size == 8 and shown == colors_under(["TERM=xterm-256color"])
  expect colors_under(["TERM={term}", "COLORTERM=truecolor"]).size == 8
}
