// These tests run the real main on terminals of different kinds, and read back its colors.
import extra/tui { Color }
import server/scenarios { HostProcess }
import ./main
import ./test_helpers/processes { frame_of, press, start_game }

// The garlands and the list of friends both have a solid block of each friend's color.
fn colors_of_friends(game: HostProcess) -> List<Color> {
  var found = List<Color>()
  for run in frame_of(game).runs().flat_map(row => row) {
    if run.text.contains("██") { found.push_unique(run.style.color) }
  }

  found
}

// The friends' different colors, which have to be the same on the welcome screen and the street.
fn colors_under(settings: [Str]) -> List<Color> {
  var shown = List<Color>()
  scenarios.run(main.main, autostart: false, settings: settings, () => {
    game = start_game()
    _ = press(game, "", "enter set out")
    shown = colors_of_friends(game)
    _ = press(game, "\rp", "Paused")
    expect colors_of_friends(game) == shown
  })

  shown
}

test "GNU screen with 256 colors shows the same eight as xterm does" with scenarios {
  term = each("screen-256color", "screen.xterm-256color", "screen-256color-bce")
  shown = colors_under(["TERM={term}"])
  expect shown.size == 8 and shown == colors_under(["TERM=xterm-256color"])
  expect colors_under(["TERM={term}", "COLORTERM=truecolor"]).size == 8
}

type Depth = no_color | sixteen | two_fifty_six | true_color

fn depth_of(color: Color) -> Depth {
  match color {
    :usual => :no_color
    :numbered(number) if number >= 16 => :two_fifty_six
    :rgb(_, _, _) => :true_color
    else => :sixteen
  }
}

test "wherever TERM says 256 colors, all eight friends' colors differ" with scenarios {
  family = each("", "xterm-", "screen-", "screen.xterm-", "tmux-", "rxvt-unicode-", "linux-")
  variant = each("", "-bce")
  others = each("", "TMUX=1", "COLORTERM=truecolor", "TMUX=1 COLORTERM=truecolor", "NO_COLOR=")
  settings = "TERM={family}256color{variant} {others}"
  shown = colors_under(settings.words().list())
  expect shown.size == 8 and shown.all(color => depth_of(color) is :two_fifty_six | :true_color)
}

test "true color stays, NO_COLOR turns color off, and other terminals keep theirs" with scenarios {
  (settings, depth) = each(
    ("TERM=xterm-256color COLORTERM=truecolor", Depth.true_color),
    ("TERM=screen-256color COLORTERM=truecolor TMUX=1", Depth.true_color),
    ("TERM=xterm-direct", Depth.true_color),
    ("TERM=screen-256color NO_COLOR=1", Depth.no_color),
    ("TERM=xterm-256color COLORTERM=truecolor NO_COLOR=1", Depth.no_color),
    ("TERM=dumb", Depth.no_color),
    ("TERM=screen", Depth.sixteen),
    ("TERM=xterm", Depth.sixteen),
    ("TERM=xterm-16color", Depth.sixteen),
    ("TERM=linux", Depth.sixteen),
  )
  shown = colors_under(settings.words().list())
  expect not shown.is_empty() and shown.all(color => depth_of(color) == depth)
}

test "outside tmux, GNU screen gets 256 colors even if COLORTERM says true color" with scenarios {
  shown = colors_under(["TERM=screen-256color", "COLORTERM=truecolor"])
  expect shown.size == 8 and shown.all(color => depth_of(color) is :two_fifty_six)
}
