// Watching a town's par walk. Its pace is in clock.tests, and its pages are in paging.tests.
import system { FakeDisk }
import ../test_helpers/game { Game }
import ../test_helpers/reading { headline_in, key_line_in, totals_in, towns_in }
import ../test_helpers/routes { careless_route, one_page_route }
import ../towns

with Fs, Disk, FileInfo, FileControl = FakeDisk.new()

test "w plays the par walk on another shirt, and leaves the player's walk and bests alone" {
  var game = Game.new()
  own_shirt = game.press("p" + one_page_route + "\t")
  street = game.press("w")
  expect ["Watching", "beat 0", "Paused"].all(words => street.contains(words))
  expect street.count("not yet") == 8 and game.press(">^v<zxcrt") == street

  ending = game.press(".".repeat(94))
  expect headline_in(ending) == "Town 1, par 94. Arrived: 8 of 8 friends in 94 beats.  Watching"
  expect game.press(".rt\t") == ending
  expect game.press("w") == own_shirt and totals_in(game.press(">")) == "Asha 96"
  expect towns_in(game.press("t")).all(town => town.ends_with(" -"))

  own_street = game.press("vt\t")
  expect ["Town 1,", "beat 113", "Paused"].all(words => own_street.contains(words))
  expect Fs.files.is_empty()
}

test "after arriving, you can watch, pick on the watched shirt, and come back to your ending" {
  var game = Game.new()
  ending = game.press("p" + careless_route + "v")
  shirt = game.press("w....\t>")
  expect shirt.contains("Watching") and totals_in(shirt) == "Asha 6"
  expect key_line_in(shirt) == "arrows pick  z x page  tab walk on  w stop watching  q quit"
  expect game.press("\t").contains("beat 4")
  expect game.press("w") == ending and game.press("w").contains("beat 0")
}

table key_for(named_move: Str) -> Str {
  "step north (up arrow)"      => "^"
  "step east (right arrow)"    => ">"
  "step south (down arrow)"    => "v"
  "step west (left arrow)"     => "<"
  "turn left (z)"              => "z"
  "turn right (x)"             => "x"
  "duck (c)" or "stand up (c)" => "c"
  "wait (space)"               => "."
  else                         => panic("that isn't a move")
}

test "in every town, the moves that watching names arrive with all eight in exactly par" {
  set_time_limit(120s)
  town = each(1..=40)
  var game = Game.new(town), route = "", screen = game.press("p\tw")
  par = screen.cut_text(", par ").1?.cut(' ').0.to_int() else panic("no par is shown")
  while screen.cut_text("Next: ").1 is some(rest) {
    expect not screen.contains("…")
    route.add(key_for(rest.cut(')').0 + ")"))
    screen = game.press(".")
  }

  expect route.size == par
  expect game.press("w\t" + route).contains("Arrived: 8 of 8 friends in {par} beats. New best!")
  expect towns_in(game.press("t"))[town - 1] == "{town} 8 in {par} ★"
}

test "nothing done while watching or on the list changes the walk or a best" (choices: List<u8>) {
  var game = Game.new()
  for move in towns.par_walk(1) { game.app.play(move, "bests") }
  _ = game.press("r>>>>\t>")
  (before, files) = (copy game.app, copy Fs.files)
  (toggle, other) = each(("w", "t\r"), ("t", "w"))
  keys = ["^", ">", "v", "<", "z", "x", "c", ".", "p", "\t", "r", "u", other]
  _ = game.press(toggle)
  for choice in choices.first_items(15) {
    expect not game.press(keys[choice % keys.size]).contains("…")
    game.idle(600ms)
  }

  _ = game.press(toggle)
  expect game.app == before and Fs.files == files
}
