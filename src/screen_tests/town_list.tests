// The list of towns. A test in watching.tests also presses random keys on it.
import system { FakeDisk }
import ../test_helpers/game { Game }
import ../test_helpers/reading { key_line_in, towns_in }
import ../towns

with Fs, Disk, FileInfo, FileControl = FakeDisk.new()

test "t lists all 40 towns with the current one picked, and t goes back, changing nothing" {
  var game = Game.at_welcome(12)
  screen = game.press(each("", "\r>>>\t>", "\rp>>>\t"))
  before = copy game.app
  list = game.press("t")
  expect towns_in(list) == List.filled_by(40, index => "{index + 1} -")
  expect list.contains("[12]") and list.count("[") == 1 and list.contains("Town 12, par 109")
  expect key_line_in(list) == "arrows pick  enter set out  t back  q quit"

  expect game.press("zxc.prw\t") == list
  game.idle(1m)
  expect game.press(">vt") == screen and game.app == before
}

test "arrows pick a town and show its par, and stop at the list's edges" {
  (keys, town) = each(
    ("^<", 1),
    ("v", 2),
    (">", 11),
    (">^", 11),
    (">>vv<^", 12),
    (">>>>", 31),
    ("vvvvvvvvvv", 10),
  )
  var game = Game.at_welcome()
  screen = game.press("t" + keys)
  expect screen.contains("{town}]") and screen.contains("Town {town}, par {towns.par(town)}")
}

test "enter begins a new walk in the picked town, paused if the game was" {
  pause = each("", "p")
  var game = Game.new()
  street = game.press(pause + ">>>>>>\tT>>>vvvvvvvvv\r")
  expect street.contains("Town 40,") and street.contains("beat 0") and street.count("not yet") == 8
  expect street.contains("Paused") == (pause == "p")
  expect game.press(".").contains("beat 1") and game.press("\tr") == street
  expect towns_in(game.press("\tt"))[0] == "1 -"
}

test "in the street, t does nothing" {
  var game = Game.new()
  street = game.press(">")
  expect game.press("t") == street
}
