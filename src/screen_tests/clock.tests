// When a beat passes by itself, and what stops it. That the flat shirt and the list of towns stop
// it is checked along with all else that they leave alone, in flat_shirt.tests and town_list.tests.
import system { FakeDisk }
import ../hometown { hometown }
import ../palette { marigold }
import ../test_helpers/game { Game }
import ../test_helpers/reading { key_row }
import ../test_helpers/routes { to_doorstep, walked, winning_route }
import ../walk { Walk }

with Fs, Disk, FileInfo, FileControl = FakeDisk.new()

test "the clouds drift on while you hesitate, and a move gives you a full beat again" {
  var game = Game.new()
  game.idle(600ms)
  game.idle(600ms)
  expect game.app.own.walk.beat == 2
  game.idle(500ms)
  _ = game.press(">")
  game.idle(500ms)
  expect game.app.own.walk.beat == 3
}

test "paused, the clouds move only when you do" {
  var game = Game.new()
  _ = game.press("p>")
  game.idle(1m)
  expect game.app.own.walk.beat == 1
}

test "unpaused again, a beat passes after 0.6 s and no sooner" {
  var game = Game.new()
  _ = game.press("p>p")
  game.idle(599ms)
  expect game.app.own.walk.beat == 1
  game.idle(1ms)
  expect game.app.own.walk.beat == 2
}

test "starting over leaves a paused game paused" {
  var game = Game.new()
  _ = game.press("p>\tr")
  game.idle(1m)
  expect game.app.own.walk.beat == 0
}

test "a paused game says so on a bright banner, which hides nothing" {
  var game = Game.new()
  route = to_doorstep(winning_route)
  running = game.press(route[..each(0, 30, 70, route.size)])
  paused = game.press("p")
  expect not running.contains("Paused")
  expect game.style_of("Paused").background == marigold.color()
  expect paused.replace("Paused", "").lines()[..key_row].map(line => line.trim_end())
    == running.lines()[..key_row].map(line => line.trim_end())
}

test "time stops on the welcome screen" {
  var game = Game.at_welcome()
  _ = game.press(">")
  game.idle(1m)
  expect game.app.own.walk == Walk.new(hometown)
}

test "nothing happens while the terminal is too small to show it" {
  var game = Game.new()
  game.session.resize(each((79, 24), (80, 23)))
  expect game.screen().contains("at least 80 by 24")
  _ = game.press(">")
  game.idle(1m)
  _ = game.press(each("q", "Q"))
  expect game.app.own.walk.beat == 0 and game.session.has_quit()
}

test "u takes back a beat that passed by itself, and pauses until p" {
  var game = Game.new()
  for _ in 0..3 { game.idle(600ms) }
  paused = game.press("u")
  expect paused.contains("beat 2") and paused.contains("Paused")
  game.idle(2s)
  expect game.screen() == paused

  _ = game.press("p")
  game.idle(599ms)
  expect game.app.own.walk.beat == 2
  game.idle(1ms)
  expect game.app.own.walk.beat == 3
}

test "the watched walk moves every 0.6 s, and its pause isn't the player's" {
  var game = Game.new()
  _ = game.press("\tw")
  game.idle(599ms)
  expect game.screen().contains("beat 0")
  game.idle(1ms)
  game.idle(600ms)
  expect game.app.activity is :watching(outing) and outing.walk == walked(hometown, ">>")

  _ = game.press(each("p", "\t"))
  game.idle(1m)
  expect game.app.activity is :watching(stopped) and stopped.walk.beat == 2
  street = game.press("w\t")
  expect street.contains("beat 0") and not street.contains("Paused")
}

test "space sets out and takes no beat, and a terminal that's too small keeps the walk as it was" {
  var game = Game.at_welcome()
  expect game.press(".").contains("beat 0")
  before = game.press("p>>>>")
  game.session.resize((79, 24))
  _ = game.press(">u\t")
  game.session.resize((80, 24))
  expect game.screen() == before and before.contains("beat 4")
}
