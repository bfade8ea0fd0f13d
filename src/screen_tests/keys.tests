// The keys that make moves or start over, upper case, and the line that names each screen's keys.
import io
import system { FakeDisk }
import ../hometown { hometown }
import ../test_helpers/game { Game }
import ../test_helpers/reading { key_line_in }
import ../test_helpers/routes { careless_route, walked }

with Fs, Disk, FileInfo, FileControl = FakeDisk.new()

test "each key makes its move, and the player is drawn in their pose" {
  var game = Game.new()
  expect game.screen().contains("@→") and game.screen().contains("A↓")
  expect game.press(">>^^v<zzxc.").contains("_↑")
  walk = walked(hometown, ">>^^v<zzxc.")
  expect game.app.own.walk == walk
}

test "with Caps Lock on, each letter does just what it does without" {
  way_there = each("", "t", "\r\tw", "\r\tw\t", "\r>>>>", "\r>>>>\t", "\r" + careless_route)
  letter = "{Char(u8(each(0..26) + 'a'))}"
  outcomes = [letter, letter.upper_ascii()].map(key => {
    io.remove("bests")
    var game = Game.at_welcome()
    _ = game.press(way_there)
    game.session.send_keys(key)
    (game.screen(), game.app, game.session.has_quit())
  })

  expect outcomes[0] == outcomes[1] and outcomes[1].2 == (letter == "q")
}

test "with Caps Lock on, you can turn, duck, pause, start over and quit" {
  var game = Game.new()
  screen = game.press("pXZC")
  expect screen.contains("beat 3") and screen.contains("_→") and screen.contains("Paused")
  expect not game.press("P").contains("Paused")
  expect game.press("P").contains("Paused")

  restarted = game.press("\tR")
  expect restarted.contains("beat 0") and restarted.contains("Paused")
  _ = game.press("Q")
  expect game.session.has_quit()
}

test "in the street, a stray r doesn't throw the walk away" {
  var game = Game.new()
  _ = game.press(">>>>r")
  expect game.app.own.walk == walked(hometown, ">>>>")
}

test "the welcome screen teaches u, and the key line names it where it works" {
  var game = Game.at_welcome()
  expect game.screen().contains("u       Undo. Take back a move")
  expect not game.screen().contains("…")
  for (keys, named) in [
    ("", "enter set out  t towns  q quit"),
    ("\rp>", "arrows step  z x turn  c duck  space wait  u undo  p unpause  tab shirt  q quit"),
    ("\t", "arrows pick  z x page  tab walk on  u undo  r restart  t towns  w watch  q quit"),
    ("w.", "space next move  p unpause  tab shirt  w stop watching  q quit"),
    ("wr" + careless_route, "arrows pick  z x page  r restart  t towns  w watch  q quit"),
  ] {
    expect key_line_in(game.press(keys)) == named
  }
}

test "the first keys in README.md show what it says they do" {
  var game = Game.at_welcome()
  for (keys, shown) in [
    ("\rp", "@→"),
    (">>>>", "Holi hai! Asha's pink on your whole left side."),
    ("", "Asha  ✓ 3 patches"),
    ("x", "In 6 beats: Asha's pink on your whole back."),
    ("\t>", "Your left sleeve: pink 6"),
  ] {
    expect game.press(keys).contains(shown)
  }
}
