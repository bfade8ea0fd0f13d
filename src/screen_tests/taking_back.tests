// Taking back a move with u. How it stops the clock is in clock.tests, and what it does to a page
// is in paging.tests.
import system { FakeDisk }
import ../bests_file
import ../hometown { hometown }
import ../test_helpers/game { Game }
import ../test_helpers/routes { careless_route, winning_route }

with Fs, Disk, FileInfo, FileControl = FakeDisk.new()

test "u takes back a color and its news, and you can try something else" {
  var game = Game.new()
  before = game.press("p>>>")
  caught = game.press(">")
  expect caught.contains("Asha  ✓ 3 patches") and caught.contains("Holi hai!")
  expect game.press("u") == before
  expect before.contains("beat 3") and before.count("not yet") == 8
  expect not before.contains("Holi hai!")

  turned = game.press("x>")
  expect turned.contains("beat 5") and turned.count("not yet") == 8
  expect turned.contains("In 6 beats: Asha's pink on your whole back.")
}

test "u takes back a duck, a turn, a blocked step and a step, and then does nothing" {
  var game = Game.new()
  _ = game.press("p")
  by_wall = hometown.start.toward(:west)
  for (keys, beat, spot, pose) in [
    ("<<xc", 4, by_wall, "_↓"),
    ("U", 3, by_wall, "@↓"),
    ("u", 2, by_wall, "@→"),
    ("u", 1, by_wall, "@→"),
    ("u", 0, hometown.start, "@→"),
    ("u", 0, hometown.start, "@→"),
  ] {
    expect game.press(keys).contains(pose)
    expect game.app.own.walk.beat == beat and game.app.own.walk.spot == spot
  }
}

test "from the flat shirt, u takes back a splash and shows the street, paused" {
  var game = Game.new()
  expect game.press(each("p", "") + careless_route[..46] + ".".repeat(9))
    .contains("Bilal ✗ covered")
  street = game.press("\tu")
  expect ["beat 54", "Paused", "Bilal ! at risk"].all(words => street.contains(words))
  expect street.contains("Last: Water on your right ribs and right hip.")
  expect game.press("x").contains("beat 55")
  expect game.app.own.walk.shirt.friends_worn() == [:bilal, :charu, :dev]
}

test "each u shows the street just as it was before that move" (progress: u8, choices: List<u8>) {
  var game = Game.new()
  opening = careless_route[..progress % 70]  // That's too far from the door to arrive.
  var streets: List<Text> = [game.press("p" + opening)]
  keys = ["^", ">", "v", "<", "z", "x", "c", ".", "u", "u", "\tu", "\t>zu"]
  for choice in choices.first_items(15) {
    key = keys[choice % keys.size]
    if not key.ends_with("u") {
      streets.push(game.press(key))
    } else if streets.size > 1 {
      _ = streets.pop()
      expect game.press(key) == streets.last()
    }
  }

  expect game.press("u".repeat(streets.size - 1)) == streets[0]
}

test "a walk is scored by the moves that remain" {
  var game = Game.new()
  ending = game.press("p>>>>>>" + ".".repeat(20) + "u".repeat(20) + winning_route[6..])
  expect ending.contains("8 of 8 friends in 94 beats. New best! 8 in 94 ★")
  expect bests_file.load("bests")?.of_town(1)?.beats == 94
}

test "on beat 0, u changes nothing, not even the screen or the pause" {
  var game = Game.at_welcome()
  screen = game.press(each("\r", "\rp>>>>\tr", "\r>>>>\tr\t", "\r>>>>\ttv\r", "\r>up"))
  before = copy game.app
  expect game.press("u") == screen and game.app == before and before.own.walk.beat == 0
}

test "on the welcome screen, on the list and while watching, u changes nothing" {
  var game = Game.at_welcome()
  screen = game.press(each("", "\r>>>>\tt", "\r>>>>\tw....", "\r>>>>\tw....\t"))
  before = copy game.app
  expect game.press("u") == screen and game.app == before
}

test "arriving can't be taken back" {
  var game = Game.new()
  ending = game.press(careless_route + each("", "tt", "w.w"))
  before = copy game.app
  expect ending.contains("Arrived: ") and game.press("u") == ending and game.app == before
}
