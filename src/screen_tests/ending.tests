// The ending: the score, what Grandmother says, and the town's best.
import system { FakeDisk }
import ../app { App }
import ../bests_file
import ../friends { Friend }
import ../hometown { hometown }
import ../palette { backdrop }
import ../shirt { Shirt }
import ../test_helpers/game { Game }
import ../test_helpers/reading { cloth_of, headline_in, totals_in, towns_in, verdict_in }
import ../test_helpers/routes { careless_route, ducking_route, winning_route }
import ../walk { Walk }

with Fs, Disk, FileInfo, FileControl = FakeDisk.new()

test "a perfect walk ends with everyone's name on the shirt" {
  var game = Game.new()
  screen = game.press(winning_route)
  expect screen.contains("8 of 8 friends in 94 beats") and screen.contains("never washing")
  expect Friend.all.all(friend => cloth_of(screen).contains(friend.title))
}

test "only surviving patches are labeled, and Grandmother asks after the rest" {
  var game = Game.new()
  screen = game.press(careless_route)
  expect screen.contains("4 of 8") and screen.contains("where are Asha, Dev, Farid and Gauri?")
  expect Friend.all.filter(friend => cloth_of(screen).contains(friend.title))
    == [:bilal, :charu, :esha, :hari]
  expect cloth_of(screen).count("mixed") == 2
}

test "with one friend missing, Grandmother names them and doesn't say that it's everyone" {
  var game = Game.new()
  screen = game.press(winning_route[..85] + "z" + winning_route[85..])
  expect screen.contains("7 of 8 friends in 95 beats")
  expect screen.contains("save one for Farid.") and not screen.contains("never washing")
}

test "the ending opens on the chest, whose totals include what came by water" {
  var game = Game.new()
  screen = game.press("p" + ducking_route)
  expect screen.contains("8 of 8 friends in 95 beats")
  expect totals_in(screen) == "Charu 14, Farid 6, Bilal 2, Hari 1"
  coats = game.app.own.walk.shirt.at(:chest).coats
  expect coats.all(coat => coat.giver is not (:farid | :bilal) or coat.source is :water)
  expect game.style_of("[Charu]").background != backdrop.color()
}

test "after arriving you can't walk on, but you can start over" {
  var game = Game.new()
  expect game.press(careless_route + "\t").contains("Arrived: ")
  expect game.press("r").count("not yet") == 8 and game.app.own.walk == Walk.new(hometown)
}

test "the ending shows the best, which is new only if it's the first or strictly better" {
  var game = Game.new()
  for (route, ending, listed) in [
    (careless_route, "4 of 8 friends in 90 beats. New best! 4 in 90", "1 4 in 90"),
    (ducking_route, "8 of 8 friends in 95 beats. New best! 8 in 95", "1 8 in 95"),
    (careless_route, "4 of 8 friends in 90 beats. Best: 8 in 95", "1 8 in 95"),
    (winning_route, "8 of 8 friends in 94 beats. New best! 8 in 94 ★", "1 8 in 94 ★"),
    (winning_route, "8 of 8 friends in 94 beats. Best: 8 in 94 ★", "1 8 in 94 ★"),
  ] {
    screen = game.press(route)
    expect headline_in(screen) == "Town 1, par 94. Arrived: {ending}"
    expect towns_in(game.press("t"))[..2] == [listed, "2 -"]
    expect game.press("t") == screen
    _ = game.press("r")
  }
}

test "if saving fails, the ending and the list say so, until a later arrival saves everything" {
  var game = Game.new()
  Fs.free_bytes = 0
  for keys in [winning_route, "t"] {
    screen = game.press(keys)
    expect screen.contains("8 in 94") and screen.contains("Bests not saved")
  }

  Fs.free_bytes = 1_000_000
  expect not game.press("\r" + careless_route).contains("Bests not saved")
  expect bests_file.load("bests")?.of_town(1)?.beats == 94
}

test "arriving with a white shirt sets a best, which the next game lists" {
  route = ">>vvv.............>>>>>>>>>>^^>>>>>>>>>^c>>>>>>>>vv>>>^>"
    + ">>>>>>>>v>>>>>v>>>>>>>>>>>>>>>>>>>>>>>>....^^^>>>>"
  var game = Game.new(14)
  ending = game.press("p" + route)
  expect game.app.own.walk.shirt == Shirt.new()
  expect headline_in(ending)
    == "Town 14, par 89. Arrived: 0 of 8 friends in 106 beats. New best! 0 in 106"
  expect verdict_in(ending)
    == `"But where are Asha, Bilal, Charu, Dev, Esha, Farid, Gauri and Hari?"`
  expect ending.contains("Your chest: still white") and totals_in(ending) is none

  var next_game = Game.at_welcome()
  next_game.app = App.new(1, bests_file.load("bests"))
  expect towns_in(next_game.press("t")).has("14 0 in 106")
}

test "beating par earns a star, and par stays as it was" {
  route = "^>^^>>>>^>^>>>>^>>>vv>>v>>>>>>>>>>>v>>>>>>z>>^>>>vv>>>>^"
    + "^>>>>>>>^>>>>v>>>>>>>>>>>>>>>v>>>^>>>^>^>>^x>>>>>"
  var game = Game.new(13)
  expect headline_in(game.press("p" + route)).ends_with("New best! 8 in 105 ★")
  list = game.press("t")
  expect towns_in(list).has("13 8 in 105 ★") and list.contains("Town 13, par 112")
}
