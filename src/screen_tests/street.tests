// The street screen: the words around the map, the shirt's labels and the list of friends.
import system { FakeDisk }
import ../hometown { hometown }
import ../test_helpers/game { Game }
import ../test_helpers/reading { friends_in, small_labels }
import ../test_helpers/routes {
  careless_route, route_to_second_jet, three_page_route, to_doorstep, walked, winning_route,
}
import ../towns
import ../walk { Walk }

with Fs, Disk, FileInfo, FileControl = FakeDisk.new()

test "the screen says where you are, what happened and what's coming, and marks it on the shirt" {
  var game = Game.new()
  screen = game.press(">>>>zc")
  expect screen.contains("Your street") and screen.contains("Holi hai! Asha's pink")
  expect screen.contains("In 5 beats: Asha's pink") and screen.count("+6") == 2
}

test "the street and the flat shirt show the town and its par, and starting over stays there" {
  number = each(1, 2, 40)
  var game = Game.at_welcome(number)
  for keys in ["\r", ">\t", "r"] {
    expect game.press(keys).contains("Town {number}, par {towns.par(number)}")
  }

  expect game.app.own.walk == Walk.new(towns.numbered(number))
}

test "a color that's caught shows on the shirt and in the list of friends" {
  var game = Game.new()
  expect game.screen().count("not yet") == 8
  screen = game.press(">>>>")
  expect screen.contains("Asha  ✓ 3 patches") and screen.count("not yet") == 7

  // The left side is in both the front view and the back view.
  expect screen.count("A6") == 6
}

test "each patch shows its own leader and total, and the powder or water that's coming to it" {
  var game = Game.new()
  expect small_labels(game.press(route_to_second_jet))
    == ["B5 C7≈ C8 C8 E6 B5", "R B5 mix≈ C8 L L C8 D7 B5 R", "B5 F3 A6 A6 D7 B5"]

  // Duck back under the first jet, to where Farid's high throw will catch just the chest.
  expect small_labels(game.press("<c<<<<<<<<"))
    == ["B5 C7+6 C8 C8 E6 B5", "R B5 mix C8 L L C8 D7 B5 R", "B5 F3 A6 A6 D7 B5"]
}

test "a shirt that's left in the courtyard for twelve minutes still marks the coming water" {
  // Gauri, Hari and the water all reach this square.
  route = "^>>>>>>>>>>>>>>>>>>>>>>>>v>>>>>>>^>>>>>>>>>>>>>>>>>>>>^>>>>>>v>>>>>>>>>>>>^>>>>>>>>v"
  var game = Game.new()
  game.app.own.walk = walked(hometown, route.pad_end(1186, '.'))
  screen = game.screen()
  expect screen.contains("In 5 beats: Gauri's red + Water.")

  // The left sleeve is in both views, and the shoulders are only in the back view.
  top_row = small_labels(screen)[0]
  expect top_row.count("≈") == 2 and top_row.count("+3") == 1
}

test "the list of friends counts each one's patches" {
  var game = Game.new()
  screen = game.press(to_doorstep(winning_route))
  expect friends_in(screen) == [
    "Asha  ✓ 1 patch",
    "Bilal ✓ 1 patch",
    "Charu ✓ 1 patch",
    "Dev   ✓ 2 patches",
    "Esha  ✓ 1 patch",
    "Farid ✓ 1 patch",
    "Gauri ✓ 2 patches",
    "Hari  ✓ 3 patches",
  ]
}

test "a friend whose patches are all taken is listed as covered" {
  var game = Game.new()
  expect game.press(">>>>>>>>>>>xx>>vvv>>>>......").contains("Asha  ✗ covered")
}

test "a friend is at risk if the next cloud would tie their last patches" {
  var game = Game.new()
  before = game.press("p" + three_page_route)
  expect before.contains("beat 260") and not before.contains("at risk")
  expect friends_in(game.press("......"))[..2] == ["Asha  ! at risk", "Bilal ✓ 3 patches"]

  (keys, standing) = each(("x", "Asha  ✓ 3 patches"), ("......", "Asha  ✗ covered"))
  after = game.press(keys)
  expect friends_in(after)[0] == standing and not after.contains("at risk")
}

test "a friend is at risk if the coming water would cover them" {
  var game = Game.new()
  screen = game.press("p" + careless_route[..46] + ".......")
  expect screen.contains("beat 53") and screen.contains("In 2 beats: Water")
  expect friends_in(screen)[1..4] == ["Bilal ! at risk", "Charu ✓ 6 patches", "Dev   ✓ 2 patches"]
  expect friends_in(game.press(".."))[1] == "Bilal ✗ covered"
}
