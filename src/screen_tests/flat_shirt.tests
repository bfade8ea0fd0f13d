// The flat shirt: its labels, picking a patch, and its totals. Its pages are in paging.tests.
import system { FakeDisk }
import extra/tui
import ../body { Part }
import ../hometown { hometown }
import ../palette { backdrop }
import ../test_helpers/game { Game }
import ../test_helpers/reading {
  entries_in, headline_in, large_labels, large_shirt_height, large_shirt_row, totals_in, verdict_in,
}
import ../test_helpers/routes {
  careless_route, one_page_route, three_page_route, walked, winning_route,
}

with Fs, Disk, FileInfo, FileControl = FakeDisk.new()

test "on the way, the flat shirt says just who is still to catch" {
  (beats, score, verdict) = each(
    (78, 6, "Still to catch: Gauri and Hari."),
    (82, 7, "Still to catch: Gauri."),
    (83, 8, "That's everyone. Now get it there!"),
  )
  var game = Game.new()
  screen = game.press(winning_route[..beats] + "\t")
  expect headline_in(screen) == "Town 1, par 94. So far, your shirt shows {score} of 8 friends."
  expect verdict_in(screen) == verdict
}

test "the town stops while you look over the shirt, and each patch lists its colors in order" {
  var game = Game.new()
  expect game.press(">>>>>>>>>>>xx>>v\t").contains("Your chest: still white")
  game.idle(1m)
  expect game.press("^>").contains("Your left sleeve: pink 6 → green 7")
  expect game.press("vvv<<").contains("Your right hip")
  expect game.press("\t").contains("beat 16")
}

test "no way of looking at the flat shirt changes the walk" (choices: List<u8>) {
  var game = Game.new()
  game.app.own.walk = walked(hometown, three_page_route)
  before = copy game.app.own.walk
  _ = game.press("\t")
  keys = ["^", ">", "v", "<", "z", "x", "Z", "X", "c", ".", "p"]
  for choice in choices.first_items(30) { _ = game.press(keys[choice % keys.size]) }
  game.idle(1m)
  expect game.app.own.walk == before and not game.app.own.is_paused
}

test "the flat shirt has each giver's name on their own patches, and marks the colors that ran" {
  var game = Game.new()
  screen = game.press(winning_route)
  expect large_labels(screen) == [
    "Gauri [Charu] Hari Hari Esha Gauri",
    "Gauri Farid Hari Hari Dev Gauri",
    "Bilal Hari Asha Asha Dev Bilal",
  ]
  expect game.app.own.walk.shirt.parts_kept_by(:hari) == [:front_hem, :left_sleeve, :left_ribs]
  expect screen.contains(
    "Your chest: yellow 1 → yellow 5 → purple 6 → ≈pink 3 → ≈yellow 1 → ≈green 2"
  )
}

test "the brackets are on the patch whose colors are listed" {
  var game = Game.new()
  screen = game.press(winning_route + "vv<<")
  expect screen.contains("Your back hem: ") and screen.count("[") == 1
  expect large_labels(screen).last() == "Bilal Hari Asha Asha [Dev] Bilal"
}

fn distance(a: tui.Color, b: tui.Color) -> Int {
  (:rgb(red, green, blue), :rgb(other_red, other_green, other_blue)) = (a, b) else {
    panic("the game sets every color")
  }

  gaps = [Int(red) - other_red, Int(green) - other_green, Int(blue) - other_blue]
  gaps.sum(gap => gap * gap).isqrt()
}

test "on every patch, the picked label is far in color from the backdrop and from all the cloth" {
  var game = Game.new()
  _ = game.press(each("\t", careless_route, winning_route))
  game.app.own.picked = each(Part.all)
  picked = game.style_of("[")
  expect picked == game.style_of("]") and distance(picked.color, picked.background) > 200
  expect distance(picked.background, backdrop.color()) > 120
  for run in game.frame().runs()[large_shirt_row..][..large_shirt_height].flat_map(row => row) {
    if run.style == picked or run.text.is_blank() { continue }
    expect distance(picked.background, run.style.color) > 120
    expect distance(picked.background, run.style.background) > 120
  }
}

test "a patch with one color has one total" {
  var game = Game.new()
  expect totals_in(game.press("p" + one_page_route + "\t>")) == "Asha 96"
}

test "a mixed patch shows its tie, and a white patch has no totals" {
  var game = Game.new()
  chest = game.press("p" + three_page_route + ".".repeat(12) + "\t")
  expect entries_in(chest) == ["still white"] and totals_in(chest) is none

  sleeve = game.press(">")
  expect sleeve.contains("[mixed]") and totals_in(sleeve) == "Asha 120, Bilal 120"
  expect entries_in(sleeve)[0] == "24 earlier"
}
