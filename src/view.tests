// A Session runs the view with no terminal.
import system { FakeDisk }
import ./bests_file
import ./body { Approach, Side }
import ./clouds { full_strength }
import ./hometown { hometown }
import ./shirt { Shirt }
import ./test_helpers/game { Game }
import ./test_helpers/reading {
  headline_in, key_line_in, labels_in, small_label_rows, totals_in, towns_in,
}
import ./test_helpers/routes { careless_route, one_page_route, winning_route }
import ./town { Load }

with Fs, Disk, FileInfo, FileControl = FakeDisk.new()

type Digits = Int where 1 <= it <= 12

// What's been thrown at a patch, and what's coming to it.
data Stain { giver: Friend, digits: Digits, coming: Load? }

test "however much color is on the shirt, every label can be read whole" (stains: [Stain; 12]) {
  var shirt = Shirt.new()
  for index, stain in stains {
    shirt.dust([Part.all[index]], stain.giver, 10.pow(stain.digits) - 1)
  }

  approach = Approach { heading: :east, throw: :full }
  labels = Part.all.map(part => {
    coming = stains[Int(part)].coming.map(load => Puff { load, approach, strength: full_strength })
    short_label(shirt.at(part), if coming is some(puff) { [puff] } else { [] })
  })

  var frame = tui.Frame.new(Cut.small.size())
  shirt_view.draw(edit frame, shirt, :small, part => labels[Int(part)])
  seen: List<Side> = [:right, :front, :left, :left, :back, :right]
  for from_top, row in small_label_rows {
    height = 3 - from_top
    parts =
      seen.flat_map(side => Part.all.filter(part => (part.side, part.height) == (side, height)))
    written = parts.flat_map(part => labels[Int(part)].map(run => run.text)).join("")
    shown = labels_in(frame.text().lines()[row], :small).replace("L", "").replace("R", "")
    expect shown.replace(" ", "") == written
  }
}

test "w plays the par walk on another shirt, and leaves the player's walk and bests alone" {
  var game = Game.new()
  own_shirt = game.press("p" + one_page_route + "\t")
  street = game.press("w")
  expect ["Watching", "beat 0", "Paused"].all(words => street.contains(words))
  expect street.count("not yet") == 8 and game.press(">^v<zxcrt") == street

  ending = game.press(".".repeat(94))
  expect headline_in(ending) == "Town 1, par 94. Arrived: 8 of 8 friends in 94 beats.  Watching"
  expect game.press(".rt\t") == ending
  expect game.press("w") == own_shirt and totals_in(game.press(">")) == "Asha 96"
  expect towns_in(game.press("t")).all(town => town.ends_with(" -"))

  own_street = game.press("vt\t")
  expect ["Town 1,", "beat 113", "Paused"].all(words => own_street.contains(words))
  expect Fs.files.is_empty()
}

test "after arriving, you can watch, pick on the watched shirt, and come back to your ending" {
  var game = Game.new()
  ending = game.press("p" + careless_route + "v")
  shirt = game.press("w....\t>")
  expect shirt.contains("Watching") and totals_in(shirt) == "Asha 6"
  expect key_line_in(shirt) == "arrows pick  z x page  tab walk on  w stop watching  q quit"
  expect game.press("\t").contains("beat 4")
  expect game.press("w") == ending and game.press("w").contains("beat 0")
}

table key_for(named_move: Str) -> Str {
  "step north (up arrow)"      => "^"
  "step east (right arrow)"    => ">"
  "step south (down arrow)"    => "v"
  "step west (left arrow)"     => "<"
  "turn left (z)"              => "z"
  "turn right (x)"             => "x"
  "duck (c)" or "stand up (c)" => "c"
  "wait (space)"               => "."
  else                         => panic("that isn't a move")
}

test "in every town, the moves that watching names arrive with all eight in exactly par" {
  set_time_limit(120s)
  town = each(1..=40)
  var game = Game.new(town), route = "", screen = game.press("p\tw")
  par = screen.cut_text(", par ").1?.cut(' ').0.to_int() else panic("no par is shown")
  while screen.cut_text("Next: ").1 is some(rest) {
    expect not screen.contains("…")
    route.add(key_for(rest.cut(')').0 + ")"))
    screen = game.press(".")
  }

  expect route.size == par
  expect game.press("w\t" + route).contains("Arrived: 8 of 8 friends in {par} beats. New best!")
  expect towns_in(game.press("t"))[town - 1] == "{town} 8 in {par} ★"
}

test "nothing done while watching or on the list changes the walk or a best" (choices: List<u8>) {
  var game = Game.new()
  for move in towns.par_walk(1) { game.app.play(move, "bests") }
  _ = game.press("r>>>>\t>")
  (before, files) = (copy game.app, copy Fs.files)
  (toggle, other) = each(("w", "t\r"), ("t", "w"))
  keys = ["^", ">", "v", "<", "z", "x", "c", ".", "p", "\t", "r", "u", other]
  _ = game.press(toggle)
  for choice in choices.first_items(15) {
    expect not game.press(keys[choice % keys.size]).contains("…")
    game.idle(600ms)
  }

  _ = game.press(toggle)
  expect game.app == before and Fs.files == files
}

test "u takes back a color and its news, and you can try something else" {
  var game = Game.new()
  before = game.press("p>>>")
  caught = game.press(">")
  expect caught.contains("Asha  ✓ 3 patches") and caught.contains("Holi hai!")
  expect game.press("u") == before
  expect before.contains("beat 3") and before.count("not yet") == 8
  expect not before.contains("Holi hai!")

  turned = game.press("x>")
  expect turned.contains("beat 5") and turned.count("not yet") == 8
  expect turned.contains("In 6 beats: Asha's pink on your whole back.")
}

test "u takes back a duck, a turn, a blocked step and a step, and then does nothing" {
  var game = Game.new()
  _ = game.press("p")
  by_wall = hometown.start.toward(:west)
  for (keys, beat, spot, pose) in [
    ("<<xc", 4, by_wall, "_↓"),
    ("U", 3, by_wall, "@↓"),
    ("u", 2, by_wall, "@→"),
    ("u", 1, by_wall, "@→"),
    ("u", 0, hometown.start, "@→"),
    ("u", 0, hometown.start, "@→"),
  ] {
    expect game.press(keys).contains(pose)
    expect game.app.own.walk.beat == beat and game.app.own.walk.spot == spot
  }
}

test "from the flat shirt, u takes back a splash and shows the street, paused" {
  var game = Game.new()
  expect game.press(each("p", "") + careless_route[..46] + ".".repeat(9))
    .contains("Bilal ✗ covered")
  street = game.press("\tu")
  expect ["beat 54", "Paused", "Bilal ! at risk"].all(words => street.contains(words))
  expect street.contains("Last: Water on your right ribs and right hip.")
  expect game.press("x").contains("beat 55")
  expect game.app.own.walk.shirt.friends_worn() == [:bilal, :charu, :dev]
}

test "on beat 0, u changes nothing, not even the screen or the pause" {
  var game = Game.at_welcome()
  screen = game.press(each("\r", "\rp>>>>\tr", "\r>>>>\tr\t", "\r>>>>\ttv\r", "\r>up"))
  before = copy game.app
  expect game.press("u") == screen and game.app == before and before.own.walk.beat == 0
}

test "on the welcome screen, on the list and while watching, u changes nothing" {
  var game = Game.at_welcome()
  screen = game.press(each("", "\r>>>>\tt", "\r>>>>\tw....", "\r>>>>\tw....\t"))
  before = copy game.app
  expect game.press("u") == screen and game.app == before
}

test "arriving can't be taken back" {
  var game = Game.new()
  ending = game.press(careless_route + each("", "tt", "w.w"))
  before = copy game.app
  expect ending.contains("Arrived: ") and game.press("u") == ending and game.app == before
}

test "a walk is scored by the moves that remain" {
  var game = Game.new()
  ending = game.press("p>>>>>>" + ".".repeat(20) + "u".repeat(20) + winning_route[6..])
  expect ending.contains("8 of 8 friends in 94 beats. New best! 8 in 94 ★")
  expect bests_file.load("bests")?.of_town(1)?.beats == 94
}

test "each u shows the street just as it was before that move" (progress: u8, choices: List<u8>) {
  var game = Game.new()
  opening = careless_route[..progress % 70]  // That's too far from the door to arrive.
  var streets: List<Text> = [game.press("p" + opening)]
  keys = ["^", ">", "v", "<", "z", "x", "c", ".", "u", "u", "\tu", "\t>zu"]
  for choice in choices.first_items(15) {
    key = keys[choice % keys.size]
    if not key.ends_with("u") {
      streets.push(game.press(key))
    } else if streets.size > 1 {
      _ = streets.pop()
      expect game.press(key) == streets.last()
    }
  }

  expect game.press("u".repeat(streets.size - 1)) == streets[0]
}
