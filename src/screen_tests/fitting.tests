// That the fullest screens fit at 80 by 24, and where they go on a larger terminal.
import system { FakeDisk }
import ../friends { Friend }
import ../grid { Spot }
import ../hometown { hometown }
import ../test_helpers/game { Game }
import ../test_helpers/reading {
  entries_in, headline_in, key_line_in, large_shirt_height, large_shirt_row, times, totals_in,
}
import ../test_helpers/routes { walked, winning_route }
import ../town { Load, Thrower, Town }
import ../towns
import ../walk { Walk }

with Fs, Disk, FileInfo, FileControl = FakeDisk.new()

test "whatever is pressed, no line is cut short" (progress: u8, choices: List<u8>) {
  var game = Game.new()
  game.app.own.walk = walked(hometown, winning_route[..progress % winning_route.size])
  keys = ["^", ">", "v", "<", "z", "x", "c", ".", "p", "\t", "u"]
  for choice in choices.first_items(30) {
    expect not game.press(keys[choice % keys.size]).contains("…")
  }
}

test "the longest ending fits" {
  var game = Game.new(3)
  Fs.free_bytes = 0

  // Everyone's throws come round together after 2,520 beats.
  for _ in 0..4 * 2520 { game.app.own.walk.play(:wait) }
  for move in towns.par_walk(3) { game.app.play(move, "bests") }
  ending = game.screen()
  expect headline_in(ending)
    == "Town 3, par 118. Arrived: 8 of 8 friends in 10198 beats. New best! 8 in 10198"
  expect key_line_in(ending).starts_with("Bests not saved")
    and key_line_in(ending).ends_with("q quit")
}

// All eight friends lob at the left sleeve for a long time, and then water runs it onto the chest.
fn drenched_walk() -> Walk {
  loads = Friend.all.map(friend => Load.powder(friend)) + [Load.water]
  throwers = loads.map(load => {
    spot = Spot { x: if load is :water { 2 } else { 1 }, y: 1 }
    Thrower { spot, load, heading: :south, throw: :lobbed, spread: 0, period: 1 }
  })

  town = Town.new(["####", "#..#", "#..#", "####"], Spot { x: 1, y: 2 }, throwers)
  walked(town, ".".repeat(10_000) + ">....")
}

test "at 80 by 24, the shirt, eight totals of five digits, a full page and the keys all fit" {
  var game = Game.new()
  _ = game.press("\t")
  game.app.own.walk = drenched_walk()
  screen = game.press("z")
  raised_shirt = screen.lines()[large_shirt_row - 1..][..large_shirt_height]
  expect raised_shirt[0].contains("front") and raised_shirt.all(line => line.contains("▀"))
  expect totals_in(screen) == Friend.all.map(friend => "{friend.title} 87187").join(", ")
  ran = [22500, 11250].flat_map(amount => Friend.all.map(friend => "≈{friend.color} {amount}"))
  expect entries_in(screen) == times(1, "8 earlier") + ran + times(1, "16 later")
  expect key_line_in(screen).ends_with("q quit") and not screen.contains("…")
}

test "a larger terminal shows the same game in its middle" {
  var game = Game.new()
  top_line = copy game.screen().lines()[0]
  (left_margin, top_margin) = (10, 3)
  game.session.resize((80 + 2 * left_margin, 24 + 2 * top_margin))
  moved_line = game.screen().lines()[top_margin]
  expect moved_line.trim_end() == " ".repeat(left_margin) + top_line.trim_end()
}
