// Paging through a patch's colors on the flat shirt. That the longest page fits is in
// fitting.tests.
import system { FakeDisk }
import ../body { Part }
import ../friends { Friend }
import ../hometown { hometown }
import ../palette
import ../test_helpers/game { Game }
import ../test_helpers/reading { entries_in, key_line_in, times, totals_in }
import ../test_helpers/routes {
  careless_route, one_page_route, three_page_route, to_doorstep, two_page_route, walked,
  winning_route,
}

with Fs, Disk, FileInfo, FileControl = FakeDisk.new()

test "a long list shows its latest colors, and counts the rest" {
  var game = Game.new()
  screen = game.press(">>>>" + ".".repeat(7 * 19) + "\t>")
  expect screen.contains("4 earlier → pink 6") and screen.count("pink") == 16
  expect screen.contains("q quit")

  // Bilal's green comes last, so it pushes another pink out of sight.
  later = game.press("\t>>>>>>>xx>>\t")
  expect later.contains("5 earlier → pink 6") and later.contains("pink 6 → green 6")
}

test "a list of exactly 16 has one page" {
  var game = Game.new()
  screen = game.press("p" + one_page_route + "\t>")
  expect entries_in(screen) == times(16, "pink 6")
  expect game.press("z") == screen and game.press("x") == screen
}

test "z and x page through a long list, and do nothing at its ends" {
  var game = Game.new()
  latest = game.press("p" + three_page_route + "\t>")
  expect latest.contains("[Asha]") and key_line_in(latest).contains("z x page")
  expect entries_in(latest) == times(1, "22 earlier") + times(16, "green 6")
  expect game.press("x") == latest

  middle = game.press("z")
  expect entries_in(middle)
    == times(1, "6 earlier") + times(14, "pink 6") + times(2, "green 6") + times(1, "16 later")

  earliest = game.press("z")
  expect entries_in(earliest) == times(6, "pink 6") + times(1, "32 later")
  expect game.press("z") == earliest
  expect game.press("x") == middle
}

test "picking another patch or opening the shirt again shows the latest page" {
  var game = Game.new()
  middle = game.press("p" + three_page_route + "\t>z")
  expect game.press("^") == middle

  ribs = game.press("v")
  expect ribs.contains("Your left ribs: 22 earlier")
  street = game.press("z\t")
  expect street.contains("beat 260") and street.contains("@←")
  expect game.press("\t") == ribs
}

test "arriving shows the latest page, and you can still page after it" {
  var game = Game.new()
  route = ">>>>" + ".".repeat(7 * 24) + careless_route[..1] + careless_route[5..]
  _ = game.press("p" + to_doorstep(route) + "\t>z")
  expect game.app.own.pages_back == 1

  latest = game.press("\t>")
  expect latest.contains("Arrived: ") and not latest.contains(" later")
  arrived = copy game.app.own.walk
  expect entries_in(game.press("z")).last() == "16 later"
  expect game.press("x") == latest and game.app.own.walk == arrived
}

test "z and x page through the watched shirt" {
  var game = Game.new()
  _ = game.press("\tw\t>")
  if edit game.app.activity is :watching(outing) {
    outing.walk = walked(hometown, three_page_route)
  }

  expect entries_in(game.press("zz")).last() == "32 later"
  expect entries_in(game.press("x")).last() == "16 later"
}

test "u can take back the only color on the page that's shown" {
  var game = Game.new()
  earliest = game.press("p" + two_page_route + "\t>z")
  expect totals_in(earliest) == "Asha 102" and entries_in(earliest).last() == "16 later"
  expect game.press("u").contains("beat 115")
  shirt = game.press("\t")
  expect totals_in(shirt) == "Asha 96" and entries_in(shirt) == times(16, "pink 6")
}

test "every page has the totals of the whole list, each in its friend's color" {
  var game = Game.new()
  _ = game.press("p" + three_page_route + "\t")
  for key in [">", "x", "z", "z", "z", "x"] {
    expect totals_in(game.press(key)) == "Asha 120, Bilal 108"
    expect game.style_of("Asha 120").color == palette.of_friend(:asha).color()
    expect game.style_of("Bilal 108").color == palette.of_friend(:bilal).color()
  }
}

// Pages back to the start of the list, and then reads every page's colors, as a player would.
fn Game.read_whole_list(edit self) -> List<Text> {
  while entries_in(@screen())[0].ends_with(" earlier") { _ = @press("z") }
  var colors = List<Text>(), entries = entries_in(@screen())
  loop {
    colors.append(entries.filter(entry => not entry[0].is_digit() and entry != "still white"))
    if not entries[entries.size - 1].ends_with(" later") { return colors }
    entries = entries_in(@press("x"))
  }
}

test "the pages explain the totals, and the totals explain the label" (
  progress: u8,
  waits: u8,
  part: Part,
) {
  var game = Game.new()
  _ = game.press("\t")
  stop = progress % winning_route.size
  route = winning_route[..stop] + ".".repeat(waits) + winning_route[stop..]
  game.app.own.walk = walked(hometown, route)
  game.app.own.picked = part

  colors = game.read_whole_list()
  expect colors == game.app.own.walk.shirt.at(part).coats.map(coat => {
    "{if coat.source is :water { "≈" } else { "" }}{coat.giver.color} {coat.amount}"
  })

  var sums = List<(Int, Text)>()
  for friend in Friend.all {
    amounts = colors.filter_map(entry => entry.cut_text("{friend.color} ").1?.to_int())
    if not amounts.is_empty() { sums.push((amounts.sum(), friend.title)) }
  }

  sums.sort_by(((sum, name)) => (-sum, name[..]))
  screen = game.screen()
  expect (totals_in(screen) else "") == sums.map(((sum, name)) => "{name} {sum}").join(", ")
  expect screen.contains(match sums {
    [] => "[ ]"
    [(best, _), (second, _), ..] if best == second => "[mixed]"
    [(_, name), ..] => "[{name}]"
  })
}

test "coming back from the list or from watching shows the page that you left" {
  var game = Game.new()
  page = game.press("p" + two_page_route + "\t>z")
  expect totals_in(page) == "Asha 102" and page.contains("Your left sleeve: pink 6 → 16 later")
  expect game.press("tvt") == page

  watched_shirt = game.press("w....\t")
  expect game.press(".") == watched_shirt
  watched_street = game.press("\t")
  expect watched_street.contains("Watching") and watched_street.contains("beat 4")
  expect game.press("w") == page
}
