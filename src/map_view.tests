import ./hometown { hometown }
import ./test_helpers/routes { walked, winning_route }

fn drawn(walk: Walk) -> Text {
  var frame = Frame.new((80, walk.town.rows.size))
  draw(edit frame, walk)
  frame.text()
}

test "houses, trees, carts, the door and the way you face can all be told apart" {
  lane = Town.new(["#T=.@+"], Spot { x: 4, y: 0 }, [])
  (route, figure) = each(("", "@→"), ("x", "@↓"), ("xx", "@←"), ("z", "@↑"), ("c", "_→"))
  expect drawn(walked(lane, route)).lines() == ["┴┬♣♣oo· {figure}[]"]
}

test "the player stays in view all the way across town" {
  walk = walked(hometown, winning_route[..each(0..=winning_route.size)])
  expect drawn(walk).count(if walk.pose.is_ducking { "_" } else { "@" }) == 1
}

test "clouds are drawn where they are, and the ground is stained just where they pass" {
  walk = walked(hometown, ".".repeat(each(0..9)))
  for y, row in hometown.rows {
    for x, tile in row {
      spot = Spot { x, y }
      if tile is not :street or not hometown.is_free(spot) or spot == walk.spot { continue }

      square = square_at(walk, spot)
      puffs = puffs_met(hometown, spot, spot, walk.beat)
      allowed = match puffs.last()?.load {
        some(:powder(_)) => "█▓▒"
        some(:water) => "≈~"
        none => "· ˚∴░▒"
      }

      expect square.glyphs.char_list().all(glyph => allowed.contains("{glyph}"))
      is_crossed = hometown.throwers.any(thrower => drift_to(hometown, thrower, spot) is not none)
      expect (square.paper != dust) == is_crossed
    }
  }
}

test "each thrower points the way that they throw" {
  walk = Walk.new(hometown)
  expect hometown.throwers.map(thrower => square_at(walk, thrower.spot).glyphs).join(" ")
    == "A↓ B↑ C← D↓ E↓ F↑ G→ H← w↑ w↓ w↑ w↓"
}
