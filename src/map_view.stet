// Draws the town from above, with two columns for each square.
import extra/tui { Frame }
import ./clouds { Puff, drift_to, puff_at, puffs_met }
import ./grid { Direction, Spot }
import ./palette { Rgb, backdrop, grain, gray, marigold, white }
import ./town { Thrower, Town }
import ./walk { Walk }

data Square { glyphs: Text, ink: Rgb, paper: Rgb }

const dust = Rgb(48, 40, 38)
const roofs = [Rgb(128, 88, 72), Rgb(140, 112, 84), Rgb(122, 86, 92), Rgb(112, 98, 74)]

table arrow(direction: Direction) -> Str {
  :north => "↑"
  :east  => "→"
  :south => "↓"
  :west  => "←"
}

fn scenery(town: Town, spot: Spot) -> Square {
  match town.tile(spot) {
    :street => Square { glyphs: "· ", ink: dust.mix(white, 12), paper: dust }
    :cart => Square { glyphs: "oo", ink: backdrop, paper: Rgb(205, 160, 105) }
    :tree => Square { glyphs: "♣♣", ink: Rgb(105, 160, 85), paper: Rgb(35, 70, 40) }
    :door => Square { glyphs: "[]", ink: backdrop, paper: marigold }
    :house => {
      roof = roofs[grain(spot.x / 4, spot.y / 3, roofs.size)]
      Square { glyphs: "┴┬", ink: roof.mix(backdrop, 25), paper: roof }
    }
  }
}

fn person(thrower: Thrower) -> Square {
  initial = if thrower.load is :powder(friend) { friend.initial() } else { "w" }
  Square {
    glyphs: initial + arrow(thrower.heading),
    ink: backdrop,
    paper: palette.of_load(thrower.load),
  }
}

// Picks two of the glyphs, differently on each beat, so that a cloud seems to billow.
fn billow(glyphs: [Str], spot: Spot, beat: Int) -> Text {
  [0, 1].map(half => glyphs[grain(2 * spot.x + half, spot.y + 100 * beat, glyphs.size)]).join("")
}

fn texture(puff: Puff) -> [Str; 3] {
  if puff.load is :water { return ["≈", "≈", "~"] }
  if puff.strength > 4 { ["█", "▓", "▒"] } else { ["▓", "▒", "▒"] }
}

// The street is stained wherever clouds pass, and harmless wisps trail each. That shows where it's
// safe to stand, and which way each cloud is going.
fn stain(edit square: Square, walk: Walk, spot: Spot) {
  for thrower in walk.town.throwers {
    if drift_to(walk.town, thrower, spot) is none { continue }
    color = palette.of_load(thrower.load)
    square.paper = square.paper.mix(color, 8)
    square.ink = square.paper.mix(color, 45)
  }

  for (age, wisps) in [(2, [" ", "·", "˚", "∴"]), (1, ["░", "░", "▒", "∴"])] {
    for puff in puffs_met(walk.town, spot, spot, walk.beat - age) {
      if puff.load is :water { continue }
      square.glyphs = billow(wisps, spot, walk.beat)
      square.ink = square.paper.mix(palette.of_load(puff.load), 55)
    }
  }
}

fn square_at(walk: Walk, spot: Spot) -> Square {
  if spot == walk.spot {
    (figure, paper) = if walk.pose.is_ducking { ("_", gray) } else { ("@", white) }
    return Square { glyphs: figure + arrow(walk.pose.facing), ink: backdrop, paper }
  }

  if walk.town.throwers.first_where(each => each.spot == spot) is some(thrower) {
    return person(thrower)
  }

  var square = scenery(walk.town, spot)
  is_street = walk.town.tile(spot) is :street
  if is_street { stain(edit square, walk, spot) }
  for thrower in walk.town.throwers {
    puff = puff_at(walk.town, thrower, spot, walk.beat) else continue
    color = palette.of_load(puff.load)
    square.paper = square.paper.mix(color, 30)
    if is_street {
      square.ink = color
      square.glyphs = billow(texture(puff), spot, walk.beat)
    }
  }

  square
}

// The view follows the player, and stops at the town's ends.
pub fn draw(edit frame: Frame, walk: Walk) {
  visible = frame.columns / 2
  for y, row in walk.town.rows {
    first = (walk.spot.x - visible / 3).clamp(0, max(row.size - visible, 0))
    for x in first..min(first + visible, row.size) {
      square = square_at(walk, Spot { x, y })
      frame.put((x - first) * 2, y, square.glyphs, square.ink.on(square.paper))
    }
  }
}
