import ./helpers { walked }
import ./hometown { hometown }
import ./town { Thrower }

// The player starts at @, and Asha throws south every ten beats.
const yard = Town.new(
  [
    "..A..",
    ".....",
    ".=.T.",
    "..@..",
    "#...+",
  ],
  Spot { x: 2, y: 3 },
  [
    Thrower {
      spot: Spot { x: 2, y: 0 },
      load: :powder(:asha),
      heading: :south,
      throw: :full,
      spread: 1,
      period: 10,
    },
  ],
)

test "stepping doesn't turn you, and turning and ducking don't move you" {
  walk = walked(hometown, "^<zzxc>")
  expect walk.spot == Spot { x: 2, y: 4 } and walk.beat == 7
  expect walk.pose == Pose { facing: :north, is_ducking: true }
}

test "carts, trees, people, houses and the town's edge are in the way" {
  expect walked(yard, each("^<", "^>")).spot == Spot { x: 2, y: 2 }
  expect walked(yard, "^^^").spot == Spot { x: 2, y: 1 }
  expect walked(yard, each("<<v", "<<<")).spot == Spot { x: 0, y: 3 }
}

test "the walk ends at the door" {
  expect not walked(yard, ">>").has_arrived()
  walk = walked(yard, ">>v^^")
  expect walk.has_arrived() and walk.beat == 3
}
