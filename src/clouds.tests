const asha = Thrower {
  spot: Spot { x: 0, y: 2 },
  load: :powder(:asha),
  heading: :east,
  throw: :full,
  spread: 2,
  period: 4,
}

const plan = [
  "...T.......",
  "...........",
  "A..........",
  "...=.......",
  "......#....",
  "...........",
]

// Draws each puff as its strength.
fn air(beat: Int) -> List<Text> {
  town = Town.new(plan, Spot { x: 0, y: 0 }, [asha])
  List.filled_by(
    plan.size,
    y => List
      .filled_by(plan[y].size, x => {
        if puff_at(town, asha, Spot { x, y }, beat) is some(puff) {
          "{puff.strength}"
        } else {
          "{Char(plan[y][x])}"
        }
      })
      .join(""),
  )
}

test "clouds fan out, thin as they drift, pass carts and stop at trees and houses" {
  expect air(1) == [
    "...T.......",
    ".9...5...1.",
    "A9...5...1.",
    ".9.=.5...1.",
    ".....5#....",
    "...........",
  ]
  expect air(2) == [
    "..8T.......",
    "..8...4....",
    "A.8...4....",
    "..8=..4....",
    "..8...#....",
    "...........",
  ]
  expect air(5) == air(1)
}
