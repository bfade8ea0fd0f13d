import ./hometown { hometown }
import ./patch { Coat }
import ./test_helpers/routes { par_route_of, to_doorstep, walked }
import ./town { Load }
import ./towns { TownNumber }

// The player starts at @, and Asha throws south every ten beats.
const yard = Town.new(
  [
    "..A..",
    ".....",
    ".=.T.",
    "..@..",
    "#...+",
  ],
  Spot { x: 2, y: 3 },
  [
    Thrower {
      spot: Spot { x: 2, y: 0 },
      load: :powder(:asha),
      heading: :south,
      throw: :full,
      spread: 1,
      period: 10,
    },
  ],
)

test "stepping doesn't turn you, and turning and ducking don't move you" {
  walk = walked(hometown, "^<zzxc>")
  expect walk.spot == Spot { x: 2, y: 4 } and walk.beat == 7
  expect walk.pose == Pose { facing: :north, is_ducking: true }
}

test "carts, trees, people, houses and the town's edge are in the way" {
  expect walked(yard, each("^<", "^>")).spot == Spot { x: 2, y: 2 }
  expect walked(yard, "^^^").spot == Spot { x: 2, y: 1 }
  expect walked(yard, each("<<v", "<<<")).spot == Spot { x: 0, y: 3 }
}

test "the walk ends at the door" {
  expect not walked(yard, ">>").has_arrived()
  walk = walked(yard, ">>v^^")
  expect walk.has_arrived() and walk.beat == 3
}

fn colored(route: Str) -> List<Part> {
  walk = walked(yard, route)
  Part.all.filter(part => not walk.shirt.at(part).coats.is_empty())
}

test "a cloud lands when it gets to you, on the side that you've turned to it" {
  expect colored("..") == []
  expect colored("...") == [:left_sleeve, :left_ribs, :left_hip]
  expect colored("..x") == [:shoulders, :lower_back, :back_hem]
  expect colored(".zc") == [:chest, :belly]
}

test "a cart shelters the square behind it, and not the ones beside it or before it" {
  expect colored("<..") == [:left_sleeve]
  expect colored("<c.") == []
  expect colored(each("^.", "^^<........")) == [:left_sleeve, :left_ribs, :left_hip]
}

test "walking straight through a cloud catches it once" {
  expect walked(yard, "..^^").shirt.at(:left_hip).coats
    == [Coat { giver: :asha, amount: 8, source: :powder }]
}

test "you can step aside from a cloud, or in behind one" {
  expect colored(each("<<....", "<<.>..")) == []
}

test "keeping pace with a cloud catches it on every beat" {
  expect walked(yard, ".^vv").shirt.at(:left_hip).coats.map(coat => coat.amount) == [8, 7, 6]
}

test "walking into a stream with no gaps catches it once a beat" {
  var town = copy yard
  town.throwers[0].period = 1
  expect walked(town, "^^").shirt.at(:left_hip).coats.map(coat => coat.amount) == [8, 9]
}

test "water from the street runs the colors on the side that it hits" {
  var town = copy yard
  town.throwers.push(Thrower {
    spot: Spot { x: 4, y: 3 },
    load: :water,
    heading: :west,
    throw: :lobbed,
    spread: 0,
    period: 2,
  })

  expect walked(town, "....").shirt.at(:chest).coats
    == [Coat { giver: :asha, amount: 3, source: :water }]
  expect walked(town, "...c").shirt.at(:chest).coats == []
}

// Everyone lobs from the east, each a square behind the last, so it all hits the chest on one beat.
fn shirt_after_volley(loads: [Load]) -> Shirt {
  throwers = List.filled_by(loads.size, place => Thrower {
    spot: Spot { x: place + 1, y: 0 },
    load: loads[place],
    heading: :west,
    throw: :lobbed,
    spread: 0,
    period: 1,
  })

  walked(Town.new(["@..."], Spot { x: 0, y: 0 }, throwers), ".").shirt
}

test "clouds that land on one beat are listed in the order of their throwers" {
  expect shirt_after_volley([:powder(:asha), :powder(:dev), :powder(:hari)]).at(:chest).coats == [
    Coat { giver: :asha, amount: 9, source: :powder },
    Coat { giver: :dev, amount: 8, source: :powder },
    Coat { giver: :hari, amount: 7, source: :powder },
  ]
}

test "water spreads the powder that landed before it on the same beat" {
  expect shirt_after_volley([:powder(:asha), :powder(:dev), :water]).at(:belly).coats == [
    Coat { giver: :asha, amount: 4, source: :water },
    Coat { giver: :dev, amount: 4, source: :water },
  ]
}

test "nothing is taken back on beat 0, or after arriving" {
  route = each("", "...>>v")
  var walk = walked(yard, route)
  walk.take_back()
  expect not walk.can_take_back() and walk == walked(yard, route)
}

test "in every town, a walk can be taken back from the doorstep to the start" {
  number = each(1..=40)
  (town, route) = (towns.numbered(number), par_route_of(number))
  var walk = walked(town, to_doorstep(route))
  for beats in reverse 0..route.size - 1 {
    walk.take_back()
    expect walk == walked(town, route[..beats])
  }
}

// A choice of none takes a move back.
test "whatever is taken back, the walk is that of the moves that remain" (
  number: TownNumber,
  progress: u8,
  choices: List<Move?>,
) {
  town = towns.numbered(number)
  opening = towns.par_walk(number)[..progress % towns.par(number)].map(move => some(move))
  var walk = Walk.new(town), remaining = List<Move>()
  for choice in opening + choices {
    has_arrived = walk.has_arrived()
    if choice is some(move) {
      walk.play(move)
      remaining.push(move)
    } else {
      walk.take_back()
      if not has_arrived { _ = remaining.pop() }
    }
  }

  var replayed = Walk.new(town)
  for move in remaining { replayed.play(move) }
  expect walk == replayed
}
