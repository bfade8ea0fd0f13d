// These try every town, and go by the town as it's played, and not by the templates that made it.
import codec
import sha256
import ./body { Approach, Pose }
import ./clouds { drift_to, puff_at }
import ./friends { Friend }
import ./grid { Direction, Spot }
import ./test_helpers/dry_ways { can_avoid, can_pass_dry }
import ./town { Load, Thrower }
import ./walk { Walk }

// layout.stet lays out all but the hometown.
fn each_laid_out_town() -> Town { numbered(each(2..=40)) }

// Returns how this thrower's clouds meet you, on each square where they can.
fn approaches(town: Town, thrower: Thrower) -> List<Approach> {
  var found = List<Approach>()
  for y, row in town.rows {
    for x in 0..row.size {
      spot = Spot { x, y }
      distance = drift_to(town, thrower, spot) else continue
      puff = puff_at(town, thrower, spot, distance) else panic("a cloud is thrown on beat 0")
      if town.is_free(spot) { found.push(puff.approach) }
    }
  }

  found
}

fn can_hit(approach: Approach, is_ducking: Bool) -> Bool {
  Direction.all.any(facing => not approach.parts_reached(Pose { facing, is_ducking }).is_empty())
}

// Somewhere, a cart hides someone who ducks from a cloud that would otherwise hit them.
fn has_shelter_from(town: Town, thrower: Thrower) -> Bool {
  approaches(town, thrower).any(approach => {
    not can_hit(approach, true) and can_hit(Approach { ..approach, is_over_cart: false }, true)
  })
}

// Spreads out from the start, a step at a time.
fn fewest_steps(town: Town) -> Int {
  var seen = Set.of([town.start]), edge: List<Spot> = [town.start], steps = 0
  while not edge.any(spot => town.tile(spot) is :door) {
    around = edge.flat_map(spot => Direction.all.map(direction => spot.toward(direction)))
    edge = Set.of(around).keys().filter(spot => town.is_free(spot) and not seen.has(spot))
    expect not edge.is_empty()
    seen.extend(edge)
    steps += 1
  }

  steps
}

fn friends_from_west(town: Town) -> List<Thrower> {
  town.throwers.filter(each => each.load is :powder(_)).sorted_by(each => each.spot.x)
}

test "town 1 is the hometown, and its par is 94" { expect numbered(1) == hometown and par(1) == 94 }

// Saved bests only make sense while this holds.
test "every town and par is the same on every run" {
  described = List.filled_by(40, index => {
    town = numbered(index + 1)
    "{town.rows} {town.throwers} {town.start} {par(index + 1)}"
  })

  expect codec.hex(sha256.sha256(described.join("\n")))[..16] == "3eadf4d0acc1572e"
}

test "no two towns share their streets, or their order of friends from west to east" {
  towns = List.filled_by(40, index => numbered(index + 1))
  expect Set.of(towns.map(town => town.rows)).size == 40
  expect Set.of(towns.map(town => town.stretches.map(stretch => stretch.title))).size == 40

  // In town 1, Esha and Farid are level, so neither order of them may come again.
  var orders = towns.map(town => friends_from_west(town).map(each => each.load))
  orders.push(copy orders[0])
  orders[40].swap(4, 5)
  expect Set.of(orders).size == 41
  expect towns[1..].all(town => Set.of(friends_from_west(town).map(each => each.spot.x)).size == 8)
}

test "a laid-out town has each friend once, in landing order, and four throw the same way" {
  town = each_laid_out_town()
  friends = town.throwers[..8]
  expect friends.map(each => each.load)
    == Friend.all.sorted_by(friend => friend.title).map(friend => Load.powder(friend))
  expect town.throwers[8..].all(each => each.load is :water)
  expect friends.any(one => friends.count(other => other.heading == one.heading) >= 4)
}

test "a laid-out town has shelter, and two children with water, one of whom can't be avoided" {
  town = each_laid_out_town()
  children = town.throwers.filter(each => each.load is :water)
  expect children.size >= 2 and children.any(child => not can_avoid(town, child, may_duck: true))
  expect town.throwers.any(thrower => has_shelter_from(town, thrower))
}

test "a laid-out town's door is 60 to 110 steps from the start" {
  expect 60 <= fewest_steps(each_laid_out_town()) <= 110
}

// A patch's label has room to mark just one cloud.
test "no square in any town is reached by two throwers' clouds from the same side" {
  town = numbered(each(1..=40))
  for y, row in town.rows {
    for x in 0..row.size {
      throwers = town.throwers.filter(each => drift_to(town, each, Spot { x, y }) is not none)
      expect Set.of(throwers.map(each => each.heading)).size == throwers.size
      expect throwers.size <= 3  // The forecast's line has room to name three.
    }
  }
}

test "every par walk turns, and arrives with all eight on its last move and no sooner" {
  number = each(1..=40)
  var walk = Walk.new(numbered(number))
  for move in par_walk(number) {
    expect not walk.has_arrived()
    walk.play(move)
  }

  expect walk.has_arrived() and walk.shirt.friends_worn().size == 8 and walk.beat == par(number)
  expect par_walk(number).any(move => move is :turn_left | :turn_right)
}

test "par is at most one and a half times the fewest steps to the door" {
  number = each(1..=40)
  expect 2 * par(number) <= 3 * fewest_steps(numbered(number))
}

// Reads a tip as a player would, and checks it against the people who stand in its stretch.
fn is_true(tip: Str, town: Town, people: [Thrower], from_x: Int) -> Bool {
  match tip.replace(",", "").replace(".", "").words().list() {
    ["Head", "east", ..] => town.throwers.all(each => each.spot.x > town.start.x)
    ["No", "one", "else", ..] => town.throwers.all(each => each.spot.x < from_x)
    [name, "is", "the", "last", ..] => friends_from_west(town).last() == named(name, people)
    ["Duck", "behind", .., name] => has_shelter_from(town, named(name, people))
    ["Duck", "and", "the", "water", ..] =>
      approaches(town, only_child(people)).all(approach => not can_hit(approach, true))
    ["There's", "no", "avoiding", ..] => not can_avoid(town, only_child(people), may_duck: true)
    ["Water", "comes", "every", period, "beats", "You", "can", "stay", "dry"] =>
      period.to_int() == only_child(people).period and can_pass_dry(town, only_child(people))
    [one, "and", other, "throw", "the", "same", "way"] =>
      named(one, people).heading == named(other, people).heading
    [one, "and", other, "throw", "opposite", "ways"] =>
      named(one, people).heading == named(other, people).heading.opposite()
    [one, "throws", way, "and", other, "throws", other_way] =>
      named(one, people).heading.name == way and named(other, people).heading.name == other_way
    [name, verb, height, .., "every", period, "beats"] => {
      throw = if verb == "lobs" { "lobbed" } else if height == "neck" { "full" } else { height }
      named(name, people).throw.name == throw and period.to_int() == named(name, people).period
    }
    else => false
  }
}

fn named(name: Str, people: [Thrower]) -> Thrower {
  people.first_where(each => each.load is :powder(friend) and friend.title == name)
    else panic("{name} isn't here")
}

fn only_child(people: [Thrower]) -> Thrower {
  expect people.size == 1 and people[0].load is :water
  people[0]
}

test "every tip in a laid-out town is true where it's shown" {
  town = each_laid_out_town()
  for stretch in town.stretches {
    people = town.throwers.filter(each => town.stretch_at(each.spot) == stretch)
    expect is_true(stretch.tip, town, people, stretch.from_x)
  }
}

test "every tip fits beside its title and a beat of five digits" {
  for stretch in numbered(each(1..=40)).stretches {
    expect " {stretch.title}  {stretch.tip} beat 99999 ".size <= 80
  }
}
