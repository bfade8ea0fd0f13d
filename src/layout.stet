// Puts a town together from templates, by random choices that its seed repeats on every run.
import random { Rng }
import ./body { Throw }
import ./clouds { drift_to }
import ./distances { steps_to_door }
import ./friends { Friend }
import ./grid { Direction, Spot }
import ./templates { Template, Topic }
import ./tips
import ./town { Stretch, Thrower, Town, find_mark }

pub fn lay_out(seed: Int) -> Town {
  var rng = random.new(seed)
  loop {
    street = choose_templates(edit rng) else continue
    town = populate(street, edit rng)
    if calls_for_turning(town) and is_right_length(town) and not has_crowded_square(town) {
      return town
    }
  }
}

fn pick<T: Copy>(items: [T], edit rng: Rng) -> T {
  rng.choice(items) else panic("there's a choice")
}

// Returns templates from west to east, or none if those drawn don't have eight friends and shelter.
fn choose_templates(edit rng: Rng) -> List<Template>? {
  end = pick(templates.ends, edit rng)
  var middle = List<Template>(), to_place = Friend.all.size - end.friend_count()
  for template in rng.sample(templates.gatherings, Friend.all.size) {
    if template.friend_count() > to_place { continue }
    to_place -= template.friend_count()
    middle.push(template)
  }

  if to_place > 0 or not middle.any(template => template.topic is :shelter) { return none }
  rng.shuffle(edit middle)

  // Water never comes first, and the jet comes late, so that there's some color for it to run.
  splash_count = Size(rng.between(1, 2))
  for splash in rng.sample(templates.splashes, splash_count) {
    middle.insert(rng.between(1, middle.size), splash)
  }

  jet = pick(templates.jets, edit rng)
  middle.insert(rng.between(middle.size / 2, middle.size), jet)
  for edit template in middle {
    if rng.chance(0.5) { template.swap_east_and_west() }
  }

  var street: List<Template> = [pick(templates.starts, edit rng)] + middle + [end]
  for edit template in street {
    if rng.chance(0.5) { template.swap_north_and_south() }
  }

  street
}

fn populate(street: [Template], edit rng: Rng) -> Town {
  var friends = rng.sample(Friend.all, Friend.all.size)
  var rows = List.filled(street[0].plan.size, Text()), throwers = List<Thrower>()
  var stretches = List<Stretch>()
  for template in street {
    from_x = rows[0].size
    people = people_in(template, from_x, edit friends, edit rng)
    stretches.push(Stretch(from_x, template.title, tips.tip(template.topic, people)))
    throwers.append(people)
    for y, row in template.plan { rows[y].add(row) }
  }

  // Clouds land in this order: friends alphabetically, and then water.
  throwers.sort_by(each => if each.load is :powder(friend) { Int(friend) } else { Friend.all.size })
  houses = "#".repeat(rows[0].size)
  rows.insert(0, houses)
  rows.push(houses)
  plan = rows.map(row => row[..])
  Town.new(plan, find_mark(plan, '@'), throwers, stretches)
}

// Returns a stretch's people from west to east, and removes those of them who are in `friends`.
fn people_in(
  template: Template,
  from_x: Int,
  edit friends: List<Friend>,
  edit rng: Rng,
) -> List<Thrower> {
  var people = List<Thrower>()
  for x in 0..template.width() {
    for y, row in template.plan {
      spot = Spot { x: from_x + x, y: y + 1 }
      if templates.friend_heading(row[x]) is some(heading) {
        friend = friends.pop() else panic("the templates have eight friends")
        people.push(friend_at(spot, heading, friend, template.topic, edit rng))
      } else if templates.child_heading(row[x]) is some(heading) {
        people.push(child_at(spot, heading, template.topic, edit rng))
      }
    }
  }

  people
}

// A cart doesn't stop a lob, and ducking always avoids one.
const level_throws: List<Throw> = [:full, :high, :low]

fn friend_at(
  spot: Spot,
  heading: Direction,
  friend: Friend,
  topic: Topic,
  edit rng: Rng,
) -> Thrower {
  throw = if topic is :shelter { pick(level_throws, edit rng) } else { pick(Throw.all, edit rng) }
  spread = rng.between(1, 3)
  Thrower { spot, load: :powder(friend), heading, throw, spread, period: rng.between(3, 9) }
}

fn child_at(spot: Spot, heading: Direction, topic: Topic, edit rng: Rng) -> Thrower {
  throw = if topic is :overhead { Throw.lobbed } else { pick(level_throws, edit rng) }
  (spread, period) = if topic is :bursts { (1, rng.between(4, 7)) } else { (0, 1) }
  Thrower { spot, load: :water, heading, throw, spread, period }
}

// One side of the shirt has only three patches.
fn calls_for_turning(town: Town) -> Bool {
  friends = town.throwers.filter(each => each.load is :powder(_))
  Direction.all.any(heading => friends.count(each => each.heading == heading) >= 4)
}

fn is_right_length(town: Town) -> Bool {
  steps_to_door(town).get(town.start) is some(steps) and 60 <= steps <= 110
}

// Whether two throwers reach a square from the same side. A patch's label can mark only one cloud.
fn has_crowded_square(town: Town) -> Bool {
  for y, row in town.rows {
    for x in 0..row.size {
      reaching = town.throwers.filter(each => drift_to(town, each, Spot { x, y }) is not none)
      if reaching.any(one => reaching.count(each => each.heading == one.heading) > 1) {
        return true
      }
    }
  }

  false
}
