// Finds a town's seed and par walk, for its entry in src/towns.stet. It's no part of the game.
import cli
import /src/body { Part, Pose }
import /src/clouds { drift_to }
import /src/distances { steps_to_door }
import /src/friends { Friend }
import /src/grid { Spot }
import /src/layout
import /src/town { Town }
import /src/towns { TownNumber, town_count }
import /src/walk { Walk, move_for }

// How many walks the search keeps for each square and pose, on each beat.
const breadth = 3

data Attempt { walk: Walk, route: Text, merit: Int }

// More friends come first. Then a thinner shirt is better, as it's easier for the rest to get on.
fn merit_of(walk: Walk) -> Int {
  color = Part.all.sum(part => walk.shirt.at(part).coats.sum(coat => coat.amount))
  1000 * walk.shirt.friends_worn().size - color
}

fn pose_changes(route: Str) -> Int { route.bytes.count(mark => mark is 'z' | 'x' | 'c') }

// For each friend, the fewest steps to the door from a square that their clouds reach.
fn last_chances(town: Town, steps: Map<Spot, Int>) -> Map<Friend, Int> {
  var chances = Map<Friend, Int>()
  for thrower in town.throwers {
    :powder(friend) = thrower.load else continue
    reached = steps.filter_map((spot, count) => drift_to(town, thrower, spot).map(_ => count))
    chances[friend] = reached.min() else panic("every friend reaches the street")
  }

  chances
}

// Tries these moves on every beat, and keeps the best few of the walks that could still make par.
fn find_route(town: Town, marks: Str) -> Text? {
  steps = steps_to_door(town)
  chances = last_chances(town, steps)
  most_beats = (try steps.get(town.start)) * 3 / 2
  var attempts: List<Attempt> = [Attempt { walk: Walk.new(town), route: "", merit: 0 }]
  for _ in 0..most_beats {
    var kept = Map<(Spot, Pose), List<Attempt>>()
    for attempt in attempts {
      for mark in marks.bytes {
        var walk = copy attempt.walk
        walk.play(move_for(mark))
        is_blocked = move_for(mark) is :step(_) and walk.spot == attempt.walk.spot
        to_go = steps.get(walk.spot) else panic("every step can be taken back")
        if is_blocked or walk.beat + to_go > most_beats { continue }
        if chances.any((friend, last) => to_go < last and not walk.shirt.wears(friend)) { continue }

        route = "{attempt.route}{Char(mark)}"
        if walk.has_arrived() { return route }

        merit = merit_of(walk)
        edit rivals = kept.get_or_insert((walk.spot, walk.pose), [])
        rivals.push(Attempt { walk, route, merit })
        rivals.sort_by(rival => (-rival.merit, pose_changes(rival.route)))
        rivals.dedup_by(rival => rival.merit)
        rivals.truncate(breadth)
      }
    }

    attempts = kept.values().flat_map(rivals => rivals)
  }

  none
}

// Prints the first seed that the search wins with turning but not without, and the route that wins.
data Options { town: TownNumber }

Options is cli.Cli { town as "TOWN" }

fn main() -> u8 {
  options = cli.read<Options>("find_par") catch e { return cli.report(e) }
  var seed = Int(options.town)
  loop {
    town = layout.lay_out(seed)
    if find_route(town, ">^v<.c") is none and find_route(town, ">^v<.zxc") is some(route) {
      Console.print("{seed} {route}")
      return 0
    }

    seed += town_count
  }
}
