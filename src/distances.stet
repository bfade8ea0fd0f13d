// How far it is to the door.
import ./grid { Direction, Spot }
import ./town { Town }

// Returns the fewest steps to the door, from each square that it can be reached from.
pub fn steps_to_door(town: Town) -> Map<Spot, Int> {
  var steps = Map<Spot, Int>(), waiting = Deque<(Spot, Int)>()
  for y, row in town.rows {
    if row.find(:door) is some(x) { waiting.push_back((Spot { x, y }, 0)) }
  }

  while waiting.pop_front() is some((spot, count)) {
    if not town.is_free(spot) or steps.has(spot) { continue }
    steps[spot] = count
    for direction in Direction.all { waiting.push_back((spot.toward(direction), count + 1)) }
  }

  steps
}

test "the way to the door goes around whatever is in the way" {
  steps = steps_to_door(Town.new(["@=+#.", ".T.##", "...##"], Spot { x: 0, y: 0 }, []))
  expect steps.get(Spot { x: 0, y: 0 }) == 6 and steps.get(Spot { x: 2, y: 0 }) == 0
  expect not steps.has(Spot { x: 4, y: 0 })
}
