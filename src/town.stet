// A town: its streets, and the people who stand in them throwing things.
import ./body { Throw }
import ./friends { Friend }
import ./grid { Direction, Spot }

pub table Tile | is_walkable: Bool | stops_clouds: Bool {
  street       | true              | false
  door         | true              | true
  cart         | false             | false
  tree         | false             | true
  house        | false             | true
}

pub type Load = powder(Friend) | water

pub type Period = Int where it >= 1

pub data Thrower {
  spot: Spot,
  load: Load,
  heading: Direction,
  throw: Throw,
  // How many squares a cloud grows to on each side of its middle.
  spread: Size,
  // The beats from one throw to the next.
  period: Period,
}

// A named stretch of the walk, which begins at the column `from_x`.
pub data Stretch { from_x: Int, title: Text, tip: Text }

pub fn Stretch.new(from_x: Int, title: Str, tip: Str) -> Stretch { Stretch { from_x, title, tip } }

// The stretches go from west to east.
pub data Town {
  rows: List<List<Tile>>,
  throwers: List<Thrower>,
  start: Spot,
  stretches: List<Stretch>,
}

table tile_for(mark: u8) -> Tile {
  '#'  => :house
  'T'  => :tree
  '='  => :cart
  '+'  => :door
  else => :street
}

pub fn find_mark(plan: [Str], mark: u8) -> Spot {
  for y, row in plan {
    if row.find(mark) is some(x) { return Spot { x, y } }
  }

  panic("every mark is in the plan")
}

pub fn Town.new(
  plan: [Str],
  start: Spot,
  take throwers: List<Thrower>,
  take stretches: List<Stretch> = [],
) -> Town {
  Town { rows: plan.map(row => row.bytes.map(mark => tile_for(mark))), throwers, start, stretches }
}

pub fn Town.stretch_at(self, spot: Spot) -> read Stretch {
  @stretches.last_where(stretch => stretch.from_x <= spot.x) else panic("the town begins at 0")
}

// Beyond the plan, it's all houses.
pub spec fn Town.tile_at(self, x: Int, y: Int) -> Tile {
  if 0 <= y < @rows.size and 0 <= x < @rows[y].size { @rows[y][x] } else { :house }
}

pub fn Town.tile(self, spot: Spot) -> Tile {
  claim result == @tile_at(spot.x, spot.y)

  row = @rows.get(spot.y) else return :house
  row.get(spot.x) else :house
}

pub fn Town.is_free(self, spot: Spot) -> Bool {
  claim result
    == (@tile(spot) is :street | :door and every thrower in @throwers { thrower.spot != spot })

  @tile(spot).is_walkable and not @throwers.any(thrower => thrower.spot == spot)
}
