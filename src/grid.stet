// Squares and compass directions. North is up on the screen.

pub table Direction | east_by: Int | south_by: Int {
  north             | 0            | -1
  east              | 1            | 0
  south             | 0            | 1
  west              | -1           | 0
}

pub fn Direction.right(self) -> Direction {
  match self {
    :north => :east
    :east => :south
    :south => :west
    :west => :north
  }
}

pub fn Direction.opposite(self) -> Direction { @right().right() }

pub fn Direction.left(self) -> Direction { @opposite().right() }

pub data Spot { x: Int, y: Int }

pub fn Spot.toward(self, direction: Direction, squares: Int = 1) -> Spot {
  Spot { x: @x + direction.east_by * squares, y: @y + direction.south_by * squares }
}

expect Direction.north.left() == :west and Direction.north.opposite() == :south
expect Spot { x: 4, y: 4 }.toward(:north, 3) == Spot { x: 4, y: 1 }
