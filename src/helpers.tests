import ./town { Town }
import ./walk { Move, Walk }

// Tests write a route with a character for each move.
pub fn move_for(mark: u8) -> Move {
  match mark {
    '^' => :step(:north)
    '>' => :step(:east)
    'v' => :step(:south)
    '<' => :step(:west)
    'z' => :turn_left
    'x' => :turn_right
    'c' => :duck_or_stand
    '.' => :wait
    else => panic("that isn't a move")
  }
}

pub fn walked(town: Town, route: Str) -> Walk {
  var walk = Walk.new(town)
  for mark in route.bytes { walk.play(move_for(mark)) }
  walk
}

// A way through the hometown that arrives with everyone's color.
pub const winning_route = ">>>>>>>>>>>>>>>^>>>>>>>>>v>>>>>>>x>^>>>>>>>>>>>>>>>>>>>>"
  + "v>>>>>>>>>^z>>>>>>>>>>^>>xc>>>v>>>>>v>"

// These stop under the jets at the old arch, standing and facing south.
pub const route_to_first_jet = winning_route[..66] + ">"
pub const route_to_second_jet = route_to_first_jet + ">>>"

// A way that never turns or ducks.
pub const careless_route =
  "^>>>>>>>>>>>>>>>>>>>>>>>v>>>>>>>>v>>>>>>>>>>>>>>>^>>>>>>>>>" + "^>>>>>>>>>>>>>>>^>>>>>>>v>>>>v>"
