// Known ways through the towns. A route has a mark for each move: ^, >, v and < step, z and x turn,
// c ducks or stands, and a dot waits.
import ../town { Town }
import ../towns { TownNumber }
import ../walk { Walk, move_for }

pub fn walked(town: Town, route: Str) -> Walk {
  var walk = Walk.new(town)
  for mark in route.bytes { walk.play(move_for(mark)) }
  walk
}

// Stops a step from the door. On each of the routes named here, that step is to the east.
pub fn to_doorstep(route: Str) -> Str { route[..route.size - 1] }

pub fn par_route_of(town: TownNumber) -> Text {
  towns.par_walk(town)
    .flat_map(move => "^>v<zxc.".bytes.filter(mark => move_for(mark) == move))
    .utf8_lossy()
}

// A way through the hometown that arrives with everyone's color, in its par of 94 beats.
pub const winning_route = ">>>>>>>>>>>>>>>^>>>>>>>>>v>>>>>>>x>^>>>>>>>>>>>>>>>>>>>>"
  + "v>>>>>>>>>^z>>>>>>>>>>^>>xc>>>v>>>>>v>"

// This gets everyone too, in one beat more and without turning.
pub const ducking_route = ">>>>>>>>>>>>>>>^>>>>>>>>>v>>>>>>>^>>>>>>>>c>>>>>>>>>v>>>>>c>>>vc."
  + ">>>>>>>>>>>>>>>c^>>>>>>>>v>>^>"

// These stop under the jets at the old arch, standing and facing south.
pub const route_to_first_jet = winning_route[..66] + ">"
pub const route_to_second_jet = route_to_first_jet + ">>>"

// This never turns or ducks, and arrives with 4 in 90.
pub const careless_route =
  "^>>>>>>>>>>>>>>>>>>>>>>>v>>>>>>>>v>>>>>>>>>>>>>>>^>>>>>>>>>" + "^>>>>>>>>>>>>>>>^>>>>>>>v>>>>v>"

// A way through town 2 that arrives with 3 in 104.
pub const town_2_route = ">>>>^^>>>>>>v>>>>>>v>>>>>>>^^>>>>>vv>>>^>>>>>>>>>>>>>>>>"
  + "v>>>>>>>>>^>>>>>>>>v>>>^>>>>v>>>>>>>>>>>>>>>>>>>"

// These pile color on the left side, whose lists come in pages of 16. Asha's pink lands there on
// beat 4, and every 7 beats after that while you stand below her.
pub const route_to_asha = ">>>>>>"

// This ends on beat 113, between her 16th coat and her 17th.
pub const one_page_route = route_to_asha + ".".repeat(107)

// This ends on beat 116, just as the 17th lands.
pub const two_page_route = route_to_asha + ".".repeat(110)

// This ends on beat 260, with 20 coats of Asha's pink and then 18 of Bilal's green.
pub const three_page_route =
  route_to_asha + ".".repeat(134) + ">".repeat(10) + "xx" + ".".repeat(108)
