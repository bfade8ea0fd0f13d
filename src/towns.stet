// The forty towns, each with its par and the walk that sets it.
import ./hometown { hometown, par_route }
import ./layout
import ./town { Town }
import ./walk { Move, move_for }

pub const town_count = 40

pub type TownNumber = Int where 1 <= it <= town_count

pub fn numbered(number: TownNumber) -> Town {
  if number == 1 { hometown } else { layout.lay_out(seed_and_route(number).0) }
}

pub fn par_walk(number: TownNumber) -> List<Move> {
  route = if number == 1 { par_route[..] } else { seed_and_route(number).1 }
  route.bytes.map(mark => move_for(mark))
}

pub fn par(number: TownNumber) -> Int { par_walk(number).size }

type LaidOutTown = Int where 2 <= it <= town_count

// dev/find_par found these. Changing one changes a town or a par that players have bests for.
table seed_and_route(number: LaidOutTown) -> (Int, Str) {
  2  => (2, ">>>>^^>>>>>>v>>>>>>v.>>>>>>>^^>>>>>zvv>>>^>>z>>>>>vz>>>>>>>>x>>>>>>>>>>^>>>>>>>>vcx>>>^>>>>v>>>>>>>x>>>>>>>>>>>>")
  3  => (43, ">vvv>>v^>>^>>>>v>>>v>>v>>cx>^>>>>>^.>>>>^>>>>>>>>>>>>v>>c>^^>>>>v>v>>>>>^>>>zc>>>>v>>>>>>>>>>>>>^>>>>v>>>>.x>>>>>>>>>>")
  4  => (4, ">>v>>>>>v>>>>>>>^>>>>>z^>>>>>>z>>>>>>^^>>>>vv>>>>vv>>>>v>>>^^>>^>>>>v>x>>>>>x^>>>>>>>>>>>>v>vv>")
  5  => (5, ">>^v^<^^>>>^>>>>>>>>>cc<>^>>>>z>>v>>>>v>>>>>>>>>>>>v>>v>>^z>>^>>>z>>^>>>v>>>^^>>>>vv>>>>>>>>>>>>v>>>v>>^>>^>>>>>>")
  6  => (6, ">>>^>>>>>>>>>>>>>z^>>>>>>>>v>>>>>>v>>vv>>>>>^^>>>>>^^>.x>>vv>>^>>>>>>>>>>>>v>>>v>>>>^>>>>^^>^>>>>>")
  7  => (7, ">vvv>>>>>^>>>>v>>>>>>>>>>>>>z^>>>>>>cv>>>>>>c>^^zz>>>>>vv>>^>>>>>vx>>>>>>>>>>>>>>>>v>>>>^>>>>>>>x>>vvv>")
  8  => (8, ">>vv>v>>>>>^c^>>^>>>>v>vv>>>>>>>>c>>>>>>>>>x>>>>>>>>>>>>^^>>>>x>>>v>>>>>>>>>v>>>>>v>>>>^>>>>>>")
  9  => (9, ">>vv>>>>>>^>>>>>>vv>>>>>>>>>>>>>>^>>c>>>>>>>>>.>^>>vc.>>v>>>>>v>>>>^>.z.>>x>>>>>>>v>>>>>>>>>>v>>>>>x>v>")
  10 => (10, ">c>>>>>>>>c>^>>v>>>>>>>>>>>>>zz>z>>>>vv>>>>cc>>^^>>>vv>>>>>^^>>^>>>>>>v>>>>>>>>>v>>>>^>>>>>>>>>>>>>>>>>>>^^z>^^>>v>")
  11 => (11, ">>>>>>>>>>>>>^>>>>v>>>>^^>>>>v>v>>>x>>z>>>^>>>.>>>^>>>>v>>>>>>z>>>>>v>>>>>v>>>>>^>>>>>>>>vv>>>^^>>>>>>")
  12 => (12, ">^^^>>>>^>>>>>>v>>>>.x>>>>^>>>>v>>>vv>>>>>>>>^^>>>>>>>>^c.>>>>>vvv>>>>^^>>^>>>>>v>>>>>.c>>>>>^x>>>>>>>>>>>>v>")
  13 => (13, ">^^^>>>>^^>>>^.>>>>>vv>>v>>>>>>>>>>>>>>>^>>>z>>>>vvv>>>>^^>>>>>>>>>^>>>zccx>>>v>>>>>..>>>>>>v>>>>^>>>^>^>>>^x>>>")
  14 => (14, ">>vv>>>>v>>v>>>>>z>>>>>>>>>>>>>>^^>>>>>^x>>>>>>>>vc>>>>>>v>>>>>>>>>>>>>>>>>>>>>>>>^>>^^>>")
  15 => (15, ">>>^>>^>>>>>>>>>v>>>>^>x>>>>>v>>>>>>>>>>>>v>>>>>>>>>>^^>>>>>v>v>>>>>>>>>^>>>>v>>>>>>>>>>>>>vxv>>v>")
  16 => (16, ">>^^>>>>>c>>>>>>>^^>^>v>>>>>>>^>>>>>>v>v>>>>>c>>>z>>>zv>>>>^>>>x>>z>>>>>>>>>v>>cvc^>>>>^>>>>^^z>>>vv>>>>>>")
  17 => (17, ">>^^>^>>>>^^>>>^>>v>v>>v>>>>>>>>>>>>>>>>>>z>>>>^>>v>>>>>>>>>>>>^c^>>>>>>>vzcx>>v>>zz>>>>>>>>>vv>v^^^>>>^^^>")
  18 => (18, ">^^^>>>^^>>>>>>v>>>>v>>zv>>>>>>>>>>>z>>>>>>>v>>>>>>>>^^>>>>>>>><z>>>>>vv>>>>c^>^>>>>^>>>>v>>>>>>>^>>>>>>>>>>>>>v>")
  19 => (19, ">>>>>vv>>>>>.^^>c>>>>>>>>^>>v>>>v>>zz>>^>>>>>>>^c>>>>>>x^>>>>vv>>>>>.v>>>>>>>>>>>>v>>>>z>>^>>>^^^>z>>>vv>>>>>>>>>^^^>")
  20 => (20, ">^^^>>>>v>>>>>>>^>>>>>>>>>v>>>>^>>>>>>^>>>>v>>>>>>^>>z>>>>>>v>>>vv>>>>^^>>>vv>>>>>>^>>>^>>>x^>>>>>^>>>>>^>")
  21 => (21, ">>^^>^>>>>>>>>>>>vz>>^>>>>>>>>>>>>^^>>>>zvv>>>>>>>>>^^>>>x>>>>>>v.>>>v>>>>>>>>>^>>^z>>>>>>>>v>>>>>>v>")
  22 => (22, ">>>x>>>>>>>>^>>>>>cv>>>>>>^>>^v>>>>>>>vc>>>>>>>>z>>>>>>>>>>>>>>>>>>v.>>>>^vc>^>>>>>>>>>>>>vvv>")
  23 => (23, ">>^^>>>>>>>>>>^>>^>>>>>>>>>v>>>>>v>>vx>>>>^^>>>>>^>>>>vv>>z>>>>>^>>vv>>>>^^>>>>>>^^>^>>>vx>z>v>>v>>>>^>>>>v>>>>>>")
  24 => (24, ">vvv>>>>>>>>>>>^>>>>>>vz>>>>>>>>>>>>>>>>>>>vv>v>>>>x^>>>^^>>>v>>>>>>>^>>>xz>>>>>>>>>>>>>>^>^>^>>")
  25 => (25, ">>>>>>^>>>vvc^>>>>>>vv>>>>^^x>>>>>v>>>>^>>>>>>>c>>>^>>>>z>>>v>>>>>>>>>>>>>>>x>>^xz>>>>>^^>>>>>>")
  26 => (26, ">>^^>>>>^^^>>>>>>>>>.v>>>>>v>>>>>z>>>>>>>^z^>>>>>vv>>>^^>>>>>c>vv>>>>>>>v>>>>x^>>>>>>>>>>>>>>>>>>>>>>>")
  27 => (27, ">>>>>>>><>>>>>>vvc>>>>>^^>>^>>>>>>vvc>>>>>>>>>>v>>>z>>>^^>>>>>>>>>vv>>>>^^c>>>^>>>>^>>>cv>x>>>v>>>>>>>>>>>")
  28 => (68, ">>>v>>>>>>^.cz>>>>>>>>>>>>>>>>>>>>>>>>>^>z>>>>v>>>^^^>v>>>vv>>>^^>>>>vv>>^>>>>>xv>>>>>>>>vvvc>>>>")
  29 => (29, ">>^^>>>>v>>.z>>>>>>^>>>>>>>>>^zc>>>>>>>>>>>>>>v>>>>>>>>^>>>>>>>>>>>>z>>^>>>>^>>>>>>^>>")
  30 => (30, ">>^^>^>>>vv>>>>^^>>>>>>>>>>>vx>>>>>>>>>.x^>>>>>>>vv>>>>>^^>>>^^>>>z>vv>>>>>>>>>>^>>>>>>vc>>>>>v>>>>^>>>>>>vvzv>>>>>")
  31 => (71, ">>vv>>>>>>>>>>>>>>>>v>>>vv>>>>^>^>>>>>>>^>>>>>>>>>>>ccv>>>>>>>>v^z>>>>>>^>>>>>>>>>>>vvvx>>>v>>")
  32 => (32, ">>^^>>>>>>>>>>c^>>>vv>>>>^^>c>>^>>^>>vzc>>v>>>>>v>>>^>>>c>>>>>>>>>>>v>>>v>>>>>>^>^>>vv>>>>^^>>>>>>>>>>>>>>vvv>")
  33 => (33, ">>>>>>>>>c>>>>^>>>v>>>>>^^>>>vv>>>>>>^>>>>>>>^>>.>>>>v>>>v>>>>>c^>>>>>>>^zv>>>>>v>>>>>>>>>>>>>>>>>>>>>>^^^>>>")
  34 => (34, ">>>>>^.>>zx>>>>>v>>>v>>>>^>>>>vvx>>>>v>>>z^>>^^>>>>>^^>>>>>xvv>>>>>>>^>>>>>>v>>>>>>^^>>>>vv>>>>>>>>^>>^>>>>>^>")
  35 => (35, ">>>^>>>>>z>>>>v>>>^^>>>>>zvv>>>>^>>>>v>>>>>>^^>x^>>>>v>>vv>>>^>>>>x>>>v>c>>><>>>>>>>vv>>>>^^>>>>^^>>>>>^>")
  36 => (36, ">vvv>>>>^>>>>v>>>v>>v>>>^>>>>>^>>>>>>>^>>>>>>>>xx>>>>>x>>>>>>>>>>>vvv>>>>^^>>>>^>>>>v>>>>>>>^v>>^^^>")
  37 => (37, ">>^vvv>v>>>>>^v>>>>>>^^>>>>>vv>>>>v>>>>^>>c>>>>>>>>>.^>>>>>>>vv>>>>>>>>>>>^x>>>>c>>^>>>x>>>^vz>>v>>>>>>>>>>>")
  38 => (38, ">vvvv>>>>>>>>^>>>^x>>^>>>v>>v>>>v>>>>^>>>>>>>>>^>>>v>>>>>>>vv>>>>>>>c^^>>>>>>^>>v>>x>>>>>>>>>>>>>>>>>>>v>v>v>>")
  39 => (39, ">>>>>>>vvv<z>^^>>>>>z^>>>>>>^^>>>>c.>>vv>>>vv>>>>^>^>>>>>>>>vv>>>c>^^>>^>>>x>>>>>>>>>>>>>x>>>>>>>>>>v>>>>>x>>>>")
  40 => (40, ">>>>^^>>>>.z>>>>>>>zv>>>>v^>>>^>>>>v>>>>>>x>>>>>v>>>>>>>z>vv>>>z>^^>>>>>>.<>>>>>>v^z>>>>>>>^>>>>v>>>>v>v>>>^^>>>>>>")
}
