// The templates that the stretches of towns 2 to 40 are made from. Any change here can change all
// of those towns.
import ./grid { Direction }

// What a stretch's tip tells of.
pub type Topic =
  | way          // where to go
  | door         // that nobody stands between here and the door, though a cloud may drift in
  | last_friend  // who's left before the door
  | throw        // how and how often a friend throws
  | shelter      // that a cart hides you from a friend
  | same_way     // that two friends throw the same way
  | opposite     // that two friends throw opposite ways
  | headings     // which way each of two friends throws
  | jet          // water that can't be avoided
  | overhead     // water to duck under
  | bursts       // water to slip through

// A plan leaves out the houses along the town's top and bottom, and its middle row joins the next
// stretch. # is a house, T a tree, = a cart, @ the start and + the door. A friend is ^, >, v or <,
// and a child with water is n, e, s or w, by the way that they throw.
pub data Template { title: Text, topic: Topic, plan: List<Text> }

fn Template.new(title: Str, topic: Topic, take plan: List<Text>) -> Template {
  Template { title, topic, plan }
}

// These are in the order of the directions.
const friend_marks = "^>v<"
const child_marks = "nesw"

pub fn friend_heading(mark: u8) -> Direction? { Direction.all[try friend_marks.find(mark)] }

pub fn child_heading(mark: u8) -> Direction? { Direction.all[try child_marks.find(mark)] }

pub fn Template.width(self) -> Size { @plan[0].size }

pub fn Template.friend_count(self) -> Int {
  @plan.sum(row => row.bytes.count(mark => friend_marks.has(mark)))
}

// Replaces each of the marks in `from` with the one at the same place in `to`.
fn swapped(row: [u8], from: Str, to: Str) -> Text {
  row.map(mark => if from.find(mark) is some(at) { to[at] } else { mark }).utf8_lossy()
}

pub fn Template.swap_north_and_south(edit self) {
  @plan = @plan.reversed().map(row => swapped(row, "^vns", "v^sn"))
}

pub fn Template.swap_east_and_west(edit self) {
  @plan = @plan.map(row => swapped(row.bytes.reversed(), "><ew", "<>we"))
}

pub const starts: List<Template> = [
  Template("Your lane", :way, [
    "#####",
    "##..T",
    "#....",
    "#....",
    "#.@..",
    "#....",
    "#T...",
    "#####",
    "#####",
  ]),
  Template("Your doorstep", :way, [
    "#T...#",
    "#.@..#",
    "#....#",
    "###...",
    "###...",
    "###...",
    "######",
    "######",
    "######",
  ]),
  Template("Your yard", :way, [
    "#######",
    "#######",
    "#######",
    "####...",
    "####...",
    "#T...=#",
    "#.....#",
    "#..@..#",
    "##...T#",
  ]),
]

pub const ends: List<Template> = [
  Template("Grandmother's gate", :door, [
    "#######",
    "#######",
    "#T.T###",
    "....###",
    "....+##",
    "....###",
    "#T.T###",
    "#######",
    "#######",
  ]),
  Template("Grandmother's garden", :last_friend, [
    "#T..v..T###",
    "#.......+##",
    "#.......###",
    "...=....###",
    "........###",
    ".....=..###",
    "#.......###",
    "#T.....T###",
    "###T.T#####",
  ]),
  Template("Grandmother's porch", :last_friend, [
    "############",
    "############",
    "############",
    ".....#######",
    "......T#####",
    "..=......###",
    "#.......<###",
    "##.......+##",
    "####T....###",
  ]),
]

// Each of these has one or two friends.
pub const gatherings: List<Template> = [
  Template("The spice market", :shelter, [
    "##..v..#",
    "#......#",
    "#......#",
    "...==...",
    "........",
    ".....==.",
    "#.==...#",
    "#......#",
    "########",
  ]),
  Template("Kite Alley", :shelter, [
    "##########",
    "##########",
    "##########",
    "...=......",
    "........<.",
    ".....=....",
    "##########",
    "##########",
    "##########",
  ]),
  Template("Potters' Row", :shelter, [
    "########",
    "########",
    "########",
    "#......#",
    "........",
    "#.=.=..#",
    "#......#",
    "#......#",
    "###^####",
  ]),
  Template("The flower stalls", :shelter, [
    "###...###",
    "##.....##",
    "#..=.=..#",
    ".........",
    ".>..=....",
    ".........",
    "#..=.=..#",
    "##.....##",
    "###...###",
  ]),
  Template("The temple steps", :throw, [
    "###...##",
    "#......#",
    "#......#",
    "#..#...#",
    "...#....",
    "####...#",
    "####...#",
    "#####^##",
    "########",
  ]),
  Template("The mango grove", :throw, [
    "#T.....T",
    "T..v....",
    "........",
    "......T.",
    ".T......",
    "........",
    ".....T..",
    "T.T.....",
    "#T...T.T",
  ]),
  Template("Tailors' Bend", :throw, [
    "########",
    "########",
    "####v###",
    "###...##",
    "..#...#.",
    "..#...#.",
    "#.......",
    "#...=...",
    "########",
  ]),
  Template("The banyan tree", :throw, [
    "#########",
    "##.....##",
    "#......<#",
    "#..TTT..#",
    "...TTT...",
    "#..TTT..#",
    "#.......#",
    "##..=..##",
    "#########",
  ]),
  Template("The balconies", :same_way, [
    "##v######v###",
    "#...####...##",
    "#...........#",
    ".............",
    "..=..........",
    "........==...",
    "#...........#",
    "#############",
    "#############",
  ]),
  Template("Bangle Street", :same_way, [
    "################",
    "################",
    "#......#########",
    "......<#########",
    "..=......#####..",
    "########...=....",
    "########......<#",
    "#########......#",
    "################",
  ]),
  Template("The ghats", :same_way, [
    "######...v..##",
    "######......##",
    "##.v.#.......#",
    "#....#..=....#",
    ".....#........",
    "..........####",
    "#..=.....#####",
    "#......#######",
    "##...#########",
  ]),
  Template("The clock tower", :opposite, [
    "###v..#######",
    "##.........##",
    "#...........#",
    ".....###.=...",
    ".....###.....",
    "...=.###.....",
    "#...........#",
    "##.........##",
    "#######..^###",
  ]),
  Template("The rickshaw stand", :opposite, [
    "##############",
    "##############",
    "#..==....==..#",
    "#............#",
    "..>...........",
    "#...........<#",
    "#.....==.....#",
    "##############",
    "##############",
  ]),
  Template("The maidan", :opposite, [
    "T...v....T",
    "..........",
    "..........",
    "..........",
    "....==....",
    "..........",
    "..........",
    "..........",
    "T.....^..T",
  ]),
  Template("Drummers' Corner", :headings, [
    "#######..v.#",
    "#######....#",
    "#######....#",
    "#...=......#",
    ".>..........",
    "#.......=..#",
    "#######....#",
    "#######T...#",
    "############",
  ]),
  Template("The tea stalls", :headings, [
    "#...........##",
    "#..=.......<##",
    "#......=....##",
    "#....####...##",
    ".....####.....",
    "#.=..#########",
    "#....#########",
    "#..^.#########",
    "##############",
  ]),
]

// Each of these has a child whose water crosses the only way through.
pub const jets: List<Template> = [
  Template("The city gate", :jet, [
    "#####",
    "##s##",
    "##.##",
    ".....",
    ".....",
    ".....",
    "##.##",
    "#####",
    "#####",
  ]),
  Template("The footbridge", :jet, [
    "######",
    "######",
    "######",
    ".TT.T.",
    "......",
    ".TT.T.",
    "###.##",
    "###n##",
    "######",
  ]),
  Template("The narrow stair", :jet, [
    "###s###",
    "###.###",
    "#.....#",
    "#.#.#.#",
    "..###..",
    "..###..",
    "#######",
    "#######",
    "#######",
  ]),
]

// Each of these has a child whose water can be avoided.
pub const splashes: List<Template> = [
  Template("The washing lines", :overhead, [
    "#####",
    "#####",
    "#T.T#",
    ".....",
    ".....",
    ".....",
    "#...#",
    "#.n.#",
    "#####",
  ]),
  Template("The hand pump", :bursts, [
    "######",
    "#..s.#",
    "#....#",
    "#....#",
    "......",
    "...=..",
    "#....#",
    "######",
    "######",
  ]),
  Template("The water tank", :bursts, [
    "########",
    "########",
    "#.....w#",
    "#......#",
    "...##...",
    "#..##..#",
    "#..##..#",
    "#......#",
    "########",
  ]),
]
