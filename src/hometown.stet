// Town 1, which is drawn by hand, and its par walk. layout.stet lays out the other towns.
import ./body { Throw }
import ./grid { Direction, Spot }
import ./town { Stretch, Load, Period, Thrower, Town, find_mark }

// # is a house, T a tree, = a cart, @ the start and + grandmother's door. Letters are friends, and
// digits are children with water.
const plan = [
  "#######################################################################################",
  "###.....A...##.........###############...D........###...E...############......4....T###",
  "##..........##.........###############..........T.###.......####2######.............###",
  "#................==......#########.................##.......####.######.............###",
  "#..........................=....=......................=.....................=......###",
  "#.@................==..............C.........===........................G.........H.+##",
  "#.............................=..........................=...................=......###",
  "#................==......#########.................##.......#######.###.............###",
  "##..T.......##.........###############T...........###.......#######3###.............###",
  "###.........##....B....###############........1...###...F...############T..........####",
  "#######################################################################################",
]

fn marked(mark: u8) -> Spot { find_mark(plan, mark) }

fn thrower(
  mark: u8,
  load: Load,
  heading: Direction,
  throw: Throw,
  spread: Size,
  period: Period,
) -> Thrower {
  Thrower { spot: marked(mark), load, heading, throw, spread, period }
}

const throwers: List<Thrower> = [
  thrower('A', :powder(:asha), :south, :full, spread: 2, period: 7),
  thrower('B', :powder(:bilal), :north, :full, spread: 3, period: 6),
  thrower('C', :powder(:charu), :west, :high, spread: 1, period: 8),
  thrower('D', :powder(:dev), :south, :low, spread: 2, period: 4),
  thrower('E', :powder(:esha), :south, :full, spread: 2, period: 5),
  thrower('F', :powder(:farid), :north, :high, spread: 3, period: 6),
  thrower('G', :powder(:gauri), :east, :full, spread: 3, period: 8),
  thrower('H', :powder(:hari), :west, :low, spread: 4, period: 7),
  thrower('1', :water, :north, :low, spread: 1, period: 2),
  thrower('2', :water, :south, :lobbed, spread: 0, period: 1),
  thrower('3', :water, :north, :high, spread: 0, period: 1),
  thrower('4', :water, :south, :full, spread: 1, period: 9),
]

const stretches: List<Stretch> = [
  Stretch(0, "Your street", "Head east. Turn to choose the side that Asha colors."),
  Stretch(13, "The bazaar", "Behind a cart, only your top patch is open."),
  Stretch(24, "Sweets Lane", "Charu throws high. Duck behind a cart to stay clean."),
  Stretch(36, "Well Square", "Little Dev throws low. Water makes colors run!"),
  Stretch(51, "The crossroads", "Two friends at once, on opposite sides."),
  Stretch(61, "The old arch", "Duck the first jet. Pick a side for the second."),
  Stretch(70, "Grandmother's", "Two more friends, and then the golden door."),
]

pub const hometown = Town.new(plan, marked('@'), throwers, stretches)

pub const par_route = ">>>>>>>>>>>>>>>^>>>>>>>>>v>>>>>>>x>^>>>>>>>>>>>>>>>>>>>>"
  + "v>>>>>>>>>^z>>>>>>>>>>^>>xc>>>v>>>>>v>"
