// The parts of the shirt, and which of them a cloud can reach.
import ./grid { Direction }

// Left and right are the wearer's.
pub type Side = front | right | back | left

// How high something is, from the hem of someone standing (1) to their shoulders (3).
pub type Height = Int where 1 <= it <= 3

pub table Part | side: Side | height: Height | title: Str {
  chest        | :front     | 3              | "chest"
  belly        | :front     | 2              | "belly"
  front_hem    | :front     | 1              | "front hem"
  right_sleeve | :right     | 3              | "right sleeve"
  right_ribs   | :right     | 2              | "right ribs"
  right_hip    | :right     | 1              | "right hip"
  shoulders    | :back      | 3              | "shoulders"
  lower_back   | :back      | 2              | "lower back"
  back_hem     | :back      | 1              | "back hem"
  left_sleeve  | :left      | 3              | "left sleeve"
  left_ribs    | :left      | 2              | "left ribs"
  left_hip     | :left      | 1              | "left hip"
}

// Two parts are neighbors if they share an edge: one is just above the other, or beside it.
pub spec fn are_neighbors(a: Part, b: Part) -> Bool {
  quarter_turns = (Int(a.side) - Int(b.side)).abs()
  min(quarter_turns, 4 - quarter_turns) + (a.height - b.height).abs() == 1
}

pub fn Part.touches(self, other: Part) -> Bool {
  claim result == are_neighbors(self, other)

  if @side == other.side { return (@height - other.height).abs() == 1 }
  @height == other.height and (@side is :front | :back) != (other.side is :front | :back)
}

// The heights that a cloud fills.
pub table Throw | lowest: Height | highest: Height {
  full          | 1              | 3
  high          | 2              | 3
  low           | 1              | 2
  lobbed        | 3              | 3
}

pub data Pose { facing: Direction, is_ducking: Bool = false }

// How a cloud meets the player: where it's drifting to, and whether a cart stands between them.
pub data Approach { heading: Direction, throw: Throw, is_over_cart: Bool = false }

const cart_height = 2

fn Pose.direction_of(self, side: Side) -> Direction {
  match side {
    :front => @facing
    :right => @facing.right()
    :back => @facing.opposite()
    :left => @facing.left()
  }
}

// Sides and directions are both listed clockwise, so they add up as quarter turns. A part faces a
// cloud if it points half a turn from the way that the cloud is going.
pub spec fn faces(part: Part, pose: Pose, approach: Approach) -> Bool {
  (Int(pose.facing) + Int(part.side) + 2) % 4 == Int(approach.heading)
}

// A cart hides all but the top of someone who stands, and all of someone who ducks. Ducking also
// tucks the hem away.
pub spec fn is_sheltered(part: Part, pose: Pose, approach: Approach) -> Bool {
  (approach.is_over_cart and (pose.is_ducking or part.height < 3))
    or (pose.is_ducking and part.height == 1)
}

// The part is open to the cloud, and at a height that the cloud fills. Ducking lowers it by one.
pub spec fn is_hit(part: Part, pose: Pose, approach: Approach) -> Bool {
  height = part.height - if pose.is_ducking { 1 } else { 0 }
  is_level = match approach.throw {
    :full => true
    :high => height >= 2
    :low => height <= 2
    :lobbed => height == 3
  }

  faces(part, pose, approach) and not is_sheltered(part, pose, approach) and is_level
}

pub fn Approach.reaches(self, part: Part, pose: Pose) -> Bool {
  claim result == is_hit(part, pose, self)
  claim if result {
    faces(part, pose, self) and not is_sheltered(part, pose, self)
  }

  // Only a cloud that passes above or below can miss a part that's open to it.
  claim if @throw is :full and faces(part, pose, self) and not is_sheltered(part, pose, self) {
    result
  }

  height = if pose.is_ducking { part.height - 1 } else { Int(part.height) }
  pose.direction_of(part.side) == @heading.opposite()
    and @throw.lowest <= height <= @throw.highest
    and (height > cart_height or not @is_over_cart)
}

pub fn Approach.parts_reached(self, pose: Pose) -> List<Part> {
  claim result == Part.all.filter(part => is_hit(part, pose, self))

  Part.all.filter(part => @reaches(part, pose))
}
