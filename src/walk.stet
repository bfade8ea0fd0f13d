// One walk across town, a beat at a time.
import ./body { Pose }
import ./grid { Direction, Spot }
import ./town { Town }

// Each of these takes one beat.
pub type Move = step(Direction) | turn_left | turn_right | duck_or_stand | wait

pub type Walk {
  pub readonly town: Town,
  pub readonly spot: Spot,
  pub readonly pose: Pose = Pose { facing: :east },
  pub readonly beat: Int = 0,
}
  claim @town.is_free(@spot)

pub fn Walk.new(take town: Town) -> Walk {
  require town.is_free(town.start)

  Walk { spot: town.start, town }
}

pub fn Walk.has_arrived(self) -> Bool { @town.tile(@spot) is :door }

pub fn Walk.play(edit self, move: Move) {
  claim if (old self).has_arrived() { identical(self, old self) }
  claim (@spot.x - old @spot.x).abs() + (@spot.y - old @spot.y).abs() <= 1

  if @has_arrived() { return }
  match move {
    :step(direction) => if @town.is_free(@spot.toward(direction)) {
      @spot = @spot.toward(direction)
    }
    :turn_left => @pose.facing = @pose.facing.left()
    :turn_right => @pose.facing = @pose.facing.right()
    :duck_or_stand => @pose.is_ducking = not @pose.is_ducking
    :wait => {}
  }

  @beat += 1
}
