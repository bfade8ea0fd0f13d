// One walk as the player sees it: which screen it's on, what's picked and whether it's paused.
import ./body { Part, Side }
import ./commentary
import ./grid { Direction }
import ./pages { has_page }
import ./towns { TownNumber }
import ./walk { Move, Walk }

pub type Screen = welcome | street | flat_shirt

// A line about what happened on this beat.
pub data Report { beat: Int, text: Text }

pub data Outing {
  town_number: TownNumber,
  walk: Walk,
  screen: Screen,
  picked: Part = :chest,
  // Which page of the picked patch's list the flat shirt shows. The latest is 0.
  pages_back: Int = 0,
  // A paused walk can still be played, but no beat passes by itself.
  is_paused: Bool,
  // Each change in the line about what last happened, oldest first.
  reports: List<Report> = [],
}

pub fn Outing.new(town_number: TownNumber, screen: Screen, is_paused: Bool) -> Outing {
  Outing { town_number, walk: Walk.new(towns.numbered(town_number)), screen, is_paused }
}

pub fn Outing.news(self) -> Str { @reports.last()?.text else "" }

pub fn Outing.play(edit self, move: Move) {
  before = copy @walk
  @walk.play(move)
  if commentary.news(before, @walk) is some(text) and text != @news() {
    @reports.push(Report { beat: @walk.beat, text })
  }

  if @walk.has_arrived() { @lay_shirt_flat() }
}

// Takes back the latest move, if there's one that can be, and gives the player time to think.
pub fn Outing.take_back(edit self) {
  claim if old @walk.beat == 0 or (old @walk).has_arrived() {
    identical(self, old self)
  } else {
    @walk.beat == old @walk.beat - 1 and @screen is :street and @is_paused
  }

  if not @walk.can_take_back() { return }
  if @reports.last()?.beat == @walk.beat { _ = @reports.pop() }
  @walk.take_back()
  @screen = :street
  @is_paused = true
}

// The move that the town's par walk makes after this many beats, or none if it has arrived by then.
pub fn Outing.par_move(self) -> Move? { towns.par_walk(@town_number).get(@walk.beat) }

pub fn Outing.lay_shirt_flat(edit self) {
  claim identical(self, Outing { ..old self, screen: :flat_shirt, pages_back: 0 })

  @screen = :flat_shirt
  @pages_back = 0
}

// Sideways, the pick goes around the shirt. To an onlooker's right is counterclockwise.
pub fn Outing.pick_toward(edit self, direction: Direction) {
  claim identical(@walk, old @walk)
  claim @pages_back == if @picked == old @picked { old @pages_back } else { 0 }

  side = Side.all[(Int(@picked.side) - direction.east_by).floor_mod(Side.all.size)]
  height = @picked.height - direction.south_by
  if Part.all.first_where(part => part.side == side and part.height == height) is some(next) {
    @picked = next
    @pages_back = 0
  }
}

// Does nothing if there's no such page.
pub fn Outing.go_to_page(edit self, pages_back: Int) {
  claim if has_page(@walk.shirt.at(@picked).coats, pages_back) {
    identical(self, Outing { ..old self, pages_back })
  } else {
    identical(self, old self)
  }

  if has_page(@walk.shirt.at(@picked).coats, pages_back) { @pages_back = pages_back }
}
