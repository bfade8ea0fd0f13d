// Puts what's coming, and what just happened, into words.
import ./bests { Score }
import ./body { Pose }
import ./clouds { Puff, puffs_met }
import ./forecast { next_clouds }
import ./grid { Direction }
import ./town { Load }
import ./towns { TownNumber }
import ./walk { Move, Walk }

// As in "a, b and c".
pub fn listed(items: [Str]) -> Text {
  if items.size < 2 { return items.join("") }
  "{items[..items.size - 1].join(", ")} and {items[items.size - 1]}"
}

pub fn town_and_par(number: TownNumber) -> Text { "Town {number}, par {towns.par(number)}" }

// As in "8 in 94 ★".
pub fn score_in(town: TownNumber, score: Score) -> Text {
  "{score.friends} in {score.beats}" + if score.earns_star(towns.par(town)) { " ★" } else { "" }
}

table arrow_key(direction: Direction) -> Str {
  :north => "up"
  :east  => "right"
  :south => "down"
  :west  => "left"
}

// Names a move, and the key that makes it.
pub fn move_name(move: Move, pose: Pose) -> Text {
  match move {
    :step(direction) => "step {direction.name} ({arrow_key(direction)} arrow)"
    :turn_left => "turn left (z)"
    :turn_right => "turn right (x)"
    :duck_or_stand => if pose.is_ducking { "stand up (c)" } else { "duck (c)" }
    :wait => "wait (space)"
  }
}

fn name_of(load: Load) -> Text {
  match load {
    :powder(friend) => "{friend.title}'s {friend.color}"
    :water => "Water"
  }
}

fn target(puff: Puff, pose: Pose) -> Text? {
  match puff.approach.parts_reached(pose) {
    [] => none
    [top, _, _] => "whole {top.side.name}" + if top.side is :left | :right { " side" } else { "" }
    parts => listed(parts.map(part => part.title))
  }
}

// There's only room on a line to say where one cloud lands, so several are just named.
fn describe(puffs: [Puff], pose: Pose) -> Text {
  landing = puffs.filter(puff => target(puff, pose) is not none)
  if landing is [puff] and target(puff, pose) is some(place) {
    return "{name_of(puff.load)} on your {place}"
  }

  names = (if landing.is_empty() { puffs } else { landing[..] }).map(puff => name_of(puff.load))
  names.join(" + ") + if landing.is_empty() { ", missing you" } else { "" }
}

pub fn coming(walk: Walk) -> Text {
  next = next_clouds(walk) else return "Nothing reaches you here."
  "In {next.beats.with_noun("beat", "beats")}: {describe(next.puffs, walk.pose)}."
}

// Returns the most important thing that happened in one beat, if anything did.
pub fn news(before: Walk, after: Walk) -> Text? {
  lost = before.shirt.friends_worn().filter(friend => not after.shirt.wears(friend))
  if not lost.is_empty() {
    return "Oh no! There's no patch left for {listed(lost.map(friend => friend.title))}."
  }

  puffs = puffs_met(after.town, before.spot, after.spot, after.beat)
  if puffs.is_empty() { return none }

  is_new_friend = after.shirt.friends_worn().size > before.shirt.friends_worn().size
  "{if is_new_friend { "Holi hai!" } else { "Last:" }} {describe(puffs, after.pose)}."
}
