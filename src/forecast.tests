import ./hometown { hometown }
import ./patch { Coat }
import ./test_helpers/routes { route_to_first_jet, route_to_second_jet, walked, winning_route }
import ./walk { Move }

test "the start is safe" { expect next_clouds(Walk.new(hometown)) is none }

// The shirt that you'd get if each cloud, powder or water, landed just where it's marked.
fn promised_shirt(walk: Walk) -> Shirt {
  var shirt = copy walk.shirt
  next = next_clouds(walk) else return shirt
  for puff in next.puffs {
    marked = Part.all.filter(part => bound_for(walk, part).has(puff))
    match puff.load {
      :powder(giver) => shirt.dust(marked, giver, puff.strength)
      :water => shirt.soak(marked)
    }
  }

  shirt
}

// Holds still, and compares what happens with what was promised.
fn check_forecast(before: Walk) {
  var walk = copy before
  for _ in 1..(next_clouds(before)?.beats else 30) { walk.play(:wait) }
  expect walk.shirt == before.shirt

  walk.play(:wait)
  expect walk.shirt == promised_shirt(before)
  expect at_risk(before)
    == Friend.all.filter(friend => before.shirt.wears(friend) and not walk.shirt.wears(friend))
  for part in Part.all {
    promised = bound_for(before, part).filter_map(puff => {
      :powder(giver) = puff.load else return none
      some(Coat { giver, amount: puff.strength, source: :powder })
    })

    added = walk.shirt.at(part).coats[before.shirt.at(part).coats.size..]
    expect added.filter(coat => coat.source is :powder) == promised
  }
}

test "the forecast comes true all along the way, in every pose" {
  route = winning_route[..each(0..=winning_route.size)]
  for pose in ["", "x", "xx", "z", "c", "cx", "cxx", "cz"] {
    check_forecast(walked(hometown, route + pose))
  }
}

test "the forecast comes true after any detour" (progress: u8, detour: List<Move>) {
  var walk = walked(hometown, winning_route[..progress % winning_route.size])
  for move in detour { walk.play(move) }
  check_forecast(walk)
}

fn marked_wet(route: Str) -> List<Part> {
  walk = walked(hometown, route)
  Part.all.filter(part => bound_for(walk, part).any(puff => puff.load is :water))
}

test "water is forecast only for the patches that it will hit" {
  expect marked_wet(route_to_first_jet) == [:shoulders]
  expect marked_wet(route_to_first_jet + "c") == []
  expect marked_wet(route_to_second_jet) == [:chest, :belly]
  expect marked_wet(route_to_second_jet + "zc") == [:right_sleeve]
}
