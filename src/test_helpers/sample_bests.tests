// Bests for tests to start from. Each is written as (town, friends, beats).
import json
import ../bests { Bests, Score }

pub fn bests_of(scores: [(Int, Int, Int)]) -> Bests {
  var bests = Bests.new()
  for (town, friends, beats) in scores { _ = bests.record(town, Score { friends, beats }) }
  bests
}

// The contents of a file with these bests. bests_file.tests spells out the exact format.
pub fn file_of(scores: [(Int, Int, Int)]) -> Text { json.encode(bests_of(scores)) }
