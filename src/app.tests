import file_details
import io
import json
import system { FakeDisk }
import ./test_helpers/routes { careless_route }
import ./walk { move_for }

with Fs, Disk, FileInfo, FileControl = FakeDisk.new()

// Bests with four friends in each of towns 1 and 2, in so many beats.
fn four_in(beats: Int?) -> Bests {
  var bests = Bests.new()
  if beats is some(count) {
    for town in 1..=2 { _ = bests.record(town, Score { friends: 4, beats: count }) }
  }

  bests
}

// No best, or one that's better than 4 in 90, equal to it or worse.
const rivals: List<Int?> = [none, 89, 90, 91]

// Arrives in town 1 with 4 in 90, and expects it to be judged against just the bests that count.
fn App.arrive_against(edit self, counted: [Int?]) {
  for mark in careless_route.bytes { @play(move_for(mark), "bests") }
  to_beat = counted.filter_map(beats => beats)
  expect @is_new_best == to_beat.all(beats => 90 < beats)
  expect @bests.of_town(1)?.beats == (to_beat + [90]).min()
  expect @bests.of_town(2)?.beats == to_beat.min()
}

test "the game's bests and the file's both count, whichever step of the save fails" {
  (known, saved) = (each(rivals), each(rivals))
  var app = App.new(1, four_in(known))
  io.save("bests", json.encode(four_in(saved)))

  // If the last step fails, the file already has my score, which mustn't count against me.
  step = each(0..20)
  Fs.failing_changes = [step]
  app.arrive_against([known, saved])
  if step is 0 | 19 { expect (app.file_state is :fine) == (step == 19) }  // They span the save.
}

test "a read-only file's bests count, and an unreadable or damaged one's don't" {
  (known, saved) = (each(rivals), each(rivals))
  (mode, damage, counts) = each((0o400, "", true), (0o200, "", false), (0o600, "x", false))
  var app = App.new(1, four_in(known))
  io.save("bests", json.encode(four_in(saved)) + damage)
  file_details.chmod("bests", mode)
  app.arrive_against([known, if counts { saved } else { none }])
  expect app.file_state is :save_failed
}
