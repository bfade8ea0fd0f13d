import file_details
import io
import json
import system { FakeDisk }
import ./test_helpers/routes { careless_route }
import ./test_helpers/sample_bests { bests_of }
import ./walk { move_for }

with Fs, Disk, FileInfo, FileControl = FakeDisk.new()

// No bests, or ones in towns 1 and 2 that are better than 4 in 90, equal to it or worse.
fn each_rival() -> Bests {
  if each(true, false) { return Bests.new() }
  beats = each(89, 90, 91)
  bests_of([(1, 4, beats), (2, 4, beats)])
}

// Arrives in town 1 with 4 in 90, and expects it to be judged against just the bests that count.
fn App.arrive_against(edit self, counted: [Bests]) {
  for mark in careless_route.bytes { @play(move_for(mark), "bests") }
  to_beat = counted.filter_map(rival => rival.of_town(1)?.beats)
  expect @is_new_best == to_beat.all(beats => 90 < beats)
  expect @bests.of_town(1)?.beats == (to_beat + [90]).min()
  expect @bests.of_town(2)?.beats == to_beat.min()
}

test "the game's bests and the file's both count, whichever step of the save fails" {
  (known, saved) = (each_rival(), each_rival())
  var app = App.new(1, known)
  io.save("bests", json.encode(saved))

  // These include the last step, by which time the file already has my score.
  step = each(0..20)
  Fs.failing_changes = [step]
  app.arrive_against([known, saved])
  if step is 0 | 19 { expect (app.file_state is :fine) == (step == 19) }  // They span the save.
}

test "a read-only file's bests count, and an unreadable or damaged one's don't" {
  (known, saved) = (each_rival(), each_rival())
  (mode, damage, counts) = each((0o400, "", true), (0o200, "", false), (0o600, "x", false))
  var app = App.new(1, known)
  io.save("bests", json.encode(saved) + damage)
  file_details.chmod("bests", mode)
  app.arrive_against([known, if counts { saved } else { Bests.new() }])
  expect app.file_state is :save_failed
}
