import system { FakeDisk }
import ./test_helpers/sample_bests { bests_of }

with Fs, Disk, FileInfo, FileControl = FakeDisk.new()

const refused = Attempt { found: Bests.new(), is_saved: false }

// This is typed out, so that a change to the file's format can't go unnoticed.
const sample = `{"by_town":[[1,{"friends":8,"beats":94}]]}`

test "a missing file means no bests yet, and only saving makes it" {
  expect load("bests") == Bests.new() and Fs.files.is_empty()
  expect save("bests", bests_of([(1, 8, 94)])) == Attempt { found: Bests.new(), is_saved: true }
  expect Fs.files.keys() == ["bests"] and io.read_text("bests") == sample
}

test "saving keeps the file's other towns, and its better results" {
  Fs.write_file("bests", sample)
  expect save("bests", bests_of([(1, 4, 90), (2, 3, 99)]))
    == Attempt { found: bests_of([(1, 8, 94)]), is_saved: true }
  expect load("bests") == bests_of([(1, 8, 94), (2, 3, 99)])
}

test "a damaged file is left untouched" {
  damaged = each(
    "not a list of bests\n",
    "\{}",
    sample + "x",
    sample.replace("[1,", "[41,"),
    sample.replace(":8", ":9"),
    sample.replace("94", "-94"),
    sample.replace("94", `94,"stars":1`),
    sample.replace("]]", `],[1,{"friends":2,"beats":99}]]`),
  )
  Fs.write_file("bests", damaged)
  expect load("bests") is none and save("bests", bests_of([(2, 8, 99)])) == refused
  expect io.read_text("bests") == damaged
}

test "a file that's cut short anywhere is damaged" {
  Fs.write_file("bests", sample[..each(0..sample.size)])
  expect load("bests") is none
}

test "a file that can't be read, or can't be written, is left untouched" {
  (mode, is_readable) = each((0o200, false), (0o400, true))
  io.save("bests", sample)
  file_details.chmod("bests", mode)
  expect (load("bests") is not none) == is_readable
  found = if is_readable { bests_of([(1, 8, 94)]) } else { Bests.new() }
  expect save("bests", bests_of([(2, 8, 99)])) == Attempt { found, is_saved: false }
  expect Fs.files.get("bests")?.utf8() == sample
}

test "nothing is saved without a file to save in" {
  io.make_folders("folder")
  expect load(none) is none and load("folder") is none
  star = bests_of([(1, 8, 94)])
  expect save(none, star) == refused and save("folder", star) == refused
  expect save("missing/bests", star) == refused and Fs.files.is_empty()
}

test "a pipe is refused, and not waited for" {
  file_details.make_pipe("pipe", 0o600)
  expect load("pipe") is none and save("pipe", bests_of([(1, 8, 94)])) == refused
}

test "a save that's cut off or fails at any step leaves the old bests or the new ones" {
  (before, added) = (bests_of([(1, 8, 94)]), bests_of([(2, 3, 99)]))
  io.save("bests", sample)
  step = each(0..20)
  if each(true, false) { Disk.power_loss_after = step } else { Fs.failing_changes = [step] }
  was_saved = save("bests", added).is_saved
  Disk.restart(each(0..10))

  after = load("bests")
  expect after == before.merged_with(added) or (after == before and not was_saved)
  if step is 0 | 19 { expect was_saved == (step == 19) }  // The steps span the whole save.
}
