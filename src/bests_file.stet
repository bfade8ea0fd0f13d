// The file that bests are saved in, which several games may share. A file of none means that
// there's nowhere to save.
import file_details
import io
import json
import ./bests { Bests }

// The screen is frozen while a game waits for its turn at the file.
const longest_wait = 2s

// `contents` is none if the file is missing.
fn parse(contents: [u8]?) -> Bests { json.decode_saved<Bests>(contents else return Bests.new()) }

// Returns none if the file is damaged or can't be read. That includes a pipe or a device, which
// might never end.
pub fn load(file: Path?) -> Bests? {
  path = try file
  contents = file_details.open_regular_file(path).read_all() catch e {
    return if e.reason is :missing { Bests.new() } else { none }
  }

  parse(contents) catch _ { return none }
}

fn merged_contents(found: Bests, bests: Bests) -> Text {
  claim json.try_decode<Bests>(result) is some(saved)
    and saved.is_no_worse_than(found)
    and saved.is_no_worse_than(bests)

  json.encode(found.merged_with(bests))
}

pub data Attempt {
  // The bests that could be read from the file before it was written, whether or not that worked.
  // A save that fails at its last step has already written my score. So reading the file afterward
  // wouldn't do, since my own score would then count against me.
  found: Bests,
  is_saved: Bool,
}

// Adds these bests to the file's, unless it's damaged, or can't be read or written. Games take
// turns, and each replaces the file in one step.
pub fn save(file: Path?, bests: Bests) -> Attempt {
  // Reading needs no turn, so it comes first too, in case this game never gets one.
  var found = load(file) else Bests.new()
  path = file else return Attempt { found, is_saved: false }
  io.update(path, wait: longest_wait, contents => {
    found = found.merged_with(parse(contents))
    merged_contents(found, bests).into_bytes()
  }) catch _ {
    return Attempt { found, is_saved: false }
  }

  Attempt { found, is_saved: true }
}
