// These tests leave the real main in each way, and look at what it saves and prints.
import file_details
import io
import server/scenarios {
  HostProcess, main_host, read_file, remove_file, set_disk_fault, wait, write_file,
}
import ./main
import ./test_helpers/key_codes { keys_for }
import ./test_helpers/processes {
  arrive, keep_file_busy, list_in, press, screen_of, start_game, walk_to_doorstep,
}
import ./test_helpers/routes { careless_route, par_route_of, town_2_route, winning_route }
import ./test_helpers/sample_bests { file_of }

const file = "folder/bests"

table WayOut | status: Int {
  q          | 0
  ctrl_c     | 130
  sigterm    | 143
  sigint     | 130
  sigquit    | 131
  hangup     | 129
}

// Returns what's left on the normal screen.
fn leave(game: HostProcess, way: WayOut) -> Text {
  match way {
    :q => game.type_text("q")
    :ctrl_c => game.type_text("\x03")
    :sigterm => game.signal(:term)
    :sigint => game.signal(:int)
    :sigquit => game.signal(:quit)
    :hangup => game.signal(:hup)
  }

  expect game.wait_for_exit(3s) == way.status
  screen_of(game).trim()
}

fn make_folder() { main_host().run_function(() => io.make_folders("folder")) }

// The list of towns in a game that starts now.
fn next_list() -> Text { list_in(start_game("--bests {file}")) }

test "each way of leaving saves a star that arriving couldn't" with scenarios {
  way = each(WayOut.all)
  scenarios.run(main.main, autostart: false, () => {
    game = start_game("--bests {file}")
    ending = arrive(game, winning_route)
    expect ending.contains("New best! 8 in 94 ★") and ending.contains("Bests not saved")
    make_folder()
    expect leave(game, way) == ""
    expect next_list().contains("[ 1] 8 in 94 ★")
  })
}

// A file is busy while another game is saving to it.
type Obstacle = missing_folder | damaged | read_only | full_disk | busy

const earlier_bests = file_of([(3, 5, 200)])

fn Obstacle.set_up(self) {
  if self is not :missing_folder { write_file(file, earlier_bests) }
  match self {
    :missing_folder => {}
    :damaged => write_file(file, "not a list of bests\n")
    :read_only => main_host().run_function(() => file_details.chmod(file, 0o400))
    :full_disk => set_disk_fault(:full)
    :busy => keep_file_busy(file)
  }
}

fn Obstacle.clear(self) {
  match self {
    :missing_folder | :damaged => write_file(file, earlier_bests)
    :read_only => main_host().run_function(() => file_details.chmod(file, 0o600))
    :full_disk => set_disk_fault(:ok)
    :busy => wait(8s)
  }
}

test "however a save failed and however I leave, my best is saved or I'm told that it isn't"
    with scenarios {
  set_time_limit(120s)
  (obstacle, way, is_cleared) = (each(Obstacle.all), each(WayOut.all), each(true, false))
  scenarios.run(main.main, autostart: false, () => {
    game = start_game("--bests {file}")
    obstacle.set_up()
    before = read_file(file)
    expect arrive(game, winning_route).contains("Bests not saved")
    if is_cleared {
      obstacle.clear()
      expect leave(game, way) == ""
      list = next_list()
      expect list.contains("[ 1] 8 in 94 ★") and list.contains("  3  5 in 200")
    } else {
      expect leave(game, way) == "holi: bests not saved" and read_file(file) == before
      has_folder = main_host().run_function(() => io.exists("folder"))
      expect has_folder == (obstacle is not :missing_folder)
    }
  })
}

test "q saves from every screen, and from a terminal that's too small" with scenarios {
  (keys, columns) = each(("r", 80), ("r\t", 80), ("t", 80), ("w", 80), ("w\t", 80), ("", 40))
  scenarios.run(main.main, autostart: false, () => {
    game = start_game("--bests {file}")
    _ = arrive(game, winning_route)
    game.type_text(keys)
    game.resize(columns, 24)
    wait(1s)
    make_folder()
    expect leave(game, :q) == "" and next_list().contains("[ 1] 8 in 94 ★")
  })
}

test "leaving saves all of this run's bests, and keeps another game's" with scenarios {
  scenarios.run(main.main, autostart: false, () => {
    game = start_game("--bests {file} --town 2")
    _ = arrive(game, town_2_route)
    _ = press(game, "t^\r" + careless_route, "New best! 4 in 90")
    _ = press(game, "r>>", "beat 2")
    make_folder()
    _ = arrive(start_game("--bests {file}"), winning_route)
    expect leave(game, :q) == ""
    list = next_list()
    expect list.contains("[ 1] 8 in 94 ★") and list.contains("  2  3 in 104")
  })
}

test "a signal doesn't lose a best that's waiting for its turn, on arriving or on leaving"
    with scenarios {
  (keys, delay) = each((">", 1s), (">q", 3s))
  way = each(WayOut.sigterm, WayOut.hangup)
  scenarios.run(main.main, autostart: false, () => {
    game = start_game("--bests {file}")
    walk_to_doorstep(game, winning_route)
    Obstacle.busy.set_up()

    // The signal comes just before the file is free.
    wait(7500ms - delay)
    game.type_text(keys_for(keys))
    wait(delay)
    expect leave(game, way) == ""
    list = next_list()
    expect list.contains("[ 1] 8 in 94 ★") and list.contains("  2  3 in 104")
  })
}

test "leaving makes no file if I haven't arrived, or if my latest save worked" with scenarios {
  (way, has_arrived) = (each(WayOut.all), each(false, true))
  scenarios.run(main.main, autostart: false, () => {
    Obstacle.damaged.set_up()
    game = start_game("--bests {file}")
    expect list_in(game).contains("Bests not saved")
    if has_arrived {
      expect arrive(game, careless_route).contains("Bests not saved")
      Obstacle.damaged.clear()
      expect not press(game, "r" + winning_route, "8 in 94").contains("Bests not saved")
    }

    remove_file(file)
    expect leave(game, way) == "" and read_file(file) is none
  })
}

test "no saved best is lost when two games save as they leave, whatever fails" with scenarios {
  set_time_limit(120s)
  scenarios.run(main.main, autostart: false, () => {
    games = [start_game("--bests {file}"), start_game("--bests {file} --town 29")]
    _ = arrive(games[0], careless_route)
    _ = arrive(games[1], par_route_of(29))
    write_file(file, file_of([(1, 8, 94), (3, 5, 200)]))

    simulate(() => {
      games[0].signal(:term)
      games[1].type_text("q")
      wait(10s)
    })

    list = next_list()
    expect list.contains("[ 1] 8 in 94 ★") and list.contains("  3  5 in 200")
    if games[1].exit_code() == 0 and screen_of(games[1]).is_blank() {
      expect list.contains(" 29  8 in 86")
    }
  })
}
