// These tests leave the real main in each way, and look at what it saves and prints.
import io
import server/scenarios { HostProcess, main_host }
import ./helpers { winning_route }
import ./main
import ./processes { arrive, list_in, screen_of, start_game }

table WayOut | status: Int {
  q          | 0
  ctrl_c     | 130
  sigterm    | 143
  hangup     | 129
}

// Returns what's left on the normal screen.
fn leave(game: HostProcess, way: WayOut) -> Text {
  match way {
    :q => game.type_text("q")
    :ctrl_c => game.type_text("\x03")
    :sigterm => game.signal(:term)
    :hangup => game.signal(:hup)
  }

  expect game.wait_for_exit(3s) == way.status
  screen_of(game).trim()
}

fn make_folder() { main_host().run_function(() => io.make_folders("folder")) }

test "each way of leaving saves a star that arriving couldn't" with scenarios {
  way = each(WayOut.all)
  scenarios.run(main.main, autostart: false, () => {
    game = start_game("--bests folder/bests")
    ending = arrive(game, winning_route)
    expect ending.contains("New best! 8 in 94 ★") and ending.contains("Bests not saved")
    make_folder()
    expect leave(game, way) == ""
    expect list_in(start_game("--bests folder/bests")).contains("[ 1] 8 in 94 ★")
  })
}
