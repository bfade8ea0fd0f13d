// These tests run the real main as several processes that share one simulated disk.
import server/scenarios { read_file, set_disk_fault, wait, write_file }
import ./main
import ./test_helpers/key_codes { keys_for }
import ./test_helpers/processes {
  arrive, keep_file_busy, list_in, press, screen_of, start_game, walk_to_doorstep,
}
import ./test_helpers/routes { careless_route, par_route_of, town_2_route, winning_route }
import ./test_helpers/sample_bests { file_of }

test "a best is saved on arriving, in the home folder unless --bests names a file" with scenarios {
  (arguments, file) = each(("", "/home/me/.holi-bests"), ("--bests mine", "mine"))
  scenarios.run(
    main.main,
    autostart: false,
    settings: ["HOME=/home/me"],
    files: [("/home/me/.profile", "")],
    () => {
      game = start_game(arguments)
      expect arrive(game, winning_route).contains("New best!")
      game.signal(:kill)

      list = list_in(start_game(arguments))
      expect list.contains("[ 1] 8 in 94 ★") and list.count(" -") == 39
      expect ["/home/me/.holi-bests", "mine"].filter(name => read_file(name) is not none) == [file]
    },
  )
}

test "three games that share a file keep each other's bests" with scenarios {
  scenarios.run(main.main, autostart: false, () => {
    games = [start_game(), start_game(), start_game("--bests bests --town 2")]
    wait(1s)
    expect arrive(games[0], winning_route).contains("New best! 8 in 94")
    expect arrive(games[1], careless_route).contains("Best: 8 in 94")
    expect arrive(games[2], par_route_of(2)).contains("New best! 8 in 112")

    list = list_in(start_game())
    expect list.contains("[ 1] 8 in 94") and list.contains("  2  8 in 112")
  })
}

test "with a damaged file or no home folder, bests last for the run, and it says so"
    with scenarios {
  arguments = each("--bests bests", "")
  scenarios.run(main.main, autostart: false, () => {
    write_file("bests", "not a list of bests\n")
    game = start_game(arguments)
    list = list_in(game)
    expect list.count(" -") == 40 and list.contains("Bests not saved")
    for screen in [arrive(game, careless_route), list_in(game)] {
      expect screen.contains("4 in 90") and screen.contains("Bests not saved")
    }

    expect read_file("bests") == "not a list of bests\n"
  })
}

test "no saved best is lost when two games arrive at once, whatever fails" with scenarios {
  set_time_limit(120s)
  scenarios.run(main.main, autostart: false, () => {
    write_file("bests", file_of([(1, 4, 90), (3, 5, 200)]))
    games = [1, 29].map(town => {
      game = start_game("--bests bests --town {town}")
      walk_to_doorstep(game, par_route_of(town))
      game
    })

    // Both par walks end with a step east.
    simulate(() => {
      for game in games { game.type_text(keys_for(">")) }
      wait(10s)
    })

    list = list_in(start_game())
    expect list.contains("  3  5 in 200") and not list.contains("Bests not saved")
    expect list.contains("[ 1] 4 in 90") or list.contains("[ 1] 8 in 94")
    for index, best in ["[ 1] 8 in 94", " 29  8 in 86"] {
      ending = screen_of(games[index])
      if ending.contains("New best!") and not ending.contains("Bests not saved") {
        expect list.contains(best)
      }
    }
  })
}

test "a worse walk isn't cheered when the file can be read but not written" with scenarios {
  (theirs, mine, remark) = each(
    (winning_route, careless_route, "Best: 8 in 94 ★"),
    (winning_route, winning_route, "Best: 8 in 94 ★"),
    (careless_route, winning_route, "New best! 8 in 94 ★"),
  )
  scenarios.run(main.main, autostart: false, () => {
    game = start_game("--bests bests --town 2")
    set_disk_fault(:full)
    _ = arrive(game, town_2_route)
    set_disk_fault(:ok)
    _ = arrive(start_game(), theirs)
    set_disk_fault(:full)

    ending = press(game, "t^\r" + mine, "Town 1, par 94. Arrived")
    expect ending.contains(remark) and ending.contains("Bests not saved")
    list = list_in(game)
    expect list.contains("[ 1] 8 in 94 ★") and list.contains("  2  3 in 104")
  })
}

test "a worse walk isn't cheered while another game is saving" with scenarios {
  scenarios.run(main.main, autostart: false, () => {
    game = start_game()
    walk_to_doorstep(game, careless_route)
    _ = arrive(start_game(), winning_route)
    keep_file_busy("bests")

    game.type_text(keys_for(">"))
    wait(2100ms)
    ending = screen_of(game)
    expect ending.contains("Best: 8 in 94 ★") and ending.contains("Bests not saved")
    game.type_text("q")
    expect game.wait_for_exit(2100ms) == 0 and screen_of(game).trim() == "holi: bests not saved"
  })
}

test "a best that's saved while I wait for my turn counts, even if my save fails" with scenarios {
  scenarios.run(main.main, autostart: false, () => {
    game = start_game()
    walk_to_doorstep(game, careless_route)
    keep_file_busy("bests")
    wait(7s)
    set_disk_fault(:full)
    list = press(game, ">t", "Choose a town")
    expect list.contains("  2  3 in 104") and list.contains("Bests not saved")
  })
}
