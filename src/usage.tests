// These tests run the real main as a process, since --help exits without returning from main.
import server/scenarios { run_command }
import ./main

test "--help prints a usage that names both options" with scenarios {
  scenarios.run(main.main, autostart: false, () => {
    help = run_command("--help")
    expect help.exit_code == 0 and help.stdout.starts_with("usage: holi")
    expect help.stdout.contains("--town N") and help.stdout.contains("--bests FILE")
  })
}

test "an unknown option, an operand or a missing value is refused with status 2" with scenarios {
  arguments = each("--bogus", "extra", "--bests")
  scenarios.run(main.main, autostart: false, () => {
    refusal = run_command(arguments)
    expect refusal.exit_code == 2 and refusal.stdout == ""
    expect refusal.stderr.lines() is [line] and line.starts_with("holi: ")
  })
}
