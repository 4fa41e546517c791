// `--help` ends the program without returning from main, so it needs a simulated machine, and can't
// share the fakes in main.tests.
import server/scenarios { run_command }
import ./main

test "with no terminal, --help lists the option and a bad command line is refused" with scenarios {
  scenarios.run(main.main, autostart: false, () => {
    help = run_command("--help")
    expect help.exit_code == 0 and help.stdout.contains("--mirror N")
    for line in ["--mirror", "--bogus", "1"] { expect run_command(line).exit_code == 2 }
  })
}
