// These tests run the real main on a simulated machine.
import server/scenarios { CommandResult, run_command }

fn with_game(scene: fn()) { scenarios.run(main, autostart: false, scene) }

test "the options choose the job, and the end of the input ends the game" with scenarios {
  with_game(() => {
    expect run_command("--job 7 --difficulty hard")
      == CommandResult { stdout: "{Session.new(7, :hard).opening()}\n\n" }
    expect run_command("").stdout.contains("(medium)")
  })
}

test "each line gets its reply, until quit" with scenarios {
  with_game(() => {
    opening = Session.new(7, :medium).opening()
    expect run_command("-j 7", input: "\r\nkick\r\nquit\ntilt\n") == CommandResult {
      stdout: "{opening}\n\nThat isn't a command. Type help for the list.\n\nYou hang up your apron.\n\n",
    }
  })
}

test "--help lists the options, and starts no game" with scenarios {
  with_game(() => {
    expect run_command("--help", input: "look\n") == CommandResult {
      stdout: """
        usage: one-screw [options]
        A puzzle: find where the leftover screw belongs, taking off as few parts as you can.
          -d, --difficulty NAME  how large the machine is (one of easy, medium, hard) (medium by default)
          -j, --job NUMBER       play this job, instead of a random one
          -h, --help

        """,
    }
  })
}

test "a wrong option is refused" with scenarios {
  with_game(() => {
    for arguments in ["--job x", "--difficulty silly", "extra"] {
      refused = run_command(arguments)
      expect refused.exit_code == 2 and refused.stdout == ""
    }
  })
}

test "the job in README.md" with scenarios {
  with_game(() => {
    played = run_command("--job 5 --difficulty easy", input: "off B\nrock\nfit E1\nclose\n")
    expect played.stdout.contains("E gasket      thud   .     E1    E2     B cup shelf\n")
    expect played.stdout.contains("You rock the coffee machine. THUD! Something rubber is loose.\n")
    expect played.stdout.contains("You beat the mechanic by 1 part.")
  })
}
