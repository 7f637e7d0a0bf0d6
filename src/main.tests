// These tests run the real main on a simulated machine.
import server/scenarios { CommandResult, run_command }

fn with_game(scene: fn()) { scenarios.run(main, autostart: false, scene) }

test "the options choose the job, and the end of the input ends the game" with scenarios {
  with_game(() => {
    expect run_command("--job 7 --difficulty hard")
      == CommandResult { stdout: "{Session.new(7, :hard).opening()}\n\n" }
    expect run_command("").stdout.contains("(medium)")
  })
}

test "each line gets its reply, until quit" with scenarios {
  with_game(() => {
    opening = Session.new(7, :medium).opening()
    expect run_command("-j 7", input: "\r\nkick\r\nquit\ntilt\n") == CommandResult {
      stdout: "{opening}\n\nThat isn't a command. Type help for the list.\n\nYou hang up your apron.\n\n",
    }
  })
}

test "--help lists the options, and starts no game" with scenarios {
  with_game(() => {
    expect run_command("--help", input: "look\n") == CommandResult {
      stdout: """
        usage: one-screw [options]
        A puzzle: find where the leftover screw belongs, taking off as few parts as you can.
          -d, --difficulty NAME  how large the machine is (one of easy, medium, hard) (medium by default)
          -j, --job NUMBER       play this job, instead of a random one
          -h, --help

        """,
    }
  })
}

test "a wrong option is refused" with scenarios {
  with_game(() => {
    for arguments in ["--job x", "--difficulty silly", "extra"] {
      refused = run_command(arguments)
      expect refused.exit_code == 2 and refused.stdout == ""
    }

    expect run_command("--difficulty silly").stderr.contains("difficulty")
  })
}

test "a lucky player beats the mechanic" with scenarios {
  with_game(() => {
    played = run_command("--job 5 --difficulty easy", input: "off B\nrock\nfit E1\nclose\n")
    expect played.stdout.contains("E gasket      thud   .     E1    E2     B cup shelf\n")
    expect played.stdout.contains("You rock the coffee machine. THUD! Something rubber is loose.\n")
    expect played.stdout.contains("You beat the mechanic by 1 part.")
  })
}

const welcome: Str = embed "transcripts/welcome.txt"
const refusals: Str = embed "transcripts/refusals.txt"
const parts_off: Str = embed "transcripts/parts_off.txt"
const putting_back: Str = embed "transcripts/putting_back.txt"
const other_words: Str = embed "transcripts/other_words.txt"
const mistyped: Str = embed "transcripts/mistyped.txt"
const without_close: Str = embed "transcripts/without_close.txt"
const last_number: Str = embed "transcripts/last_number.txt"

// A transcript is all that a game prints after the welcome, with each typed line shown after "> ".
fn expect_transcript(arguments: Str, transcript: Str) {
  var input = "", stdout = "{welcome}"
  for line in transcript.lines() {
    if line.strip_prefix("> ") is some(typed) {
      input.add("{typed}\n")
    } else {
      stdout.add("{line}\n")
    }
  }

  with_game(() => {
    expect run_command(arguments, input) == CommandResult { stdout }
  })
}

test "a job with every kind of refusal" with scenarios {
  expect_transcript("--job 5 --difficulty easy", refusals)
}

test "look and notes show the parts that are off" with scenarios {
  expect_transcript("--job 2 --difficulty medium", parts_off)
}

test "hints put the loose part back, after the one under it" with scenarios {
  expect_transcript("--job 5 --difficulty medium", putting_back)
}

test "a job played with the other words for commands" with scenarios {
  expect_transcript("--job 5 --difficulty easy", other_words)
}

test "mistyped names change nothing, and no line is answered after quit" with scenarios {
  expect_transcript("--job 5 --difficulty easy", mistyped)
}

test "a job can be finished without close" with scenarios {
  expect_transcript("-j 2", without_close)
}

test "the job after the last number is the first" with scenarios {
  expect_transcript("-j 9223372036854775807 -d easy", last_number)
}

const readme: Str = embed "../README.md"

// Its indented lines are a command and then that game's transcript.
test "the job in README.md runs as shown" with scenarios {
  example = readme.split_text("\n\n").filter(block => block.starts_with("    "))
  arguments = example[0].strip_prefix("    $ tmp/main ") else panic("the command comes first")
  transcript = example[1..].join("\n\n").trim_start().replace("\n    ", "\n")
  expect_transcript(arguments, "{transcript}\n\n")
}
