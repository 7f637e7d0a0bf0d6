// Reads the options, and passes each line of standard input to a Session.
import cli
import io
import ./factory { Difficulty }
import ./session { Session }

// A puzzle: find where the leftover screw belongs, taking off as few parts as you can.
data Options {
  difficulty: Difficulty = :medium,  // how large the machine is
  job: Int?,                         // play this job, instead of a random one
}

Options is cli.Cli { difficulty as "-d --difficulty", job as "-j --job NUMBER" }

// A random job's number is short enough to remember.
const random_jobs = 99_999

fn play(options: Options) {
  var session = Session.new(options.job else (1 + Random.below(random_jobs)), options.difficulty)
  io.write_stdout("{session.opening()}\n\n")

  var input = io.stdin()
  while not session.has_quit() {
    line = input.read_line() else return
    reply = session.respond(line.utf8_lossy())
    if not reply.is_empty() { io.write_stdout("{reply}\n\n") }
  }
}

fn run() -> u8 {
  // If cli printed the help itself, output that failed would exit with 101 and not 1.
  options = cli.read<Options>("one-screw", prints_help: false) catch e {
    if e.reason is not :help { return cli.report(e) }
    io.write_stdout(e.help.map(line => "{line}\n").join(""))
    return 0
  }

  play(options)
  0
}

fn main() -> u8 {
  run() catch e { io.report(1, "one-screw: {e}") }
}
