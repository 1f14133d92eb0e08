// whose-turn DAY
import cli
import io
import system
import ./day_file

// Reads a day at a nail salon.
data Options { day: cli.File }

Options is cli.Cli { day as "DAY" }

type Failure { exit_code: u8, message: Text }

fn run(options: Options) {
  text = io.read_text(options.day.path()) catch e { fail Failure { exit_code: 2, message: "{e}" } }
  day = day_file.parse(text) catch e {
    fail Failure { exit_code: 1, message: "line {e.line}: {e.message}" }
  }

  output = "{day.visits.size.with_noun("customer", "customers")}\n"
  io.with_stdout(add => add(output)) catch e {
    fail Failure { exit_code: 3, message: "the output is incomplete: {e}" }
  }
}

fn main() -> u8 {
  options = cli.read<Options>("whose-turn") catch e { return cli.report(e) }
  run(options) catch failure {
    return io.report(failure.exit_code, "whose-turn: {system.unquoted_line(failure.message)}")
  }

  0
}
