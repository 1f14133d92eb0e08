// whose-turn [--sheet] [--protect N [--last-call]] DAY
import cli
import io
import system
import ./day { Minutes }
import ./day_file { BadLine }
import ./lost_time
import ./old_book { WrongAnswer }
import ./replay
import ./report
import ./sheet
import ./takings
import ./time_off { Protection }

// Replays a nail salon's day through the old turn book and the new one, and explains each turn that
// differs.
data Options {
  day: cli.File,
  sheet: Bool,        // list every customer and the closing counts, in place of the explanations
  protect: Minutes?,  // honor time off in the new book, which a walk-in may overrun by N minutes
  last_call: Bool,    // with --protect, move a break for a customer who is about to leave
} where protect is not none or not last_call, "--last-call needs --protect"

Options is cli.Cli { day as "DAY", protect as "--protect N" }

type Failure { exit_code: u8, message: Text }

fn output_for(text: Str, options: Options) -> Text {
  day = day_file.parse(text)
  protection =
    options.protect.map(leeway => Protection { leeway, gives_last_calls: options.last_call })
  played = replay.play(day, protection)
  if options.sheet { return sheet.both_books(day, played) }
  report.comparison(day, takings.turns(day, played), lost_time.of_salon(day, played))
}

fn run(options: Options) {
  text = io.read_text(options.day.path()) catch e { fail Failure { exit_code: 2, message: "{e}" } }
  output = output_for(text, options) catch e {
    fail match e {
      BadLine(bad) => Failure { exit_code: 1, message: "line {bad.line}: {bad.message}" }
      WrongAnswer(wrong) => Failure {
        exit_code: 4,
        message: "the old book is wrong: {wrong.message}",
      }
    }
  }

  io.with_stdout(add => add(output)) catch e {
    fail Failure { exit_code: 3, message: "the output is incomplete: {e}" }
  }
}

fn main() -> u8 {
  options = cli.read<Options>("whose-turn") catch e { return cli.report(e) }
  run(options) catch failure {
    return io.report(failure.exit_code, "whose-turn: {system.unquoted_line(failure.message)}")
  }

  0
}
