// pegboard [LOG...]
//
// Reconstructs cribbage deals from the logs of electronic boards.
import cli
import io
import system
import ./averages { League }
import ./doubts { Certainty }
import ./games { Board }
import ./log
import ./reconstruct { reconstruct, usual_certainty }
import ./report

// Reconstructs cribbage deals from boards' logs, which are CSV with the columns time, player and
// points, and perhaps known. Reads standard input if no log is named.
data Options {
  logs: List<cli.FileOrDash>,
  moves: Bool,                             // say what every move was for
  results: Bool,                           // print only each game's result, and the averages
  certainty: Certainty = usual_certainty,  // question any reading that's less sure than this
} where not (results and moves), "--results can't be used with --moves"

Options is cli.Cli { logs as "LOG", certainty as "--certainty PERCENT" }

data Failure { exit_code: u8, message: Text }

data NamedBoard { log_name: Text, board: Board }

// Reads standard input if there's no file.
fn read_board(file: cli.File?) -> NamedBoard {
  log_name = file?.text() else "standard input"
  bytes = io.reader_or_stdin(file?.path()).read_all() catch e {
    fail Failure { exit_code: 2, message: "{e}" }
  }

  rows = log.parse(bytes) catch e { fail mistake(log_name, e) }
  board = games.split(rows) catch e { fail mistake(log_name, e) }
  NamedBoard { log_name, board }
}

fn mistake(log_name: Str, bad: log.BadLine) -> Failure {
  Failure { exit_code: 1, message: "{log_name}, line {bad.line}: {bad.problem.message()}" }
}

fn whole_report(boards: [NamedBoard], options: Options) -> Text {
  var text = "", league = League.new(), number = 0
  for NamedBoard { log_name, board } in boards {
    if not board.home.is_empty() and not options.results {
      text.add("{report.only_sent_home(log_name, board.home)}\n")
    }

    for game in board.games {
      number += 1
      found = reconstruct(game, options.certainty) catch e { fail mistake(log_name, e) }
      league.add(found.sheet, found.doubts.sum(doubt => doubt.chosen.deals.size))
      heading = report.heading(number, log_name, game)
      if options.results {
        text.add("{heading}: {report.ending(found)}")
      } else {
        text.add("{heading}\n\n{report.score_sheet(found, options.moves)}\n")
        for doubt in found.doubts { text.add("{report.doubt(found.sheet, doubt)}\n") }
      }
    }
  }

  if number == 0 { return text + "No pegs were moved.\n" }
  if options.results { text.add("\n") }
  text + report.averages_table(league.standings())
}

fn run(options: Options) {
  var boards = List<NamedBoard>()
  if options.logs.is_empty() { boards.push(read_board(none)) }
  for file in options.logs { boards.push(read_board(file.file())) }

  // Every game is read first, so that a mistake in one doesn't leave half a report.
  text = whole_report(boards, options)
  io.with_stdout(add => add(text)) catch e {
    fail Failure { exit_code: 3, message: "the output is incomplete: {e}" }
  }
}

fn main() -> u8 {
  options = cli.read<Options>("pegboard") catch e { return cli.report(e) }
  run(options) catch e {
    return io.report(e.exit_code, "pegboard: {system.unquoted_line(e.message)}")
  }

  0
}
