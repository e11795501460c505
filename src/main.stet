// pegboard [LOG...]
//
// Reconstructs cribbage deals from the logs of electronic boards.
import cli
import io
import system
import ./averages { League }
import ./doubts { Certainty }
import ./games { Game }
import ./log
import ./reconstruct { reconstruct, usual_certainty }
import ./report

// Reconstructs cribbage deals from boards' logs, which are CSV with the columns time, player and
// points, and perhaps known. Reads standard input if no log is named.
data Options {
  logs: List<cli.FileOrDash>,
  moves: Bool,                             // say what every move was for
  results: Bool,                           // print only each game's result, and the averages
  certainty: Certainty = usual_certainty,  // question any reading that's less sure than this
} where not (results and moves), "--results can't be used with --moves"

Options is cli.Cli { logs as "LOG", certainty as "--certainty PERCENT" }

data Failure { exit_code: u8, message: Text }

// `outside` has the moves of a log with no games, which only send pegs home.
data Board { log_name: Text, games: List<Game>, outside: List<log.Row> }

// Reads standard input if there's no file.
fn read_board(file: cli.File?) -> Board {
  log_name = file?.text() else "standard input"
  bytes = io.reader_or_stdin(file?.path()).read_all() catch e {
    fail Failure { exit_code: 2, message: "{e}" }
  }

  rows = log.parse(bytes) catch e { fail mistake(log_name, e) }
  found = games.split(rows) catch e { fail mistake(log_name, e) }
  outside: List<log.Row> = if found.is_empty() { rows } else { [] }
  Board { log_name, games: found, outside }
}

fn mistake(log_name: Str, bad: log.BadLine) -> Failure {
  Failure { exit_code: 1, message: "{log_name}, line {bad.line}: {bad.problem.message()}" }
}

fn whole_report(boards: [Board], options: Options) -> Text {
  var text = "", league = League.new(), number = 0
  for board in boards {
    if not board.outside.is_empty() and not options.results {
      text.add("{report.only_sent_home(board.log_name, board.outside)}\n")
    }

    for game in board.games {
      number += 1
      found = reconstruct(game, options.certainty) catch e { fail mistake(board.log_name, e) }
      league.add(found.sheet, found.doubts.sum(doubt => doubt.chosen.deals.size))
      heading = report.heading(number, board.log_name, game)
      if options.results {
        text.add("{heading}: {report.ending(found)}")
      } else {
        text.add("{heading}\n\n{report.score_sheet(found, options.moves)}\n")
        for doubt in found.doubts { text.add("{report.doubt(found.sheet, doubt)}\n") }
      }
    }
  }

  if number == 0 { return text + "No pegs were moved.\n" }
  if options.results { text.add("\n") }
  text + report.averages_table(league.standings())
}

fn run(options: Options) {
  var boards = List<Board>()
  if options.logs.is_empty() { boards.push(read_board(none)) }
  for file in options.logs { boards.push(read_board(file.file())) }

  // Every game is read first, so that a mistake in one doesn't leave half a report.
  text = whole_report(boards, options)
  io.with_stdout(add => add(text)) catch e {
    fail Failure { exit_code: 3, message: "the output is incomplete: {e}" }
  }
}

fn main() -> u8 {
  options = cli.read<Options>("pegboard") catch e { return cli.report(e) }
  run(options) catch e {
    return io.report(e.exit_code, "pegboard: {system.unquoted_line(e.message)}")
  }

  0
}
