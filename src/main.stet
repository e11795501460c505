// pegboard [LOG...]
//
// Reconstructs cribbage deals from the logs of electronic boards.
import cli
import io
import system
import ./games { Game }
import ./log

// Reconstructs cribbage deals from boards' logs, which are CSV with the columns time, player and
// points. Reads standard input if no log is named.
data Options { logs: List<cli.FileOrDash> }

Options is cli.Cli { logs as "LOG" }

data Failure { exit_code: u8, message: Text }

fn read_games(name: Str, path: Path?) -> List<Game> {
  bytes = io.reader_or_stdin(path).read_all() catch e {
    fail Failure { exit_code: 2, message: "{e}" }
  }

  rows = log.parse(bytes) catch e {
    fail Failure { exit_code: 1, message: "{name}, line {e.line}: {e.problem.message()}" }
  }

  games.split(rows)
}

fn run(options: Options) {
  var played = List<Game>()
  if options.logs.is_empty() { played.append(read_games("standard input", none)) }
  for file in options.logs {
    name = if file.file() is some(named) { named.text() } else { "standard input" }
    played.append(read_games(name, file.path()))
  }

  io.with_stdout(add => add("games: {played.size}\n")) catch e {
    fail Failure { exit_code: 3, message: "the output is incomplete: {e}" }
  }
}

fn main() -> u8 {
  options = cli.read<Options>("pegboard") catch e { return cli.report(e) }
  run(options) catch e {
    return io.report(e.exit_code, "pegboard: {system.unquoted_line(e.message)}")
  }

  0
}
