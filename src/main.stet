// pegboard [LOG...]
//
// Reconstructs cribbage deals from the logs of electronic boards.
import cli
import io
import system
import ./log

// Reconstructs cribbage deals from boards' logs, which are CSV with the columns time, player and
// points. Reads standard input if no log is named.
data Options { logs: List<cli.FileOrDash> }

Options is cli.Cli { logs as "LOG" }

data Failure { exit_code: u8, message: Text }

fn read_log(name: Str, path: Path?) -> List<log.Row> {
  bytes = io.reader_or_stdin(path).read_all() catch e {
    fail Failure { exit_code: 2, message: "{e}" }
  }

  log.parse(bytes) catch e {
    fail Failure { exit_code: 1, message: "{name}, line {e.line}: {e.problem.message()}" }
  }
}

fn run(options: Options) {
  var rows = List<log.Row>()
  if options.logs.is_empty() { rows.append(read_log("standard input", none)) }
  for file in options.logs {
    name = if file.file() is some(named) { named.text() } else { "standard input" }
    rows.append(read_log(name, file.path()))
  }

  io.with_stdout(add => add("{rows.size} moves\n")) catch e {
    fail Failure { exit_code: 3, message: "the output is incomplete: {e}" }
  }
}

fn main() -> u8 {
  options = cli.read<Options>("pegboard") catch e { return cli.report(e) }
  run(options) catch e {
    return io.report(e.exit_code, "pegboard: {system.unquoted_line(e.message)}")
  }

  0
}
