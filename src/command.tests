// Runs the real main on a simulated machine, on logs in the shorthand of shorthand.tests.
import server/scenarios { CommandResult, run_command }
import ./audit
import ./doubts { Certainty }
import ./known { Known }
import ./log
import ./main
import ./printed { Report }
import ./reconstruct { usual_certainty }
import ./shorthand

// Returns a log in which A is Ann, B is Bob, C is Cy and D is Dee, in the marks too.
pub fn named_csv(log_text: Str) -> Text {
  var csv = shorthand.csv_of(log_text)
  for name in ["Ann", "Bob", "Cy", "Dee"] {
    csv = csv.replace(",{name[..1]},", ",{name},").replace(",{name[..1]} ", ",{name} ")
  }

  csv
}

// One log goes to standard input. Several, with / between them, are a.csv, b.csv and c.csv.
pub fn run_on(log_text: Str, options: Str = "") -> CommandResult {
  logs = log_text.split('/').map(named_csv)
  var result = CommandResult {}
  scenarios.run(main.main, autostart: false, () => {
    if logs is [input] {
      result = run_command(options, input: input)
    } else {
      names = ["a.csv", "b.csv", "c.csv"][..logs.size]
      for at, name in names { scenarios.write_file(name, logs[at]) }
      result = run_command("{options} {names.join(" ")}")
    }
  })

  result
}

// Returns what's printed for logs that have no mistake.
pub fn report_on(log_text: Str, options: Str = "") -> Text { output_of(run_on(log_text, options)) }

// Returns that report as it's read back from its text, with every move listed.
pub fn read_back(log_text: Str, options: Str = "") -> Report {
  printed.read(report_on(log_text, "--moves {options}"))
}

// Checks the report against the rules. Returns false if the log is refused instead, which has to be
// for a line that has a mark.
pub fn audit_or_refusal(log_text: Str, certainty: Certainty = usual_certainty) -> Bool {
  rows = log.parse(named_csv(log_text))
  result = run_on(log_text, "--moves --certainty {certainty}")
  if result.exit_code == 0 {
    audit.check(printed.read(output_of(result)), rows)
    return true
  }

  expect result.exit_code == 1 and result.stdout == ""
  expect rows.any(row => row.known != Known {} and result.stderr.contains(", line {row.line}: "))
  false
}

fn output_of(result: CommandResult) -> Text {
  expect result.exit_code == 0 and result.stderr == ""
  result.stdout
}
