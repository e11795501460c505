// These tests run the real main on a simulated machine.
import server/scenarios { CommandResult, run_command }
import ./shorthand

const one_deal = """
  time,player,points
  2027-01-07 20:00:00,Ann,2
  2027-01-07 20:00:09,Bob,2
  2027-01-07 20:00:20,Bob,1
  2027-01-07 20:00:33,Ann,8
  2027-01-07 20:00:44,Bob,12
  2027-01-07 20:00:57,Bob,4
  """

fn with_tool(scene: fn()) {
  files = [("deal.csv", one_deal), ("bad.csv", "time,player,points\nnoon,Ann,2\n")]
  scenarios.run(main, autostart: false, files: files.map(x => (x.0, x.1.bytes)), scene)
}

test "a log is read from a file or from standard input" with scenarios {
  with_tool(() => {
    stdout = run_command("deal.csv").stdout
    expect stdout.starts_with("Game 1: Ann v Bob, 2027-01-07 20:00:00 (deal.csv)\n")
    expect run_command(each("", "-"), input: one_deal)
      == CommandResult { stdout: stdout.replace("deal.csv", "standard input") }
    expect run_command("", input: "") == CommandResult { stdout: "No pegs were moved.\n" }
  })
}

test "games are numbered across logs" with scenarios {
  with_tool(() => {
    expect run_command("deal.csv deal.csv").stdout.contains("\nGame 2: Ann v Bob")
  })
}

test "a name can't send commands to the terminal" with scenarios {
  with_tool(() => {
    input = one_deal.replace("Ann", "A\u{1b}[2J") + "\n2027-01-07 20:02:00,A\u{1b}[2J,121"
    stdout = run_command("", input: input).stdout
    expect stdout.contains("[2J won") and not stdout.contains("\u{1b}")
  })
}

test "a mistake in any log prints nothing but the mistake" with scenarios {
  with_tool(() => {
    stderr = "pegboard: bad.csv, line 2: expected a time such as 2027-01-07 20:15:04\n"
    expect run_command("deal.csv bad.csv") == CommandResult { exit_code: 1, stderr }
    expect run_command("x")
      == CommandResult { exit_code: 2, stderr: "pegboard: \"x\": no such file or folder\n" }
  })
}

test "--certainty sets how sure a deal has to be" with scenarios {
  with_tool(() => {
    input = shorthand.csv_of("A2 B2 B1 A8 B4 3s B2 60s B2 A2 A1 B7 A9 A4")
    expect run_command("", input: input).stdout.contains("Deal 1 has several plausible readings")
    expect not run_command("--certainty 40", input: input).stdout.contains("plausible")
    expect run_command("--certainty {each(0, 100)} deal.csv").exit_code == 2
  })
}

test "the averages come last, and cover every log" with scenarios {
  with_tool(() => {
    expect run_command("deal.csv deal.csv").stdout.ends_with("""
      Averages

      Player  Games  Won  Deals  In doubt  Play   Hand  Crib
      Ann         2    0      2         0  2.00   8.00     -
      Bob         2    0      2         0  3.00  12.00  4.00

      """)
  })
}

test "--moves says what every move was for" with scenarios {
  with_tool(() => {
    expect run_command("--moves deal.csv").stdout.contains("""
      Moves:
        line 2  20:00:00  Ann   +2  play in deal 1
        line 3  20:00:09  Bob   +2  play in deal 1
        line 4  20:00:20  Bob   +1  play in deal 1
        line 5  20:00:33  Ann   +8  nondealer's hand in deal 1
        line 6  20:00:44  Bob  +12  dealer's hand in deal 1
        line 7  20:00:57  Bob   +4  crib in deal 1
      """)
  })
}

test "--help describes each option" with scenarios {
  with_tool(() => {
    help = run_command("--help").stdout.lines().map(line => line.words().list().join(" "))
    expect help.has("--moves say what every move was for")
    expect help.any(line => line.starts_with("--certainty PERCENT question any reading"))
  })
}
