// These tests run the real main on a simulated machine.
import server/scenarios { CommandResult, run_command }
import ./command { named_csv, report_on }
import ./samples { ann_v_bob, rematch }
import ./shorthand

const one_deal = """
  time,player,points
  2027-01-07 20:00:00,Ann,2
  2027-01-07 20:00:09,Bob,2
  2027-01-07 20:00:20,Bob,1
  2027-01-07 20:00:33,Ann,8
  2027-01-07 20:00:44,Bob,12
  2027-01-07 20:00:57,Bob,4
  """

fn with_tool(scene: fn()) {
  files = [("deal.csv", one_deal), ("bad.csv", "time,player,points\nnoon,Ann,2\n")]
  scenarios.run(main, autostart: false, files: files.map(x => (x.0, x.1.bytes)), scene)
}

test "a log is read from a file or from standard input" with scenarios {
  with_tool(() => {
    stdout = run_command("deal.csv").stdout
    expect stdout.starts_with("Game 1: Ann v Bob, 2027-01-07 20:00:00 (deal.csv)\n")
    expect run_command(each("", "-"), input: one_deal)
      == CommandResult { stdout: stdout.replace("deal.csv", "standard input") }
    expect run_command("", input: "") == CommandResult { stdout: "No pegs were moved.\n" }
  })
}

test "games are numbered across logs" with scenarios {
  with_tool(() => {
    expect run_command("deal.csv deal.csv").stdout.contains("\nGame 2: Ann v Bob")
  })
}

test "a name can't send commands to the terminal" with scenarios {
  with_tool(() => {
    input = one_deal.replace("Ann", "A\u{1b}[2J") + "\n2027-01-07 20:02:00,A\u{1b}[2J,121"
    stdout = run_command("", input: input).stdout
    expect stdout.contains("[2J won") and not stdout.contains("\u{1b}")
  })
}

test "a mistake in any log prints nothing but the mistake" with scenarios {
  with_tool(() => {
    stderr = "pegboard: bad.csv, line 2: expected a time such as 2027-01-07 20:15:04\n"
    expect run_command("deal.csv bad.csv") == CommandResult { exit_code: 1, stderr }
    expect run_command("x")
      == CommandResult { exit_code: 2, stderr: "pegboard: \"x\": no such file or folder\n" }
  })
}

test "a move that's too long is refused with the limits" with scenarios {
  with_tool(() => {
    stderr =
      "pegboard: standard input, line 3: expected a whole number of points from -200 to 121\n"
    expect run_command("", input: shorthand.csv_of("A2 B-201"))
      == CommandResult { exit_code: 1, stderr }
  })
}

test "--certainty sets how sure a deal has to be" with scenarios {
  with_tool(() => {
    input = shorthand.csv_of("A2 B2 B1 A8 B4 3s B2 60s B2 A2 A1 B7 A9 A4")
    expect run_command("", input: input).stdout.contains("Deal 1 has several plausible readings")
    expect not run_command("--certainty 40", input: input).stdout.contains("plausible")
    expect run_command("--certainty {each(0, 100)} deal.csv").exit_code == 2
  })
}

test "the averages come last, and cover every log" with scenarios {
  with_tool(() => {
    expect run_command("deal.csv deal.csv").stdout.ends_with("""
      Averages

      Player  Games  Won  Deals  In doubt  Play   Hand  Crib
      Ann         2    0      2         0  2.00   8.00     -
      Bob         2    0      2         0  3.00  12.00  4.00

      """)
  })
}

test "--moves says what every move was for" with scenarios {
  with_tool(() => {
    expect run_command("--moves deal.csv").stdout.contains("""
      Moves:
        line 2  20:00:00  Ann   +2  play in deal 1
        line 3  20:00:09  Bob   +2  play in deal 1
        line 4  20:00:20  Bob   +1  play in deal 1
        line 5  20:00:33  Ann   +8  nondealer's hand in deal 1
        line 6  20:00:44  Bob  +12  dealer's hand in deal 1
        line 7  20:00:57  Bob   +4  crib in deal 1
      """)
  })
}

test "--moves lists corrections and moves that are struck out among the scores" with scenarios {
  log_text = "A2 B1 A10 4s A-2 B6 B4 60s B2 A1 A8 3s A-8 2s B8 A6 A4"
  expect report_on(log_text, "--moves --certainty 50") == """
    {ann_v_bob}
       1  2-7    Bob     |     2     8           10  |     1     6     4     11
       2  8-14   Ann     |     1     6     4     21  |     2     8           21

    Unfinished at 21 to 21.

    Moves:
      line 2   20:00:00  Ann   +2  play in deal 1
      line 3   20:00:10  Bob   +1  play in deal 1
      line 4   20:00:20  Ann  +10  nondealer's hand in deal 1
      line 5   20:00:24  Ann   -2  corrects the nondealer's hand in deal 1
      line 6   20:00:34  Bob   +6  dealer's hand in deal 1
      line 7   20:00:44  Bob   +4  crib in deal 1
      line 8   20:01:44  Bob   +2  play in deal 2
      line 9   20:01:54  Ann   +1  play in deal 2
      line 10  20:02:04  Ann   +8  taken back on line 11
      line 11  20:02:07  Ann   -8  takes back line 10
      line 12  20:02:09  Bob   +8  nondealer's hand in deal 2
      line 13  20:02:19  Ann   +6  dealer's hand in deal 2
      line 14  20:02:29  Ann   +4  crib in deal 2

    Averages

    Player  Games  Won  Deals  In doubt  Play  Hand  Crib
    Ann         1    0      2         0  1.50  7.00  4.00
    Bob         1    0      2         0  1.50  7.00  4.00

    """
}

test "a game survives odd columns, odd capitals, a move of 0 and a change of the clocks"
    with scenarios {
  input = """
    Points,board,Player,Time
    2,3,Ann,2027-10-31T01:59:40+01:00
    1,3,Bob,2027-10-31T01:59:50+01:00
    0,3,Cy,2027-10-31T01:59:55+01:00
    8,3,ANN,2027-10-31T01:00:00Z
    6,3,bob,2027-10-31T01:00:10Z
    4,3,Bob,2027-10-31T01:00:20Z
    """
  stdout = """
    Game 1: Ann v Bob, 2027-10-31 01:59:40 (standard input): Unfinished at 10 to 11.

    Averages

    Player  Games  Won  Deals  In doubt  Play  Hand  Crib
    Ann         1    0      1         0  2.00  8.00     -
    Bob         1    0      1         0  1.00  6.00  4.00

    """
  with_tool(() => {
    expect run_command("--results --certainty 50", input: input) == CommandResult { stdout }
  })
}

test "times are printed as the clock on the wall showed them" with scenarios {
  with_tool(() => {
    stdout =
      run_command("--moves", input: "time,player,points\n2027-07-01T00:30:00+01:00,Ann,2").stdout
    expect stdout.starts_with("Game 1: Ann v (opponent), 2027-07-01 00:30:00 ")
    expect stdout.contains("line 2  00:30:00  Ann  +2")
  })
}

test "--help describes each option" with scenarios {
  with_tool(() => {
    help = run_command("--help").stdout.lines().map(line => line.words().list().join(" "))
    expect help.has("--moves say what every move was for")
    expect help.has("--results print only each game's result, and the averages")
    expect help.any(line => line.starts_with("--certainty PERCENT question any reading"))
    expect help.any(line => line.ends_with("(90 by default)"))
  })
}

test "--results prints nothing if a later log has a mistake" with scenarios {
  with_tool(() => {
    scenarios.write_file("a.csv", named_csv(rematch))
    scenarios.write_file("b.csv", named_csv("A2 B1 A8 B30:hand"))
    (name, message) = each(
      ("b.csv", "line 5: no legal reading of the game obeys this mark along with any others"),
      ("bad.csv", "line 2: expected a time such as 2027-01-07 20:15:04"),
    )
    expect run_command("--results a.csv {name}")
      == CommandResult { exit_code: 1, stderr: "pegboard: {name}, {message}\n" }
  })
}

test "--results with --moves is a wrong option" with scenarios {
  with_tool(() => {
    options = each("--results --moves", "--moves --results", "--results bad.csv --moves")
    stderr = "pegboard: --results can't be used with --moves (see --help)\n"
    expect run_command(options, input: named_csv(rematch)) == CommandResult { exit_code: 2, stderr }
  })
}
