// The option --results, which is rule 11. main.tests has the command lines that are refused.
import server/scenarios { CommandResult }
import ./command { report_on, run_on }
import ./doubts { Certainty }
import ./pegging { Habits }
import ./reconstruct { usual_certainty }
import ./samples { at_116_to_55, averages_of_win, averages_of_win_and_rematch, rematch, win }
import ./wild_logs { wild_log, with_wild_marks }

test "--results prints a game's result on one line, and then the averages" with scenarios {
  expect report_on("{win}", "--results") == """
    Game 1: Ann v Bob, 2027-01-07 20:00:00 (standard input): Ann won, 124 to 55.

    {averages_of_win}

    """
}

test "--results numbers won, conceded and unfinished games across logs" with scenarios {
  first = "{win} 2m {at_116_to_55}:Bob_concedes"
  expect report_on("{first} / {rematch.replace("A", "C").replace("B", "D")}", "--results") == """
    Game 1: Ann v Bob, 2027-01-07 20:00:00 (a.csv): Ann won, 124 to 55.
    Game 2: Ann v Bob, 2027-01-07 20:09:00 (a.csv): Ann won, 116 to 55. Bob conceded.
    Game 3: Cy v Dee, 2027-01-07 20:00:00 (b.csv): Unfinished at 21 to 21.

    Averages

    Player  Games  Won  Deals  In doubt  Play   Hand   Crib
    Ann         2    2     10         0  1.56  20.44  10.00
    Bob         2    0     10         0  1.44   9.50   5.00
    Cy          1    0      2         0  1.50   7.00   4.00
    Dee         1    0      2         0  1.50   7.00   4.00

    """
}

test "--results lists no corrections, counting out or reset" with scenarios {
  corrected = at_116_to_55.replace("B12", "B14 3s B-2")
  log_text = "{corrected} A8 B6 A-124 B-61 60s {rematch}"
  expect report_on(log_text, "--certainty 50 --results") == """
    Game 1: Ann v Bob, 2027-01-07 20:00:00 (standard input): Ann won, 124 to 55.
    Game 2: Ann v Bob, 2027-01-07 20:08:33 (standard input): Unfinished at 21 to 21.

    {averages_of_win_and_rematch}

    """
}

test "--results obeys marks" with scenarios {
  expect report_on("A2 B1 A8 B19:hand_12_crib_7 60s B2 A1 B8 A6 A4", "--results") == """
    Game 1: Ann v Bob, 2027-01-07 20:00:00 (standard input): Unfinished at 21 to 30.

    Averages

    Player  Games  Won  Deals  In doubt  Play   Hand  Crib
    Ann         1    0      2         0  1.50   7.00  4.00
    Bob         1    0      2         0  1.50  10.00  7.00

    """
}

test "--results says so if no pegs were moved" with scenarios {
  expect report_on("", "--results") == "No pegs were moved.\n"
}

test "--results doesn't pass off a guess at where the rematch begins as certain" with scenarios {
  first = "Game 1: Ann v Bob, 2027-01-07 20:00:00 (standard input): Ann won, 124 to 55.\n"
  guessed = "{win} 30s B2 40s {rematch}"
  expect report_on(guessed, "--results")
    .starts_with("{first}Line 25 may belong to this game or to the next.\nGame 2: ")

  // Once that's settled, or is sure enough, the game has just its one line.
  expect report_on("{win} 30s B2:game_over 40s {rematch}", "--results")
    .starts_with("{first}Game 2: ")
  expect report_on(guessed, "--results --certainty 40").starts_with("{first}Game 2: ")
}

// Cuts the results and the averages out of a full report, as the owner did by hand.
fn cut_out(full_report: Str) -> Text {
  var kept = ""
  for paragraph in full_report.split_text("\n\n") {
    if paragraph.starts_with("Game ") {
      kept.add("{paragraph}: ")
    } else if ["Ann won, ", "Bob won, ", "Cy won, ", "(opponent) won, ", "Unfinished at "].any(
      start => paragraph.starts_with(start)
    ) {
      kept.add("{paragraph}\n")
    } else if paragraph == "Averages" {
      kept.add("\nAverages\n\n")
    } else if paragraph.starts_with("Player ") {
      kept.add(paragraph)
    }
  }

  kept
}

// A log that's refused has to be refused in the same words.
fn compare_results(log_text: Str, certainty: Certainty) {
  full = run_on(log_text, "--certainty {certainty}")
  expect run_on(log_text, "--results --certainty {certainty}")
    == CommandResult { ..full, stdout: cut_out(full.stdout) }
}

test "--results agrees with the full report on any log" (seed: u32, certainty: Certainty)
    with scenarios {
  log_text = List.filled_by(3, part => wild_log(3 * Int(seed) + part)).join(" 2h ")
  compare_results(with_wild_marks(log_text, seed, 0.05), certainty)
}

test "--results agrees with the full report on a league night of real cards" with scenarios {
  games_played = List.filled_by(24, seed => {
    pegging.play_game(seed, Habits { counts_out: true }).shorthand
  })

  compare_results(games_played.join(" 40s A0 "), usual_certainty)
}
