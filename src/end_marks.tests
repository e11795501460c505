// The marks that end a game, which are `game over` and a concession.
import server/scenarios { CommandResult }
import ./command { report_on, run_on }
import ./log { BadLine }
import ./samples {
  at_116_to_55, averages_of_win_and_rematch, rematch, sheet_of_116_to_55, sheet_of_rematch,
  sheet_of_win, win,
}
import ./shorthand { describe, games_of }

test "game over ends a game with that move" {
  expect describe("A2 B1:game_over A2 B1:game_over") == "A2 B1 | A2 B1"
  expect describe("A119 B9 A2:game_over 2s B12") == "A119 B9 A2 A won | B12"

  // What follows can't pull a win back, and a third player doesn't take the move away.
  expect describe("A119 B9 A4:game_over A-3") == "A119 B9 A4 A won [A-3]"
  expect describe("A119 B9 A4 3m B2:game_over A-3") == "A119 B9 A4 A won | B2 [A-3]"
  expect describe("A2 B1 5m A2:game_over C2") == "A2 B1 A2 | C2"
}

test "game over keeps counting out with the won game, within two minutes and 20 moves" {
  expect describe("A119 B9 A2 119s B2 A1:game_over B8") == "A119 B9 A2 A won (B2) (A1) | B8"
  expect describe("A119 B9 A2 2m B2 A1:game_over B8") == "A119 B9 A2 A won | B2 A1 | B8"
  expect describe("A119 B9 A2 60s B2 A1 C2:game_over") == "A119 B9 A2 A won | B2 A1 | C2"

  // A backward move isn't held to either limit.
  nineteen = "60s {"B1 A1 ".repeat(9)} B1"
  counted_out = "A119 B9 A2 A won {"(B1) (A1) ".repeat(9)}(B1) (A1)"
  expect describe("A119 B9 A2 {nineteen} A1:game_over B2") == "{counted_out} | B2"
  expect describe("A119 B9 A2 {nineteen} A1 5m B-1:game_over B2") == "{counted_out} (B-1) | B2"
  expect describe("A119 B9 A2 {nineteen} A1 B1:game_over").starts_with("A119 B9 A2 A won | B1 A1")
}

test "the pegs may go home straight after game over, or with it" {
  moves = each(
    "B2:game_over A-121 B-11",
    "B2 A-121:game_over B-11",
    "B2 A-121 B-11:game_over",
    "5m B2:game_over A-121 B-11",
  )
  expect describe("A119 B9 A2 {moves} A2") == "A119 B9 A2 A won (B2) [A-121] [B-11] | A2"
  expect describe("A30 B9:game_over 2h A-30 B-9 A2") == "A30 B9 [A-30] [B-9] | A2"

  // A later reset doesn't reach back past the mark.
  expect describe("A119 B9 A2 5m B2:game_over A1 A-122 B-11")
    == "A119 B9 A2 A won | B2 | A1 A-122 B-11"
}

test "game over settles where the rematch begins" with scenarios {
  log_text = "{win} 30s B2:game_over 40s {rematch}"
  expect not report_on(log_text, "--certainty 99").contains("may belong")
  expect report_on(log_text) == """
    {sheet_of_win}

    Corrections and other moves:
      line 25  20:07:30  Bob  +2  not scored, as the game had ended

    {sheet_of_rematch("20:08:10", first_line: 26)}

    {averages_of_win_and_rematch}

    """
}

test "a concession ends a game, on either player's move or as the pegs go home" {
  expect describe("A9 B1:b_concedes A2") == "A9 B1 B conceded | A2"
  expect describe("A9 B1:A_concedes;game_over A2") == "A9 B1 A conceded | A2"

  moves = each("B9:B_concedes A-30 B-9", "B9 A-30:B_concedes B-9", "B9 A-30 B-9:B_concedes")
  expect describe("A30 {moves} A2") == "A30 B9 B conceded [A-30] [B-9] | A2"

  // A peg that was pulled back in time hasn't won.
  expect describe("A119 B9 A4 A-3:B_concedes") == "A119 B9 A4 A-3 B conceded"
}

test "a concession is a win, in a game that's otherwise read as unfinished" with scenarios {
  expect report_on("{at_116_to_55}:Bob_concedes 60s {rematch}") == """
    {sheet_of_116_to_55}

    Ann won, 116 to 55. Bob conceded.

    {sheet_of_rematch("20:07:50", first_line: 24)}

    Averages

    Player  Games  Won  Deals  In doubt  Play   Hand  Crib
    Ann         2    1      7         0  1.50  17.00  8.00
    Bob         2    0      7         0  1.50   8.67  4.67

    """

  // The leader may be the one who concedes.
  stdout = report_on("{at_116_to_55}:Ann_concedes")
  expect stdout.contains("\nBob won, 55 to 116. Ann conceded.\n")
  expect stdout.contains("\nBob         1    1 ") and stdout.contains("\nAnn         1    0 ")
}

test "a concession draws nothing into the game before, and nor does a mark after it" {
  expect describe("A119 B9 A2 60s B2 A1:A_concedes B2{each("", ":game_over")}")
    == "A119 B9 A2 A won | B2 A1 A conceded | B2"

  // With no concession, the runner-up is that all of it was counting out.
  last_in_question =
    ["", ":A_concedes"].map(mark => { games_of("A119 B9 A2 30s B2 A1{mark}")[0].choice?.last_line })

  expect last_in_question == [6, 5]
}

test "only one of a game's players can concede it, and only if nobody has won" {
  (shorthand, line, problem) = each(
    ("A2 B1:C_concedes C2", 3, log.Problem.not_in_game),
    ("A2:B_concedes B1", 2, :not_in_game),
    ("A-30 B-9:B_concedes A2 B1", 3, :not_in_game),
    ("A30 B9:B_concedes A-30:A_concedes B-9", 4, :both_concede),
    ("A119 B9 A2:B_concedes", 4, :concedes_won_game),
    ("A119 B9 A4:B_concedes A-3", 4, :concedes_won_game),
    ("A119 B9 A2 B12:A_concedes", 5, :concedes_won_game),
    ("A119 B9 A2 A-121 B-9:B_concedes", 6, :concedes_won_game),
  )
  expect (describe(shorthand) catch e { "{e}" }) == "{BadLine { line, problem }}"
}

test "a concession on a peg that goes home before a log's first game is refused" with scenarios {
  stderr = "pegboard: standard input, line 3: a mark names somebody who isn't in this game\n"
  expect run_on("A-124 B-55:Bob_concedes 60s A2 B1 A8") == CommandResult { exit_code: 1, stderr }
}
