// What stays with a won game when the pegs go home. end_marks.tests has the same for `game over`.
import server/scenarios
import ./command { read_back, report_on }
import ./pegging { Habits }
import ./samples {
  averages_of_win, averages_of_win_and_rematch, rematch, sheet_of_rematch, sheet_of_win, win,
}
import ./shorthand { describe }
import ./wild_logs { ResetPause, reset_after }

test "counting out before the pegs go home may be slow, but has the other limits" {
  // Without the reset, this would be a rematch.
  expect describe("A121 B9 119s B2 A1 B8 A-122 B-19")
    == "A121 A won (B9) (B2) (A1) (B8) [A-122] [B-19]"
  expect describe("A119 B9 A2 {each("2m", "59m")} B2 5m A4 A-125 B-11")
    == "A119 B9 A2 A won (B2) (A4) [A-125] [B-11]"
  expect describe("A119 B9 A2 2m B2 A1 A-122 B-10") == "A119 B9 A2 A won | B2 A1 A-122 B-10"
  expect describe("A119 B9 A2 1h B2 A-121 B-11") == "A119 B9 A2 A won | B2 A-121 B-11"
  expect describe("A119 B9 A2 2m B2 1h B2 A-121 B-13") == "A119 B9 A2 A won | B2 | B2 A-121 B-13"
  expect describe("A119 B9 A2 60s B2 A1 C2 A-122 B-13")
    == "A119 B9 A2 A won | B2 A1 | C2 A-122 [B-13]"

  twenty = "{each("60s", "5m")} {"B1 A1 ".repeat(10)}"
  expect describe("A119 B9 A2 {twenty} B-1 A-131 B-18")
    == "A119 B9 A2 A won {"(B1) (A1) ".repeat(10)}(B-1) [A-131] [B-18]"
  expect describe("A119 B9 A2 {twenty} B1 A-131 B-20").starts_with("A119 B9 A2 A won | B1 A1")
}

test "the pegs may go home after counting out, and after an idle hour" with scenarios {
  expect report_on("{win} 50s B2 2h A-124 2s B-57") == """
    {sheet_of_win}

    Corrections and other moves:
      line 25  20:07:50  Bob    +2  not scored, as the game had ended
      line 26  22:07:50  Ann  -124  sends the peg home
      line 27  22:07:52  Bob   -57  sends the peg home

    {averages_of_win}

    """
}

test "counting out before the pegs go home stays with the won game, however slow" with scenarios {
  expect report_on("{win} 3m B6 A-124 2s B-61 60s {rematch}") == """
    {sheet_of_win}

    Corrections and other moves:
      line 25  20:10:00  Bob    +6  not scored, as the game had ended
      line 26  20:10:10  Ann  -124  sends the peg home
      line 27  20:10:12  Bob   -61  sends the peg home

    {sheet_of_rematch("20:11:12", first_line: 28)}

    {averages_of_win_and_rematch}

    """
}

fn check_counting_out(seed: Int, pause: ResetPause) {
  game = pegging.play_game(seed, Habits { counts_out: true }).shorthand
  reset = reset_after(game, ["A", "B"], pause.text).join(" ")
  [found] = read_back("{game} {reset}").sheets else panic("it's one game")
  alone = read_back(pegging.play_game(seed, Habits {}).shorthand).sheets[0]
  if shorthand.rows_of(game)[alone.notes.size - 1..] is [back, next, ..]
      and back.points < 0
      and next.player == back.player
      and next.time.at - back.time.at < 30s {
    put_back = found.notes[alone.notes.size]
    expect not put_back.is_unscored() and put_back.points == min(next.points, -back.points)
    expect found.outcome.cut(',').0 == alone.outcome.cut(',').0
    expect found.outcome.cut_last(' ').1 == alone.outcome.cut_last(' ').1
  } else {
    expect found.rows == alone.rows and found.outcome == alone.outcome
  }
}

test "nothing that's counted out before a reset is scored, unless it puts points back" (
  seed: u16,
  pause: ResetPause,
) with scenarios {
  check_counting_out(seed, pause)
}

test "in the rare games whose counting out puts points back, those are scored" with scenarios {
  check_counting_out(each(41, 204, 472), :brief)
}

test "a short rematch that's reset exactly isn't taken for counting out" {
  won = "A119 B9 A2 A won"
  expect describe("A119 B9 A2 {each("60s", "3m")} B2 A1 B28 A29 B-30 A-30")
    == "{won} | B2 A1 B28 A29 [B-30] [A-30]"
  expect describe("A119 B9 A2 B12 3m B30 A30 B-30 A-30") == "{won} (B12) | B30 A30 [B-30] [A-30]"
  expect describe("A119 B9 A2 3m B30 A30 B-30 A-121") == "{won} (B30) (A30) [B-30] [A-121]"
  expect describe("A119 B9 A2 60s B30 A30:game_over B-30 A-30") == "{won} (B30) (A30) [B-30] [A-30]"
}

test "a short rematch that's reset exactly has its own result" with scenarios {
  short_rematch = "A2 B1 A16 B12 B8 60s B2 A1 B8 A12 A4 A-35 B-31"
  expect report_on("{win} 60s {short_rematch}", "--results --certainty 50") == """
    Game 1: Ann v Bob, 2027-01-07 20:00:00 (standard input): Ann won, 124 to 55.
    Game 2: Ann v Bob, 2027-01-07 20:08:00 (standard input): Unfinished at 35 to 31.

    Averages

    Player  Games  Won  Deals  In doubt  Play   Hand  Crib
    Ann         2    1      7         0  1.57  17.71  8.00
    Bob         2    0      7         0  1.43   9.67  6.00

    """
}
