// Where the next game begins after a win, and when that's in doubt. This is part of rule 6.
import server/scenarios
import ./command { read_back, report_on }
import ./pegging
import ./samples { rematch, sheet_of_win, win }
import ./shorthand { describe, games_of, rows_of }

test describe {
  // Small scores after a middling pause open a rematch, and a large one is a count.
  "A119 B9 A2 29s B2 30s A1"         => "A119 B9 A2 A won | B2 A1"
  "A119 B9 A2 29s B12 30s A1 B2 A8"  => "A119 B9 A2 A won (B12) | A1 B2 A8"
  "A119 B9 A2 2s A2 30s B2 A1 B8 A6" => "A119 B9 A2 A won (A2) | B2 A1 B8 A6"
  "A119 B9 A2 25s B2 21s A1"         => "A119 B9 A2 A won | B2 A1"

  // What follows a win closely is counting out, and nothing is after two minutes.
  "A119 B9 A2 B2 A1 B8 A6"           => "A119 B9 A2 A won (B2) (A1) (B8) (A6)"
  "A119 B9 A2 119s B24"              => "A119 B9 A2 A won (B24)"
  "A119 B9 A2 2m B24"                => "A119 B9 A2 A won | B24"
}

test "counts that are pegged slowly after a win aren't a head start in the next game" {
  counting_out = each("31s B12 B4", "25s B12 21s B4")
  expect describe("A119 B9 A2 {counting_out} {each("60s", "3m")} B2 A1 B8")
    == "A119 B9 A2 A won (B12) (B4) | B2 A1 B8"
  expect describe("A119 B9 A2 {counting_out} 20s C2 B1 C8")
    == "A119 B9 A2 A won (B12) (B4) | C2 B1 C8"
}

test "games of real cards that follow each other closely are told apart" {
  played = List.filled_by(150, seed => pegging.play_game(seed, pegging.Habits {}))
  found = games_of(played.map(game => game.shorthand).join(" "))
  expect found.map(game => game.moves.size + game.unscored.size)
    == played.map(game => rows_of(game.shorthand).size)
}

test "a rematch begins where it really did, at any pace, whether or not the players count out" {
  habits = pegging.Habits { percent_pace: each(40, 100, 250), counts_out: each(false, true) }
  played = List.filled_by(201, seed => pegging.play_game(seed, habits).shorthand)
  var misplaced = 0
  for at in 1..played.size {
    starts = games_of("{played[at - 1]} {played[at]}").map(game => game.moves[0].line)
    if starts != [2, 2 + rows_of(played[at - 1]).size] { misplaced += 1 }
  }

  // What's counted out after a win early in the play can look just like a new game's first deal.
  expect misplaced <= if habits.counts_out { 6 } else { 1 }
}

test "most rematches that begin on the wrong line are in doubt, and few others are" {
  habits = pegging.Habits { counts_out: true }
  played = List.filled_by(1001, seed => pegging.play_game(seed, habits).shorthand)
  var wrong = 0, wrong_in_doubt = 0, right_in_doubt = 0
  for at in 1..played.size {
    found = games_of("{played[at - 1]} {played[at]}")
    is_in_doubt = found[0].choice is some(choice) and choice.is_doubtful(0.9)
    if found[1].moves[0].line != 2 + rows_of(played[at - 1]).size {
      wrong += 1
      if is_in_doubt { wrong_in_doubt += 1 }
    } else if is_in_doubt {
      right_in_doubt += 1
    }
  }

  expect wrong >= 5 and wrong_in_doubt >= wrong - 1 and right_in_doubt <= 150
}

test "a guess at where the rematch begins is pointed out" with scenarios {
  expect report_on("{win} 30s B2 40s {rematch}") == """
    {sheet_of_win}
    Line 25 may belong to this game or to the next.

    Game 2: Bob v Ann, 2027-01-07 20:07:30 (standard input)

                         |   Bob                     |   Ann
    Deal  Lines  Dealer  |  Play  Hand  Crib  Score  |  Play  Hand  Crib  Score
       1  25-30  Bob     |     3     6     4     13  |     2     8           10
       2  31-35  Ann     |     2     8           23  |     1     6     4     21

    Unfinished at 23 to 21.

    Averages

    Player  Games  Won  Deals  In doubt  Play   Hand  Crib
    Ann         2    1      7         0  1.57  15.71  8.00
    Bob         2    0      7         0  1.71   8.67  4.67

    """
}

test "a cut that one second would move isn't passed off as certain" with scenarios {
  (after_win, before_rematch) = each(("B2", 40), ("B4", 12), ("B2 A1 B2", 30), ("B6 B2", 12))
  sheets = List.filled_by(60, seconds => {
    log_text = "A119 B9 A2 {seconds}s {after_win} {before_rematch}s A2 B1 A8"
    read_back(log_text).sheets
  })

  starts = sheets.map(games => games[0].notes[games[0].notes.size - 1].line + 1)
  expect starts[0] != starts[59]
  for at in 1..60 {
    if starts[at - 1] == starts[at] { continue }
    (first, last) = (min(starts[at - 1], starts[at]), max(starts[at - 1], starts[at]) - 1)
    moves = if first == last { "Line {first}" } else { "Lines {first} to {last}" }
    for games in sheets[at - 1..=at] {
      expect games[0].outcome == "Ann won, 121 to 9."
      expect games[0].warning == "{moves} may belong to this game or to the next."
    }
  }
}

test "--certainty sets how sure a cut has to be" with scenarios {
  log_text = "{win} 30s B2 40s {rematch}"
  expect not report_on(log_text, "--certainty 40").contains("may belong")
  expect report_on(log_text, "--certainty 99").contains("\nLine 25 may belong")
}

test "a doubtful cut is reported whatever comes after it" with scenarios {
  // That may be nothing, a new player, or an idle hour, after which no move is in question.
  (after, lines) = each(
    ("A1", "Lines 5 to 6"),
    ("50s C2 B1 C8", "Line 5"),
    ("A1 2h B-1 A-1 A2 B1", "Lines 5 to 6"),
  )
  expect report_on("A119 B9 A2 40s B2 {after}", "--certainty 99")
    .contains("Ann won, 121 to 9.\n{lines} may belong to this game or to the next.\n")
}

test "a cut isn't in doubt after a pause of two minutes, or a reset" with scenarios {
  after = each("2m B2 40s", "30s B2 40s A-121 B-11")
  expect not report_on("A119 B9 A2 {after} {rematch}", "--certainty 99").contains("may belong")
}
