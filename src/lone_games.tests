import random
import server/scenarios
import ./command { report_on }
import ./samples { averages_of_win, sheet_of_win, win }
import ./shorthand { describe, games_of }

test "moves that would be a game with nobody stay with the old one, and aren't in doubt" {
  pause = each("30s", "35s", "45s", "119s")
  (next, expected) = each(
    ("", ""),
    ("60s C2 D1", " | C2 D1"),
    ("1h A2 B1", " | A2 B1"),
    ("2h A-7", " [A-7]"),
    ("60s C-30 D-9 C2 D1", " [C-30] [D-9] | C2 D1"),
    ("3m B4", " | B4"),
  )
  won = "A119 B9 A4 {pause} B2 B1 {next}"
  expect describe(won) == "A119 B9 A4 A won (B2) (B1){expected}"
  expect games_of(won)[0].choice is none
}

test "the rule on a game with nobody only moves a guess" {
  won = "A119 B9 A4 A won"
  expect describe("A119 B9 A4 2m B2 60s C2 D1") == "{won} | B2 | C2 D1"
  expect describe("A119 B9 A4:game_over 60s B2") == "{won} | B2"
  expect describe("A119 B9 A4 60s B2:B_concedes") == "{won} | B2 B conceded"
  expect describe("A119 B9 A4 60s {"B1 ".repeat(21)}") == "{won} {"(B1) ".repeat(20)}| B1"

  // Somebody else may peg much later, or be a third player.
  expect describe("A119 B9 A4 60s B2 5m A1") == "{won} | B2 A1"
  expect describe("A119 B9 A4 60s B2 60s C2 B1") == "{won} | B2 C2 B1"
  expect describe("A119 B9 A4 60s B2 61s A2 C1 A8") == "{won} (B2) | A2 C1 A8"

  // A correction isn't pegging, whichever way it's made.
  expect describe("A119 B9 A4 60s B2 A-1") == "A119 B9 A4 A-1 A won (B2)"
  expect describe("A119 B9 A4 60s B2 A-4 A3") == "A119 B9 A4 A-4 A3 A won (B2)"
  expect describe("A2 B1 A8 61s B12 60s C-10 D-13 C2 D1") == "A2 B1 A8 B12 [C-10] [D-13] | C2 D1"
}

test "a slow last count doesn't become a game when a new pair takes the board" with scenarios {
  logs: List<Text> = ["A2 B1 A8 B6 61s B12 60s C2 D1 C8 D6 D4", "{win} 45s B2 40s C2 D1 C8 D6 D4"]
  expect report_on(logs.join(" / "), "--results") == """
    Game 1: Ann v Bob, 2027-01-07 20:00:00 (a.csv): Unfinished at 10 to 19.
    Game 2: Cy v Dee, 2027-01-07 20:02:31 (a.csv): Unfinished at 10 to 11.
    Game 3: Ann v Bob, 2027-01-07 20:00:00 (b.csv): Ann won, 124 to 55.
    Game 4: Cy v Dee, 2027-01-07 20:08:25 (b.csv): Unfinished at 10 to 11.

    Averages

    Player  Games  Won  Deals  In doubt  Play   Hand   Crib
    Ann         2    1      6         0  1.67  17.33  10.00
    Bob         2    0      6         0  1.33   8.80   7.33
    Cy          2    0      2         0  2.00   8.00      -
    Dee         2    0      2         0  1.00   6.00   4.00

    """
}

test "a slow last count doesn't become a game when the log ends" with scenarios {
  expect report_on("{win} 39s B2") == """
    {sheet_of_win}

    Corrections and other moves:
      line 25  20:07:39  Bob  +2  not scored, as the game had ended

    {averages_of_win}

    """
}

test "a lone move that's conceded is a game, which an unnamed opponent wins" with scenarios {
  expect report_on("{win} 60s B2:Bob_concedes", "--results --certainty 1") == """
    Game 1: Ann v Bob, 2027-01-07 20:00:00 (standard input): Ann won, 124 to 55.
    Game 2: Bob v (opponent), 2027-01-07 20:08:00 (standard input): (opponent) won, 0 to 2. Bob conceded.

    Averages

    Player  Games  Won  Deals  In doubt  Play   Hand   Crib
    Ann         1    1      5         0  1.60  19.20  10.00
    Bob         2    0      6         0  1.40   9.50   5.00

    """
}

// Returns a won or unfinished game, and then short runs of moves by any of five players. No pause
// is as long as two minutes, and there are under 20 moves, so only a reset forces a cut.
fn changing_players(edit rng: random.Rng) -> Text {
  var words: List<Text> = [["A119 B9 A4", "A2 B1 A8"][rng.below(2)]]
  for _ in 0..1 + rng.below(5) {
    player = ["A", "A", "B", "B", "C", "C", "D", "E"][rng.below(8)]
    for _ in 0..1 + rng.below(3) {
      pause = ["0s", "5s", "10s", "30s", "45s", "60s", "119s"][rng.below(7)]
      words.push("{pause} {player}{[-2, 1, 2, 2, 2, 4, 12][rng.below(7)]}")
    }
  }

  words.join(" ")
}

test "a guessed cut never gives one of the old players a game with nobody" (seed: u32) {
  var rng = random.new(seed)
  for _ in 0..50 {
    log_text = changing_players(edit rng)
    found = games_of(log_text)
    for at in 1..found.size {
      (before, game) = (found[at - 1], found[at])
      if before.home.is_empty() and before.players.has(game.players[0]) {
        has_opponent = (game.moves + game.unscored).any(move => move.seat == 1 and move.points > 0)
        expect "{log_text}: {has_opponent}" == "{log_text}: true"
      }
    }
  }
}
