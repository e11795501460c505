// Going back and pegging again, which is rule 12. after_win.tests has putting points back.
import random
import server/scenarios
import ./command { report_on }
import ./samples { ann_v_bob, close_finish }
import ./shorthand { describe, game_of, games_of, rows_of }

// Lists the moves that may replace a score.
fn replacements(shorthand: Str) -> Text {
  game = game_of(shorthand)
  again = game.moves.filter(move => move.may_replace)
  again.map(move => "{game.name(move.seat)}{move.points}").join(" ")
}

test replacements {
  "A10 B6 A-10 A8 B4"  => "A8"
  "A10 B6 A-10 29s A8" => "A8"
  "A10 B6 A-10 30s A8" => ""
  "A10 B6 A-10 B4"     => ""

  // The wrong peg, put right in either order
  "B8 B6 B-8 A8 B4"    => "A8"
  "B8 B6 A8 B-8 B4"    => "A8"

  // Nothing is out of turn if it's put right at once, or if a count is only made smaller.
  "A10 A-10 A8"        => ""
  "B8 A8 B-8 B6"       => ""
  "A2 B6 A8 A-2"       => ""
}

test describe {
  // A peg that the very next move returns to 121 within 30 seconds hasn't been pulled back.
  "A119 B119 A4 B2 A-5 29s A3"    => "A119 B119 A4 A-5 A3 A won (B2)"
  "A119 B119 A4 B2 A-5 A9"        => "A119 B119 A4 A-5 A5 A won (B2) (A4)"
  "A119 B119 A4 B2 A-4 A3 A-3 A2" => "A119 B119 A4 A-4 A3 A-3 A2 A won (B2)"
  "A119 B9 A4 B2 A2 A-6 A3"       => "A119 B9 A4 A-4 A3 A won (B2) (A2) (A-2)"
  "A119 B119 A4 B2 A-5 30s A24"   => "A119 B119 A4 B2 A-5 B won (A24)"
  "A119 B119 A4 B2 A-5 A2 2s A2"  => "A119 B119 A4 B2 A-5 A2 B won (A2)"
  "A119 B119 A4 B2 A-5 B1 A4"     => "A119 B119 A4 B2 A-5 B won (B1) (A4)"
  "A119 B119 A4 B2 A-3 A-2 A4"    => "A119 B119 A4 B2 A-3 A-2 A2 B won (A2)"

  // If the opponent hasn't pegged in between, it's the second time that wins.
  "A119 B9 A4 A-4 A8"             => "A119 B9 A4 A-4 A8 A won"
  "A119 B9 A4 B-2 A-4 A8"         => "A119 B9 A4 B-2 A-4 A8 A won"
}

test "a move that returns the winner to 121 stays with the game, unless a mark has ended it" {
  expect describe("A119 B119 A4 B12 A-4 29s A2 B1 A8").starts_with("A119 B119 A4 A-4 A2 A won")
  expect describe("A119 B119 A4 B12 A-4:game_over A2") == "A119 B119 A4 B12 A-4 B won | A2"

  // It doesn't hold the game open, any more than going back 2 would.
  expect describe("A119 B9 A4 3m B2 A-4 A2 B8") == "A119 B9 A4 A won | B2 A-4 A2 B8"

  // Nor does pegging again hide a correction that follows, and pulls the peg back.
  expect describe("A119 B9 A4 3m B2 A-3 A2 A-2") == "A119 B9 A4 B2 A-3 A2 A-2"
  expect describe("A119 B119 A4 B12 A-2 29s A1 B1 A-2").contains("B won")
}

test "a winning hand that's pegged again still wins, if it's enough" with scenarios {
  logs = [7, 4].map(hand => "{close_finish} A8 B12 A-8 A{hand}")
  expect report_on(logs.join(" / "), "--results --certainty 1") == """
    Game 1: Ann v Bob, 2027-01-07 20:00:00 (a.csv): Ann won, 123 to 113.
    Game 2: Ann v Bob, 2027-01-07 20:00:00 (b.csv): Bob won, 125 to 120.

    Averages

    Player  Games  Won  Deals  In doubt  Play   Hand   Crib
    Ann         2    1     10         0  1.60  18.70  10.00
    Bob         2    1     10         0  1.40  22.67   5.00

    """
}

test "a winning hand that's pegged again is struck out, and the loser's count isn't scored"
    with scenarios {
  expect report_on("{close_finish} A8 B12 A-8 A7").contains("""
       5  22-27  Bob     |     2     7          123  |     1     -     -    113

    Ann won, 123 to 113.

    Corrections and other moves:
      line 24  20:07:00  Ann   +8  taken back on line 26
      line 25  20:07:10  Bob  +12  not scored, as the game had ended
      line 26  20:07:20  Ann   -8  takes back line 24
    """)
}

test "a winning hand may be pegged again as much as 29 seconds later" with scenarios {
  expect report_on("{close_finish} A8 B12 A-8 29s A7", "--certainty 1") == """
    {ann_v_bob}
       1  2-6    Bob     |     2    24           26  |     1    24     6     31
       2  7-11   Ann     |     1    24    12     63  |     2    24           57
       3  12-16  Bob     |     2    24           89  |     1    24     4     86
       4  17-21  Ann     |     1    16     8    114  |     2    24          112
       5  22-27  Bob     |     2     7          123  |     1     -     -    113

    Ann won, 123 to 113.

    Corrections and other moves:
      line 24  20:07:00  Ann   +8  taken back on line 26
      line 25  20:07:10  Bob  +12  not scored, as the game had ended
      line 26  20:07:20  Ann   -8  takes back line 24

    Averages

    Player  Games  Won  Deals  In doubt  Play   Hand   Crib
    Ann         1    1      5         0  1.60  19.00  10.00
    Bob         1    0      5         0  1.40  24.00   5.00

    """
}

// Returns up to three moves by A and B, with short or long pauses.
fn some_moves(edit rng: random.Rng, sizes: [Int]) -> Text {
  var words = List<Text>()
  for _ in 0..rng.below(4) {
    pause = ["2s", "10s", "45s", "3m"][rng.below(4)]
    words.push("{pause} {["A", "B"][rng.below(2)]}{sizes[rng.below(sizes.size)]}")
  }

  words.join(" ")
}

test "taking points off in one move, or by going back and pegging again, gives the same winner" (
  seed: u32,
) {
  var rng = random.new(seed)
  (forward, any_way) = ([1, 2, 4, 12], [-5, -1, 1, 2, 4, 12])
  for _ in 0..50 {
    start = "A116 B113 A8 {["B2", "B12", ""][rng.below(3)]} {some_moves(edit rng, any_way)}"
    (player, off, again) = (["A", "A", "B"][rng.below(3)], 1 + rng.below(5), 1 + rng.below(8))
    pause = ["2s", "20s", "29s"][rng.below(3)]
    corrections = ["{player}-{off}", "{player}-{off + again} {pause} {player}{again}"]

    // With no reset, it's a guess which game a correction is in, and a winner depends on that.
    has_reset = rng.chance(0.5)
    rest = if has_reset {
      "{some_moves(edit rng, any_way)} A-121 B-121"
    } else {
      some_moves(edit rng, forward)
    }

    // The move of 0 is ignored, but the pause before it keeps what follows from pegging again.
    logs = corrections.map(correction => "{start} {correction} 30s A0 {rest}")
    found = logs.map(log_text => games_of(log_text)[0])
    line = 2 + rows_of(start).size
    if has_reset or found.all(game => (game.moves + game.unscored).any(move => move.line == line)) {
      expect "{logs[1]}: {found[1].winner else -1}" == "{logs[1]}: {found[0].winner else -1}"
    }
  }
}
