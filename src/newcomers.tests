// Where a third player's game begins, and when that's in doubt. This is part of rule 6.
import server/scenarios
import ./command { read_back, report_on }
import ./printed
import ./shorthand { describe, games_of }

test describe {
  // A game is left unfinished when the players change.
  "A2 B1 A8 5m C2 D1"        => "A2 B1 A8 | C2 D1"
  "A2 B1 A8 5m A2 A1 C2"     => "A2 B1 A8 | A2 A1 C2"

  // New players neither take the winning move away, nor the correction that undoes it.
  "A119 B9 60s A2 25s C2 D1" => "A119 B9 A2 A won | C2 D1"
  "A119 B9 60s A2 20s A2 C1" => "A119 B9 A2 A won | A2 C1"
  "A119 B9 A4 60s A-3 C2"    => "A119 B9 A4 A-3 | C2"
}

// Returns the lines that may belong to the first game or to the next.
fn disputed(shorthand: Str) -> Text {
  games_of(shorthand)[0].choice.map(choice => "{choice.first_line}-{choice.last_line}") else ""
}

test disputed {
  "A2 B1 A8 30s B6 30s B4 60s C2 B1"     => "6-6"
  "A2 B1 A8 60s B6 30s B4 30s C2 B1"     => "5-6"
  "A2 0s B1 0s C2 0s B1"                 => "3-3"

  // There's no other move that could have begun the game.
  "A2 B4 A8 60s B-1 60s C2 B1"           => ""
  "A2 B1 A8 59s B6 60s C2 D1"            => ""

  // A reset, a mark or an idle hour leaves no doubt.
  "A2 B1 A8 59s B6 60s C-10 C2 B1"       => ""
  "A2 B1 A28 59s B6 A-30 B-7 60s C2 B1"  => ""
  "A2 B1 A8 59s B6:game_over 60s C2 B1"  => ""
  "A2 B1 A8 59s B6:A_concedes 60s C2 B1" => ""
  "A2 B1 A8 59m B6 1h C2 B1"             => ""

  // Nor does a guess after a win that doesn't stand.
  "A119 B9 A4 A2 B1 A-6"                 => ""
}

// Cy wins 122 to 110, unless Bob begins with 12 from his game with Ann.
const bob_v_cy = "C2 B1 C24 B24 B12 60s B2 C1 B24 C24 C12 60s C2 B1 C24 B24 B4 60s B2 C1 B16 C24 C8"

test "a close cut before a third player is pointed out, whatever --certainty is" with scenarios {
  logs = [61, 30, 29].map(seconds => "A2 B1 A8 B6 {seconds}s B12 60s {bob_v_cy}")
  expect report_on(logs.join(" / "), "--results --certainty 1") == """
    Game 1: Ann v Bob, 2027-01-07 20:00:00 (a.csv): Unfinished at 10 to 7.
    Line 6 may belong to this game or to the next.
    Game 2: Bob v Cy, 2027-01-07 20:01:31 (a.csv): Bob won, 122 to 90.
    Game 3: Ann v Bob, 2027-01-07 20:00:00 (b.csv): Unfinished at 10 to 19.
    Line 6 may belong to this game or to the next.
    Game 4: Cy v Bob, 2027-01-07 20:02:00 (b.csv): Cy won, 122 to 110.
    Game 5: Ann v Bob, 2027-01-07 20:00:00 (c.csv): Unfinished at 10 to 19.
    Game 6: Cy v Bob, 2027-01-07 20:01:59 (c.csv): Cy won, 122 to 110.

    Averages

    Player  Games  Won  Deals  In doubt  Play   Hand   Crib
    Cy          3    2     12         0  1.50  24.00  10.40
    Bob         6    1     15         0  2.20  18.80   9.00
    Ann         3    0      3         0  2.00   8.00      -

    """
}

// Returns the report's first game, when Bob makes these moves and stays on to play C.
fn before_third_player(moves: [Str], seconds: [Int]) -> printed.Sheet {
  run = List.filled_by(moves.size, at => "{seconds[at]}s {moves[at]}")
  read_back("B2 A1 {run.join(" ")} B1 C8", "--certainty 1").sheets[0]
}

fn last_line(sheet: printed.Sheet) -> Int { sheet.notes[sheet.notes.size - 1].line }

test "a cut before a third player is in doubt just when halving its pause would move it"
    with scenarios {
  moves = ["B2", each("B4", "B-1"), "B6", "C2"]
  seconds: List<Int> = [each(10, 40), each(20, 40), each(10, 20, 40), each(19, 20, 42, 82)]
  sheet = before_third_player(moves, seconds)
  cut = last_line(sheet) + 1

  // All the other pauses are doubled, and a second more breaks a tie against this cut.
  others_longer =
    List.filled_by(4, at => if at == cut - 4 { seconds[at] } else { 2 * seconds[at] + 1 })
  rival = last_line(before_third_player(moves, others_longer)) + 1
  (first, last) = (min(cut, rival), max(cut, rival) - 1)
  lines = if first == last { "Line {first}" } else { "Lines {first} to {last}" }
  expect sheet.warning
    == if cut == rival { "" } else { "{lines} may belong to this game or to the next." }
}
