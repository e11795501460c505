// Sending the pegs home, by a reset or by a backward move between games. This is rule 8.
import random
import server/scenarios
import ./command { read_back, report_on }
import ./pegging { Habits }
import ./samples {
  ann_v_bob, at_116_to_55, averages_of_two_wins, rematch, sheet_of_116_to_55, sheet_of_four_deals,
  sheet_of_rematch, win,
}
import ./shorthand { describe, game_of }
import ./wild_logs { ResetPause, reset_after }

test "the pegs go home with a move back to 0 by each player, one of which is over 29" {
  expect describe("A30 B9 A-30 B-9 A2") == "A30 B9 [A-30] [B-9] | A2"
  expect describe("A30 B9 2h B-9 2h A-30 B-2") == "A30 B9 [B-9] [A-30] [B-2]"
  expect describe("A119 B9 A4 B2 A-123 B-11 B2") == "A119 B9 A4 A won (B2) [A-123] [B-11] | B2"

  // A peg that's at 0 needs no move.
  expect describe("A30 A-30 B2") == "A30 [A-30] | B2"
  expect describe("A121 B2 B-2 A1 A-122") == "A121 A won (B2) (B-2) (A1) [A-122]"

  // A win that's pulled back first doesn't stand.
  expect describe("A119 B9 A4 A-3 A-120 B-9") == "A119 B9 A4 A-3 [A-120] [B-9]"
}

test "the pegs go home if each goes back over 29, whatever that comes to" {
  expect describe("A60 B9 A-30 B-30 A2") == "A60 B9 [A-30] [B-30] | A2"
  expect describe("A119 B9 A4 3m B6 2h B-200 2h A-30") == "A119 B9 A4 A won (B6) [B-200] [A-30]"
  expect describe("A60 B9 A-30 C-30") == "A60 B9 A-30 [C-30]"

  // That doesn't make somebody a player in the game.
  expect describe("A2 b-30 a-30") == "A2 [b-30] [A-30]"
  expect game_of("A2 B-30 A-30").players == ["A"]
}

test "backward moves that aren't a reset don't end a game" {
  moves = each(
    "A29 B29 A-29 B-29 A2",
    "A29 A-29 B2",
    "A30 B9 A-30 B-8 A2",
    "A30 B9 A-31 B-9 A2",
    "A30 B9 A-30 A2 B-9",
    "A30 B9 A-30",
    "A30 B-9 A-30 B9",
    "A30 A-10 A-20",
    "A60 B60 A-30 B-29 A2",
    "A60 B60 A-29 B-30 A2",
    "A90 B60 A-30 A-30 B2",
    "A60 B60 A-30 A2 B-30",
  )
  expect describe(moves) == moves
  expect describe("A30 B9 A-30 C-9") == "A30 B9 A-30 [C-9]"
}

test "small scores that are both taken back don't end a game" with scenarios {
  expect report_on("A2 B1 A-2 2s B-1 60s {rematch}") == """
    {ann_v_bob}
       1  6-10   Bob     |     2     8           10  |     1     6     4     11
       2  11-15  Ann     |     1     6     4     21  |     2     8           21

    Unfinished at 21 to 21.

    Corrections and other moves:
      line 2  20:00:00  Ann  +2  taken back on line 4
      line 3  20:00:10  Bob  +1  taken back on line 5
      line 4  20:00:20  Ann  -2  takes back line 2
      line 5  20:00:22  Bob  -1  takes back line 3

    Averages

    Player  Games  Won  Deals  In doubt  Play  Hand  Crib
    Ann         1    0      2         0  1.50  7.00  4.00
    Bob         1    0      2         0  1.50  7.00  4.00

    """
}

test "a game keeps its winner when the pegs go home" with scenarios {
  expect report_on("{at_116_to_55} A5 20s A-121 2s B-55 60s {rematch}") == """
    {sheet_of_four_deals}
       5  22-24  Bob     |     2     5          121  |     1     -     -     55

    Ann won, 121 to 55.

    Corrections and other moves:
      line 25  20:07:20  Ann  -121  sends the peg home
      line 26  20:07:22  Bob   -55  sends the peg home

    {sheet_of_rematch("20:08:22", first_line: 27)}

    Averages

    Player  Games  Won  Deals  In doubt  Play   Hand  Crib
    Ann         2    1      7         0  1.57  17.00  8.00
    Bob         2    0      7         0  1.43   8.67  4.67

    """
}

test "a conceded game is unfinished when the pegs go home" with scenarios {
  expect report_on("{at_116_to_55} 20s B-55 2s A-116 60s {rematch}") == """
    {sheet_of_116_to_55}

    Unfinished at 116 to 55.

    Corrections and other moves:
      line 24  20:07:10  Bob   -55  sends the peg home
      line 25  20:07:12  Ann  -116  sends the peg home

    {sheet_of_rematch("20:08:12", first_line: 26)}

    Averages

    Player  Games  Won  Deals  In doubt  Play   Hand  Crib
    Ann         2    0      7         0  1.50  17.00  8.00
    Bob         2    0      7         0  1.50   8.67  4.67

    """
}

test "a winner on 124 may be logged as going back 121" with scenarios {
  expect report_on("{win} A-121 B-55 60s {win} A-121 B-55", "--results") == """
    Game 1: Ann v Bob, 2027-01-07 20:00:00 (standard input): Ann won, 124 to 55.
    Game 2: Ann v Bob, 2027-01-07 20:08:20 (standard input): Ann won, 124 to 55.

    {averages_of_two_wins}

    """
}

test "a game that's conceded at 21 all may be reset" with scenarios {
  game = "60s {win} A-124 B-55"
  expect report_on("{rematch}:Bob_concedes A-21 B-21 {game} {game}", "--results") == """
    Game 1: Ann v Bob, 2027-01-07 20:00:00 (standard input): Ann won, 21 to 21. Bob conceded.
    Game 2: Ann v Bob, 2027-01-07 20:03:40 (standard input): Ann won, 124 to 55.
    Game 3: Ann v Bob, 2027-01-07 20:12:00 (standard input): Ann won, 124 to 55.

    Averages

    Player  Games  Won  Deals  In doubt  Play   Hand  Crib
    Ann         3    3     12         0  1.58  17.17  8.80
    Bob         3    0     12         0  1.42   9.00  4.80

    """
}

test "a reset changes nothing in the game that it ends, or in the next" (
  seed: u16,
  is_conceded: Bool,
  a_goes_first: Bool,
  pause: ResetPause,
) with scenarios {
  words = pegging.play_game(seed, Habits {}).shorthand.words().list()
  game = words[..if is_conceded { words.size / 4 * 2 } else { words.size }].join(" ")
  reset = reset_after(game, if a_goes_first { ["A", "B"] } else { ["B", "A"] }, pause.text)
  var found = read_back("{game} {reset.join(" ")} 2s {rematch}")
  for _ in reset {
    expect found.sheets[0].notes.pop()?.purpose == "sends the peg home"
  }

  // An idle board keeps games apart too. The moves of 0 are ignored, but take up the same lines.
  idle = "2h A0 ".repeat(reset.size)
  expect found == read_back("{game} {idle} {rematch}")
}

test "a backward move that would begin a game sends a peg home" {
  expect describe("C-1 A-200 A2 B1") == "A2 B1 [C-1] [A-200]"
  expect describe("A2 B1 1h A-2 C-5 B-1 B2") == "A2 B1 [A-2] [C-5] [B-1] | B2"
  expect describe("A-2 B-1") == ""

  // A third player's doesn't push counting out into a game of its own.
  expect describe("A119 B9 A2 B6 A4 60s C-30 C2") == "A119 B9 A2 A won (B6) (A4) [C-30] | C2"
  expect describe("A119 B9 A2 60s B2 A1 B8 60s C-30") == "A119 B9 A2 A won | B2 A1 B8 [C-30]"

  // A concession on it is of the game before, and other marks do nothing.
  expect describe("A2 B1:game_over A-2 B-1:B_concedes A2") == "A2 B1 B conceded [A-2] [B-1] | A2"
  expect describe("C-2:crib;C_dealt;game_over A2 B1") == "A2 B1 [C-2]"
}

test "a log may begin with last night's pegs going home" with scenarios {
  game = "60s {win} A-124 B-55"
  expect report_on("A-124 B-55 {game} {game}", "--results") == """
    Game 1: Ann v Bob, 2027-01-07 20:01:10 (standard input): Ann won, 124 to 55.
    Game 2: Ann v Bob, 2027-01-07 20:09:30 (standard input): Ann won, 124 to 55.

    {averages_of_two_wins}

    """
}

test "a peg that goes home before the first game is listed with it, and isn't a player"
    with scenarios {
  stdout = report_on("C-124 B-55 60s {rematch}")
  expect stdout.starts_with("Game 1: Ann v Bob, 2027-01-07 20:01:10 (standard input)\n")
  expect stdout.contains("""
    Unfinished at 21 to 21.

    Corrections and other moves:
      line 2  20:00:00  Cy   -124  sends the peg home
      line 3  20:00:10  Bob   -55  sends the peg home

    Averages
    """)
  expect not stdout.contains("\nCy ")
}

test "a log that only sends pegs home has no games" with scenarios {
  expect report_on("A-124 B-5", "--results") == "No pegs were moved.\n"
  expect report_on("A-124 B-5") == """
    Moves outside any game (standard input):
      line 2  20:00:00  Ann  -124  sends the peg home
      line 3  20:00:10  Bob    -5  sends the peg home

    No pegs were moved.

    """
}

test "pegs that go home are listed in their own log, before or after its game" with scenarios {
  expect report_on("A-124 B-5 / C-124 60s A2 B1 A8 B6 B4 1h B-11", "--certainty 50") == """
    Moves outside any game (a.csv):
      line 2  20:00:00  Ann  -124  sends the peg home
      line 3  20:00:10  Bob    -5  sends the peg home

    Game 1: Ann v Bob, 2027-01-07 20:01:00 (b.csv)

                         |   Ann                     |   Bob
    Deal  Lines  Dealer  |  Play  Hand  Crib  Score  |  Play  Hand  Crib  Score
       1  3-7    Bob     |     2     8           10  |     1     6     4     11

    Unfinished at 10 to 11.

    Corrections and other moves:
      line 2  20:00:00  Cy   -124  sends the peg home
      line 8  21:01:40  Bob   -11  sends the peg home

    Averages

    Player  Games  Won  Deals  In doubt  Play  Hand  Crib
    Ann         1    0      1         0  2.00  8.00     -
    Bob         1    0      1         0  1.00  6.00  4.00

    """
}

// What shows that some backward moves send the pegs home, whatever they come to.
type Sign = both_go_far | game_over | idle_hour | third_player

// Returns up to three backward moves of any size, by anybody.
fn any_moves_back(edit rng: random.Rng) -> List<Text> {
  var moves = List<Text>()
  for _ in 0..rng.below(4) {
    moves.push("{["A", "B", "C"][rng.below(3)]}-{1 + rng.below(200)}")
  }

  moves
}

test "however the pegs go home, each game is read as if it stood alone" (seed: u32) with scenarios {
  var rng = random.new(seed)
  var home = any_moves_back(edit rng), sent_home = home.size
  var night = home.join(" "), apart = "A0 ".repeat(home.size)
  for _ in 0..3 {
    sign = Sign.all[rng.below(Sign.all.size)]
    words = pegging.play_game(rng.below(10_000), Habits {}).shorthand.words().list()
    is_won = sign == :third_player or rng.chance(0.5)
    game = words[..if is_won { words.size } else { 2 + 2 * rng.below(12) }].join(" ")
    (first, second) = if rng.chance(0.5) { ("A", "B") } else { ("B", "A") }
    home = match sign {
      :both_go_far => ["{first}-{30 + rng.below(171)}", "{second}-{30 + rng.below(171)}"]
      :game_over => ["{first}-{1 + rng.below(200)}"]
      :idle_hour => ["1h {first}-{1 + rng.below(200)}"]
      :third_player => ["C-{1 + rng.below(200)}"]
    }

    home += any_moves_back(edit rng)
    sent_home += home.size
    night.add(" {game}{if sign == :game_over { ":game_over" } else { "" }} {home.join(" ")}")

    // The moves of 0 are ignored, but take up the same lines.
    apart.add(" {game} {"2h A0 ".repeat(home.size)}")
  }

  var found = read_back(night)
  expect found.sheets.sum(sheet => sheet.notes.count(note => note.is_home())) == sent_home
  for edit sheet in found.sheets { sheet.notes.retain(note => not note.is_home()) }
  expect found == read_back(apart)
}
