import server/scenarios
import ./command { read_back, report_on }
import ./pegging { Habits }
import ./reconstruct { reconstruct }
import ./samples { close_finish, four_close_deals, four_deals, three_deals }
import ./shorthand { game_of }

// Describes each player by their games, wins, and averages in the play, the hand and the crib.
fn summary(logs: [Str]) -> Text {
  var league = League.new()
  for log in logs { league.add(reconstruct(game_of(log)).sheet, 0) }
  league.standings()
    .map(player => {
      averages = [player.play, player.hand, player.crib].map(average => average.text()).join(" ")
      "{player.name} {player.games} {player.wins} {averages}"
    })
    .join("; ")
}

test "a count of zero is averaged, and a count that wasn't reached isn't" {
  expect summary(["A2 B1 B12 60s B2 A3 B7"]) == "A 1 0 2.50 0.00 -; B 1 0 1.50 9.50 0.00"
}

test "a player is the same in every game, whatever the seat or the capitals" {
  expect summary(["B2 A1 B8 A6 A4", "a2 C1 a7 C6 C2"])
    == "A 2 0 1.50 6.50 4.00; B 1 0 2.00 8.00 -; C 1 0 1.00 6.00 2.00"
}

test "players with as many wins are in order of name, whatever the capitals" {
  expect summary(["C2 b1 C8 b6 b4"]) == "b 1 0 1.00 6.00 4.00; C 1 0 2.00 8.00 -"
}

test "a winning count is averaged only if it was pegged in full" {
  // B has 116 after four deals, and 118 before the last hand.
  start = "A2 B1 A4 B24 B12 60s A1 B2 B24 A4 A2 60s A2 B1 A4 B24 B4 60s A1 B4 B20 A4 A2 60s A2 B2"
  before_end = "B 1 1 2.00 23.00 8.00; A 1 0 1.60 4.00 2.00"
  expect summary(["{start} A4 B8"]) == "B 1 1 2.00 20.00 8.00; A 1 0 1.60 4.00 2.00"
  expect summary(["{start} A4 B3"]) == before_end
  expect summary(["{start} A4 B4 2s B4"]) == before_end

  // Points that are put back after the win aren't the winning move, and aren't pegging on.
  expect summary(["{start.replace("B20", "B15")} A6 B8 4s A-6 2s A4"])
    == before_end.replace("23.00", "21.75")
  expect summary(["{start} A4 B8 4s B-4 2s B4"]) == summary(["{start} A4 B8"])

  // A game that's won in the play leaves both players' play unfinished.
  expect summary(["{start} B4"]) == "B 1 1 2.00 23.00 8.00; A 1 0 1.50 4.00 2.00"
}

test "the count that's left out is the one that won the game, and not just the latest" {
  // A has 112 after four deals, and wins by correcting a hand of 6 after B has counted.
  start = "A2 B1 A24 B4 B2 60s B2 A1 B4 A24 A4 60s A2 B1 A24 B4 B2 60s B2 A1 B4 A24 A6 60s A1 B1"
  expect summary(["{start} A6 B9 4s A2"]) == "A 1 1 1.40 24.00 5.00; B 1 0 1.40 5.00 2.00"

  // B wins with a move that fits no score, when A's hand is complete.
  expect summary(["A2 B1 A8 B120"]) == "B 1 1 - - -; A 1 0 2.00 8.00 -"
}

test "points that are put back after a winning count aren't averaged as a later count" {
  // A wins with the first hand, and B's 4 from the play then looks like the second.
  expect summary(["{four_deals} A2 B4 A12 4s B-4 2s B4"])
    == "A 1 1 1.60 20.00 10.00; B 1 0 1.20 9.50 5.00"
}

test "whatever is put back after a win in the play, nothing from that deal is averaged" {
  won = "{four_close_deals} A2 B4 A3 A4:play"
  (player, holes) = each(("A", 1), ("A", 2), ("B", 1), ("B", 2), ("B", 4))
  mark = each("", "hand")
  put_back = "{player}-{holes} {each("2s", "15s")} {player}{each(2, 8)}:{mark}"
  expect summary(["{won} {put_back}"]) == summary([won])
}

test "a winning move that's pegged again brings in no count but its own" {
  before_end = "A 1 1 1.50 22.00 10.00; B 1 0 1.50 24.00 5.00"
  expect summary(["{close_finish} A3 A2:play B12 A-2 A8:hand"]) == before_end
  expect summary(["{close_finish} A3 A2 B12 A-2 A2:play"]) == before_end

  // A's hand wins, and B's is counted out.
  expect summary(["{four_close_deals} A2 B4 A8 B-4 B12:hand A-8 2s A7"])
    == "A 1 1 1.60 19.00 10.00; B 1 0 1.20 24.00 5.00"
}

test "a hand that was pegged as 19 isn't averaged as nothing" {
  expect summary(["A2 B1 A19 B6 B4 60s B2 A1 B8 A6 A2"])
    == "A 1 0 1.00 6.00 2.00; B 1 0 1.50 7.00 4.00"
}

test "with real cards, a count that the game ended before is seldom averaged" {
  // It happens when a long run at the end of the play looks just like a hand.
  var unreached = 0, averaged = 0
  for seed in 0..100 {
    truth = pegging.play_game(seed, Habits {})
    found = reconstruct(game_of(truth.shorthand)).sheet
    for stage in Stage.all[1 + truth.last_counts_reached..] {
      unreached += 1
      if [Seat(0), 1].any(
        seat => averaged_score(found, found.deals.size - 1, seat, stage) is not none
      ) {
        averaged += 1
      }
    }
  }

  expect unreached > 100 and 100 * averaged <= 4 * unreached
}

test "a mean is rounded half up" {
  expect Average { sum: 1, count: 8 }.text() == "0.13"
  expect Average { sum: 20, count: 3 }.text() == "6.67"
}

test "a hand that's left at 19 goes under Other, and its deal isn't averaged" with scenarios {
  expect report_on("A2 B1 A19 B6 B4 60s B2 A1 B8 A6 A2", "--certainty 50") == """
    Game 1: Ann v Bob, 2027-01-07 20:00:00 (standard input)

                         |   Ann                            |   Bob
    Deal  Lines  Dealer  |  Play  Hand  Crib  Other  Score  |  Play  Hand  Crib  Other  Score
       1  2-6    Bob     |     2     0           19     21  |     1     6     4            11
       2  7-11   Ann     |     1     6     2            30  |     2     8                  21

    Unfinished at 30 to 21.

    Corrections and other moves:
      line 4  20:00:20  Ann  +19  fits no score in deal 1

    Averages

    Player  Games  Won  Deals  In doubt  Play  Hand  Crib
    Ann         1    0      2         0  1.00  6.00  2.00
    Bob         1    0      2         0  1.50  7.00  4.00

    """
}

test "counting out just after a correction puts points back, but they aren't averaged"
    with scenarios {
  found = read_back("{three_deals} A6 B2 A3 B10 A28 4s A-4 8s A8")
  expect found.sheets[0].outcome == "Ann won, 126 to 54."
  expect found.sheets[0].rows[3].sides[0].crib == :number(4) and found.averages[0][7] == "12.00"
}

test "points that are put back after a win in the play aren't averaged as hands" with scenarios {
  logs: List<Text> = [
    "{close_finish} A3 B4 A2:play B-2 B12:hand",
    "{close_finish} A3 A4:play A-2 A8:hand",
  ]
  expect report_on(logs.join(" / "), "--results --certainty 1") == """
    Game 1: Ann v Bob, 2027-01-07 20:00:00 (a.csv): Ann won, 121 to 117.
    Game 2: Ann v Bob, 2027-01-07 20:00:00 (b.csv): Ann won, 123 to 113.

    Averages

    Player  Games  Won  Deals  In doubt  Play   Hand   Crib
    Ann         2    2     10         0  1.50  22.00  10.00
    Bob         2    0     10         0  1.50  24.00   5.00

    """
}
