// Marks on deals, which rule 10 is about. wild_logs.tests draws them at random, and lookahead.tests
// has those that can't be obeyed.
import server/scenarios { CommandResult }
import ./command { report_on, run_on }
import ./samples { ann_v_bob, rematch, three_deals, win }
import ./shorthand { describe }

test "marks say which score a move was for, and who dealt" with scenarios {
  expect report_on("A2 B1 A8 B6:hand 3s B2:hand 60s B2 A1 B8 A6 A4") == """
    {ann_v_bob}
       1  2-6    Bob     |     2     8           10  |     1     8     0      9
       2  7-11   Ann     |     1     6     4     21  |     2     8           19

    Unfinished at 21 to 19.

    Corrections and other moves:
      line 5  20:00:30  Bob  +6  dealer's hand in deal 1 (marked)
      line 6  20:00:33  Bob  +2  dealer's hand in deal 1 (marked)

    Averages

    Player  Games  Won  Deals  In doubt  Play  Hand  Crib
    Ann         1    0      2         0  1.50  7.00  4.00
    Bob         1    0      2         0  1.50  8.00  0.00

    """

  expect report_on("A2 B1 A2:Play B2:_play_;__ann_DEALT") == """
    {ann_v_bob}
       1  2-5    Ann     |     4     -     -      4  |     3     -            3

    Unfinished at 4 to 3.

    Corrections and other moves:
      line 4  20:00:20  Ann  +2  play in deal 1 (marked)
      line 5  20:00:30  Bob  +2  play in deal 1 (marked)

    Averages

    Player  Games  Won  Deals  In doubt  Play  Hand  Crib
    Ann         1    0      1         0     -     -     -
    Bob         1    0      1         0     -     -     -

    """
}

test "marks do nothing to points that aren't scored, or that send a peg home" with scenarios {
  mark = each("play", "crib;Ann_dealt", "hand;crib;Ann_dealt;Bob_dealt")
  expect report_on("{win} B6:{mark} A-124:{mark} B-61:{mark}") == report_on("{win} B6 A-124 B-61")
}

test "a mistaken mark stops the whole report, and its line is named" with scenarios {
  (mark, message) = each(
    ("hand", "no legal reading of the game obeys this mark along with any others"),
    ("Cy_dealt", "a mark names somebody who isn't in this game"),
    (
      "muggins",
      "expected a mark such as play, hand 12 crib 7, Ann dealt, game over or Bob concedes",
    ),
  )
  expect run_on("{rematch}: / A2 B1 A8 B30:{mark}")
    == CommandResult { exit_code: 1, stderr: "pegboard: b.csv, line 5: {message}\n" }
}

test "a divided move is scored as far as the part that wins, and all in one game" {
  expect describe("A2 B19:hand_12_crib_7") == "A2 B12 B7"
  expect describe("A119 B9 A4:hand_2_crib_2 B1 A8") == "A119 B9 A2 A won (A2) (B1) (A8)"
  expect describe("A119 B9 A9:play_2_hand_4_crib_3 2m B2") == "A119 B9 A2 A won (A4) (A3) | B2"
  expect describe("A119 B9 A3:hand_1_crib_2") == "A119 B9 A1 A2 A won"
  expect describe("A119 B9 A4:hand_2_crib_2 A-3") == "A119 B9 A2 A2 A-3"
  expect describe("A2 B1 5m A4:play_2_hand_2 C2") == "A2 B1 | A2 A2 C2"

  // After the win, only what it puts back is divided.
  expect describe("A119 B9 A2 B9:hand_6_crib_3") == "A119 B9 A2 A won (B9)"
  expect describe("A119 B9 A2 B-8 B9:hand_6_crib_3") == "A119 B9 A2 B-8 B6 B2 A won (B1)"
  expect describe("A119 B9 A2 B-4 B9:hand_6_crib_3") == "A119 B9 A2 B-4 B4 A won (B5)"
}

test "a hand and a crib that were pegged together can be divided" with scenarios {
  expect report_on("A2 B1 A8 B19:hand_12_crib_7 60s B2 A1 B8 A6 A4") == """
    {ann_v_bob}
       1  2-5    Bob     |     2     8           10  |     1    12     7     20
       2  6-10   Ann     |     1     6     4     21  |     2     8           30

    Unfinished at 21 to 30.

    Corrections and other moves:
      line 5  20:00:30  Bob  +12  dealer's hand in deal 1 (marked)
      line 5  20:00:30  Bob   +7  crib in deal 1 (marked)

    Averages

    Player  Games  Won  Deals  In doubt  Play   Hand  Crib
    Ann         1    0      2         0  1.50   7.00  4.00
    Bob         1    0      2         0  1.50  10.00  7.00

    """
}

test "if the hand part wins, the crib part isn't scored" with scenarios {
  expect report_on("{three_deals.replace("A12", "A20")} B2 A1 B10 A28:hand_24_crib_4") == """
    {ann_v_bob}
       1  2-6    Bob     |     2    24           26  |     1     8     6     15
       2  7-11   Ann     |     1    24    20     71  |     2    12           29
       3  12-16  Bob     |     2    24           97  |     1     8     4     42
       4  17-20  Ann     |     1    24     -    122  |     2    10           54

    Ann won, 122 to 54.

    Corrections and other moves:
      line 20  20:05:30  Ann  +24  dealer's hand in deal 4 (marked)
      line 20  20:05:30  Ann   +4  not scored, as the game had ended

    Averages

    Player  Games  Won  Deals  In doubt  Play   Hand   Crib
    Ann         1    1      4         0  1.50  24.00  20.00
    Bob         1    0      4         0  1.50   9.50   5.00

    """
}
