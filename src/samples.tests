// Games that many tests begin with, and the parts of their reports. A test can then spell out just
// the lines that it's about.

pub const three_deals = "A2 B1 A24 B8 B6 60s B2 A1 B12 A24 A12 60s A2 B1 A24 B8 B4 60s"

// Ann has 114 and Bob 54.
pub const four_deals = "{three_deals} B2 A1 B10 A16 A8 60s"
pub const at_116_to_55 = "{four_deals} A2 B1"

// Ann wins 124 to 55 with her hand, on line 24.
pub const win = "{at_116_to_55} A8"

// This one is left at 21 all.
pub const rematch = "A2 B1 A8 B6 B4 60s B2 A1 B8 A6 A4"

// Ann has 114 and Bob 112.
pub const four_close_deals =
  "A2 B1 A24 B24 B6 60s B2 A1 B24 A24 A12 60s A2 B1 A24 B24 B4 60s B2 A1 B24 A16 A8 60s"

// Ann has 116 and Bob 113, in the play of a deal that Bob dealt.
pub const close_finish = "{four_close_deals} A2 B1"

// A first game's heading, and the titles of its sheet.
pub const ann_v_bob = """
  Game 1: Ann v Bob, 2027-01-07 20:00:00 (standard input)

                       |   Ann                     |   Bob
  Deal  Lines  Dealer  |  Play  Hand  Crib  Score  |  Play  Hand  Crib  Score
  """

pub const sheet_of_three_deals = """
  {ann_v_bob}
     1  2-6    Bob     |     2    24           26  |     1     8     6     15
     2  7-11   Ann     |     1    24    12     63  |     2    12           29
     3  12-16  Bob     |     2    24           89  |     1     8     4     42
  """

pub const sheet_of_four_deals = """
  {sheet_of_three_deals}
     4  17-21  Ann     |     1    16     8    114  |     2    10           54
  """

pub const sheet_of_116_to_55 = """
  {sheet_of_four_deals}
     5  22-23  Bob     |     2     -          116  |     1     -     -     55
  """

pub const sheet_of_win = """
  {sheet_of_four_deals}
     5  22-24  Bob     |     2     8          124  |     1     -     -     55

  Ann won, 124 to 55.
  """

// Returns the rematch as a second game. Its lines have to be numbered in two digits.
pub fn sheet_of_rematch(start: Str, first_line: Int) -> Text {
  (first, second) = ("{first_line}-{first_line + 4}", "{first_line + 5}-{first_line + 9}")
  """
    {ann_v_bob.replace("Game 1", "Game 2").replace("20:00:00", start)}
       1  {first}  Bob     |     2     8           10  |     1     6     4     11
       2  {second}  Ann     |     1     6     4     21  |     2     8           21

    Unfinished at 21 to 21.
    """
}

pub const averages_of_win = """
  Averages

  Player  Games  Won  Deals  In doubt  Play   Hand   Crib
  Ann         1    1      5         0  1.60  19.20  10.00
  Bob         1    0      5         0  1.40   9.50   5.00
  """

pub const averages_of_win_and_rematch = """
  Averages

  Player  Games  Won  Deals  In doubt  Play   Hand  Crib
  Ann         2    1      7         0  1.57  15.71  8.00
  Bob         2    0      7         0  1.43   8.67  4.67
  """

pub const averages_of_two_wins = """
  Averages

  Player  Games  Won  Deals  In doubt  Play   Hand   Crib
  Ann         2    2     10         0  1.60  19.20  10.00
  Bob         2    0     10         0  1.40   9.50   5.00
  """
