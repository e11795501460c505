import ./reconstruct { reconstruct }
import ./shorthand { game_of }

test "a sheet has a row for each deal, and lists the corrections" {
  game = game_of("A2 B2 B1 A10 4s A-2 B12 60s B2 A1 A7 3s A-7 2s B7")
  expect score_sheet(reconstruct(game)) == """
                         |     A                     |     B
    Deal  Lines  Dealer  |  Play  Hand  Crib  Score  |  Play  Hand  Crib  Score
       1  2-7    B       |     2     8           10  |     3    12     0     15
       2  8-12   A       |     1     -     -     11  |     2     7           24

    Unfinished at 11 to 24.

    Corrections and other moves:
      line 6   20:00:34  A  -2  corrects the nondealer's hand in deal 1
      line 10  20:02:04  A  +7  taken back on line 11
      line 11  20:02:07  A  -7  takes back line 10

    """
}

test "a sheet shows what fits no score, and what came after the end" {
  game = game_of("A2 B2 B1 A110 B6 B4 60s B2 A1 B7 A12 A4")
  expect score_sheet(reconstruct(game)) == """
                         |     A                            |     B
    Deal  Lines  Dealer  |  Play  Hand  Crib  Other  Score  |  Play  Hand  Crib  Other  Score
       1  2-7    B       |     2     0          110    112  |     3     6     4            13
       2  8-11   A       |     1    12     -           125  |     2     7                  22

    A won, 125 to 22.

    Corrections and other moves:
      line 5   20:00:30  A  +110  fits no score in deal 1
      line 12  20:02:30  A    +4  not scored, as the game had ended

    """
}

test "a doubtful deal is marked on the sheet, and its readings are listed" {
  found = reconstruct(game_of("A2 B2 B1 A8 B4 3s B2 60s B2 A2 A1 B7 A9 A4"))
  expect score_sheet(found).contains("\n ? 1  2-7 ")
    and score_sheet(found).contains("\n   2  8-13 ")
  expect found.doubts.map(stretch => doubt(found.sheet, stretch)).join("") == """
    Deal 1 has several plausible readings. The sheet shows the first.
                              |     A              |     B
      Chance  Lines   Dealer  |  Play  Hand  Crib  |  Play  Hand  Crib
         83%  2-7     B       |     2     8        |     3     4     2
         15%  2-7     B       |     2     8        |     3     6     0
          2%  others

    """
}

// Returns the first column of a log's list of readings.
fn chances(shorthand: Str) -> Text {
  found = reconstruct(game_of(shorthand), certainty: 99)
  lines = doubt(found.sheet, found.doubts[0]).lines()[3..].map(line => line.trim().cut(' ').0)
  lines.join(" ")
}

test chances {
  "B4 B8 A1 B2"         => "48% 27% 24%"
  "B8 60s B4 60s B2 A8" => "99% <1%"
}
