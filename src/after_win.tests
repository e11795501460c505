// Taking points off a won game, and putting them back. This is rule 9.
import server/scenarios
import ./command { read_back, report_on }
import ./samples { sheet_of_three_deals, three_deals }
import ./shorthand { describe }

test describe {
  // A backward move after the end first takes back what wasn't scored.
  "A119 B9 A4 A2 A-3"            => "A119 B9 A4 A-1 A won (A2) (A-2)"

  // The very next move may put back what that took off the sheet, if it comes within 30 seconds.
  "A119 B9 A4 B-9 29s B12 2s B1" => "A119 B9 A4 B-9 B9 A won (B3) (B1)"
  "A119 B9 A4 B-9 30s B12"       => "A119 B9 A4 B-9 A won (B12)"
  "A119 B9 A4 B-9 B4 2s B4"      => "A119 B9 A4 B-9 B4 A won (B4)"
  "A119 B9 A4 B-4 B-5 B8"        => "A119 B9 A4 B-4 B-5 B5 A won (B3)"
  "A119 B9 A4 B-9 A8 B8"         => "A119 B9 A4 B-9 A won (A8) (B8)"
  "A119 B9 A4 B4 B-6 B8"         => "A119 B9 A4 B-2 B2 A won (B4) (B-4) (B6)"
  "A119 B9 A4 A-2 2s A4"         => "A119 B9 A4 A-2 A2 A won (A2)"
  "A119 B9 A4 B-9 25s B2 A1 B8"  => "A119 B9 A4 B-9 A won | B2 A1 B8"
}

test "a loser's hand may be put right after the win" with scenarios {
  expect report_on("{three_deals} B2 A1 B10 A16 A16 B-10 3s B8") == """
    {sheet_of_three_deals}
       4  17-23  Ann     |     1    16    16    122  |     2     8           52

    Ann won, 122 to 52.

    Corrections and other moves:
      line 19  20:05:20  Bob  +10  taken back on line 22
      line 22  20:05:50  Bob  -10  takes back line 19
      line 23  20:05:53  Bob   +8  corrects the nondealer's hand in deal 4

    Averages

    Player  Games  Won  Deals  In doubt  Play   Hand   Crib
    Ann         1    1      4         0  1.50  22.00  14.00
    Bob         1    0      4         0  1.50   9.00   5.00

    """
}

test "no more is put back after the win than was taken off" with scenarios {
  expect report_on("{three_deals} B2 A1 B10 A16 A16 B-10 3s B12") == """
    {sheet_of_three_deals}
       4  17-23  Ann     |     1    16    16    122  |     2    10           54

    Ann won, 122 to 54.

    Corrections and other moves:
      line 19  20:05:20  Bob  +10  taken back on line 22
      line 22  20:05:50  Bob  -10  takes back line 19
      line 23  20:05:53  Bob  +10  corrects the nondealer's hand in deal 4
      line 23  20:05:53  Bob   +2  not scored, as the game had ended

    Averages

    Player  Games  Won  Deals  In doubt  Play   Hand   Crib
    Ann         1    1      4         0  1.50  22.00  14.00
    Bob         1    0      4         0  1.50   9.50   5.00

    """
}

test "a score is put right after the win just as it would be before" with scenarios {
  (hand, back) = each((10, 10), (10, 4), (14, 14), (7, 3))
  again = each(back, back - 2)
  deal = "B2 A1 B{hand} A16 A16 {each("3s", "20s")} B-{back} {each("2s", "8s")} B{again}"
  won = read_back("{three_deals} {deal}")
  expect won.sheets[0].outcome.starts_with("Ann won")

  // With a smaller first hand, Ann's crib doesn't win the game, and there's another deal.
  start = three_deals.replace("A24 B8 B6", "A20 B8 B6")
  longer = read_back("{start} {deal} 60s A2 B1")
  expect won.sheets[0].rows[3].sides[1] == longer.sheets[0].rows[3].sides[1]
  expect won.sheets[0].notes[15..] == longer.sheets[0].notes[15..22]
  expect won.averages[1][6] == (F64(8 + 12 + 8 + hand - back + again) / 4.0).to_fixed(2)
}
