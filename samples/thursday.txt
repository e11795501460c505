Game 1: Bob v Ann, 2027-01-07 20:01:14 (samples/thursday.csv)

                     |   Bob                     |   Ann
Deal  Lines  Dealer  |  Play  Hand  Crib  Score  |  Play  Hand  Crib  Score
   1  2-6    Bob     |     3     6     8     17  |     0     8            8
 ? 2  7-20   Ann     |     3     8           28  |     4     9     5     26
   3  21-30  Bob     |     5     3     2     38  |     3    12           41
   4  31-43  Ann     |     3    17           58  |     4    10     5     60
   5  44-48  Bob     |     3    16     6     83  |     1     4           65
   6  49-54  Ann     |     0     4           87  |     6    14     9     94
   7  55-60  Bob     |     3     4     4     98  |     4    14          112
   8  61-66  Ann     |     5     8          111  |     1     8     -    121

Ann won, 121 to 111.

Corrections and other moves:
  line 20  20:04:01  Ann  -2  corrects the crib in deal 2
  line 23  20:05:21  Ann  +2  taken back on line 24
  line 24  20:05:23  Ann  -2  takes back line 23

Deal 2 has several plausible readings. The sheet shows the first.
                          |   Bob              |   Ann
  Chance  Lines   Dealer  |  Play  Hand  Crib  |  Play  Hand  Crib
     78%  7-20    Ann     |     3     8        |     4     9     5
     12%  7-20    Ann     |     3     8        |     4     7     7
      7%  7-20    Ann     |     3     8        |     4    14     0
      3%  others

Averages

Player  Games  Won  Deals  In doubt  Play   Hand  Crib
Ann         1    1      8         1  2.88  10.14  6.33
Bob         1    0      8         1  3.13   8.25  5.00
