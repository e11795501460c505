# Deals From the Pegboard

A pub league's electronic cribbage boards log only who moved a peg, how far and when. `pegboard`
reads those logs and works out the deals of each two-player game: who dealt, and what was scored in
the play, the hands and the crib. It prints a score sheet for each game, the stretches that have
several plausible readings, and each player's averages.

## A first run
From this folder, build the program and run it on the sample log:

    stet build -o tmp/pegboard
    tmp/pegboard samples/thursday.csv

It prints this report:

    Game 1: Bob v Ann, 2027-01-07 20:01:14 (samples/thursday.csv)

                         |   Bob                     |   Ann
    Deal  Lines  Dealer  |  Play  Hand  Crib  Score  |  Play  Hand  Crib  Score
       1  2-6    Bob     |     3     6     8     17  |     0     8            8
     ? 2  7-20   Ann     |     3     8           28  |     4     9     5     26
       3  21-30  Bob     |     5     3     2     38  |     3    12           41
       4  31-43  Ann     |     3    17           58  |     4    10     5     60
       5  44-48  Bob     |     3    16     6     83  |     1     4           65
       6  49-54  Ann     |     0     4           87  |     6    14     9     94
       7  55-60  Bob     |     3     4     4     98  |     4    14          112
       8  61-66  Ann     |     5     8          111  |     1     8     -    121

    Ann won, 121 to 111.

    Corrections and other moves:
      line 20  20:04:01  Ann  -2  corrects the crib in deal 2
      line 23  20:05:21  Ann  +2  taken back on line 24
      line 24  20:05:23  Ann  -2  takes back line 23

    Deal 2 has several plausible readings. The sheet shows the first.
                              |   Bob              |   Ann
      Chance  Lines   Dealer  |  Play  Hand  Crib  |  Play  Hand  Crib
         78%  7-20    Ann     |     3     8        |     4     9     5
         12%  7-20    Ann     |     3     8        |     4     7     7
          7%  7-20    Ann     |     3     8        |     4    14     0
          3%  others

    Averages

    Player  Games  Won  Deals  In doubt  Play   Hand  Crib
    Ann         1    1      8         1  2.88  10.14  6.33
    Bob         1    0      8         1  3.13   8.25  5.00

The sheet has a row for each deal, and Lines says where that deal is in the log. Hands and cribs are
shown after their corrections. A `-` stands for a count that the game didn't reach.

The sheet is the likeliest reading of the log, going by how often each score comes up and how long
each pause was. A deal that's in doubt has a `?`, and its other readings are listed below the sheet.

A move that fits no score goes in an extra column, Other. So does one that leaves a count at 19 or
over 29, unless it's likelier to be part of a legal count. If that's a close call, the deal is in
doubt.

The averages leave out a count that the game didn't reach, all of a deal that ended in the play, and
a player's scores in a deal where they have points under Other. NOTES.md has the finer rules, for
this and for all that follows.

## The log
A log is one board's CSV, in order of time, and may hold many games. It begins like this:

    time,player,points
    2027-01-07 20:01:14,Bob,2
    2027-01-07 20:01:21,Bob,1
    2027-01-07 20:01:38,Ann,8

A peg that moves back has negative points. Times may also be RFC 3339 timestamps. A column named
`known` may hold the players' marks, which are described below, and other columns are ignored.

## Options
You can name any number of logs, or none to read standard input.

- `--moves` says what every move was for.
- `--certainty PERCENT` sets how probable a reading has to be to go unquestioned. It's 90 by
  default.
- `--results` gives each game one line, for a noticeboard, and then the same averages. It still
  warns if it's doubtful where a game ends, but only counts the doubtful deals, under In doubt. It
  can't be used with `--moves`.

For example, `tmp/pegboard --results samples/thursday.csv` prints this:

    Game 1: Bob v Ann, 2027-01-07 20:01:14 (samples/thursday.csv): Ann won, 121 to 111.

    Averages

    Player  Games  Won  Deals  In doubt  Play   Hand  Crib
    Ann         1    1      8         1  2.88  10.14  6.33
    Bob         1    0      8         1  3.13   8.25  5.00

The exit code is 1 for a mistake in a log, 2 for a wrong option or a file that can't be read, and 3
if the output can't be written.

## Marking what the players remember
A mark is a note in the log's column `known`. Each cell is blank, or holds marks separated by `;`.
Capitals and extra spaces don't matter.

| Mark | What it says |
|-|-|
| `play`, `hand`, `crib` | The move scores or corrects that score of its player's. |
| `hand 12 crib 7` | A forward move is two or three of those, in that order, in one deal. Each part is at least 1, and they add up to the move. |
| `Ann dealt` | The move is in a deal that Ann dealt. |
| `game over` | This is the game's last move, apart from sending the pegs home. After a win, it keeps up to 20 moves with the won game, if no forward one follows a pause of two minutes. |
| `Bob concedes` | The game ends here, and Bob's opponent wins it. It's read and averaged as unfinished. |

The sheet is the likeliest reading that obeys the marks. Deal 2 above is in doubt, but Ann remembers
that her crib began with the 4 on line 17, and that the 2 came off her hand:

    time,player,points,known
    ...
    2027-01-07 20:03:56,Ann,4,crib
    2027-01-07 20:03:57,Ann,2,
    2027-01-07 20:03:59,Ann,1,
    2027-01-07 20:04:01,Ann,-2,hand

The second reading is now on the sheet and in the averages, with no `?` and no list of others:

       2  7-20   Ann     |     3     8           28  |     4     7     7     26
    ...
      line 17  20:03:56  Ann  +4  crib in deal 2 (marked)
      line 20  20:04:01  Ann  -2  corrects the dealer's hand in deal 2 (marked)

Marks on deals do nothing to points that aren't scored after a win, or that send a peg home. These
are mistakes in the log: an unknown mark, wrong parts, a mark on a move of 0, a name that isn't in
that game, conceding a game that's been won, and marks that no legal reading obeys.

## Where a game ends
**A win.** A game is won when a standing score, which is what's left after corrections, reaches 121.
So a peg that touches 121 and is pulled back hasn't won. Players often peg the rest of the deal
after a win, which is called counting out. Those moves are listed, but aren't scored.

**Pegging again.** A player pegs again if they go back, and then go forward on the very next row,
under 30 seconds later. After a win, that puts back no more than came off. A winner who pegs again
to 121 hasn't been pulled back. If the opponent has pegged since the win, it stands from the first
time. Otherwise the new move is the one that wins, and is scored in full.

**An unfinished game.** A game that nobody has won ends if the pegs go home, the board is idle for
an hour, a third player pegs, a mark ends it or the log ends.

**Sending the pegs home.** If the board logs the pegs being reset to 0, that ends the game. Each of
those moves is listed as "sends the peg home", and is in no score, heading or average. These moves
send the pegs home:
- Two backward moves in a row, one by each player, that are both over 29 holes.
- Two such moves that are exactly what each peg has moved in that game, if either is over 29 holes.
  A peg that's at 0 needs no move.
- Any backward move that would be a game's first, whoever makes it, as at the start of a log or
  after a reset, an idle hour or a mark that ends the game. A log of nothing else has no games.

**A rematch.** With no reset or mark, the program has to guess where counting out ends and the next
game begins. If the guess is less probable than `--certainty`, a line under the result says so, as
in "Lines 25 to 27 may belong to this game or to the next." A score or a winner may depend on those
lines. Marking the game's last move `game over` settles it.

**A third player.** If a third player follows an unfinished game, whoever pegged last may have
stayed on. The new game begins after the longest pause, either with the newcomer's move or with a
forward one in that last run. The same warning is printed unless that pause is more than twice each
of the others, whatever `--certainty` is. A reset, an idle hour or a mark that ends the game leaves
no doubt.

Neither guess gives one of the old players a game in which nobody else pegs forward, other than to
put points back. Those moves stay with the old game, and are scored only if it's unfinished.

## Limits
Most of these come with no warning.

### Reading a log
- Two columns with one name are refused, even if they'd be ignored. Rename or remove one.
- Ditto marks in a column of notes can swallow a row, since CSV reads all that's between two `"` as
  one cell. Write the note out instead.
- A misspelled name is taken for a third player, and splits the game. So is a name with an extra
  space inside it. Correct the name in the log.
- A log that's named twice is counted twice. Name each log once.

### Where a game ends
- A reset that isn't one of those above is read as corrections, and can spoil the results of that
  game and of the pair's next. That's so if a short game is reset with no mark, if the winner on 124
  goes back 121 and the loser only 20, or if one of the two moves is logged under a third name. Mark
  the game's last move `game over`.
- A rematch of 20 moves or fewer passes for counting out if only the rematch is reset, and not
  exactly. `game over` on such a short rematch can make it counting out too. In both cases, mark the
  won game's last move `game over`.
- `game over` on a winning move sends any counting out to the next game. Put it on the last move
  that was counted out.
- If a game is conceded with no mark and no reset, the log can't tell, and the next game's points
  will finish it. Add a mark such as `Bob concedes`.
- A concession soon after a win may be taken for counting out. The log is then refused, as conceding
  a game that's been won. Mark the won game's last move `game over`.
- A count that comes after a mark that ends the game, a reset, an idle hour, or two minutes or 20
  moves after a win goes to the next game. If nobody else pegs there, it's a game against
  "(opponent)", and so is a lone move that's conceded. Remove such a count from the log.
- Before a third player, only the pauses in the last run of moves are compared, so a very slow last
  count can go to the next game. If the opponent's only run of moves goes to a third player's game,
  the first player is left with a game against "(opponent)". In both cases, mark the old game's last
  move `game over`.
- Where no reset is logged and players count out their last deal, about 1% of simulated rematches
  begin on the wrong line, and if they don't count out, hardly any. That shifts the scores and can
  change the winner, in that game and the ones that follow. All 10 such cuts in 1,000 were reported
  as doubtful. So were about 11% of the right ones, or 1% if players don't count out. Mark each
  game's last move `game over`, or in a log whose times say nothing, leave two minutes between
  games.

### Corrections in a close finish
- A winner who goes back below 121 has been pulled back if it takes 30 seconds or more, or two
  moves, to get back there, or if the opponent moves in between. The opponent's count may then win.
  Take off just the difference, in one move.
- A correction that follows the start of the next game goes to that game. If that start is a guess,
  the way the correction was pegged can sway it. If it's the won game's last move, mark it
  `game over`.
- Points on the wrong peg can win a game, if they're only moved over after a later count. No mark
  mends that, so edit the log to put them on the right peg.

### Reading the deals
The program hasn't been tried on a real board's log. The odds of scores come from simulated deals,
and those of pauses and mistakes are estimates, so the percentages in a report are only a guide. The
figures here are from simulated games with real cards.
- When every mistake is put right, about 97% of deals come out exactly right, about 10% have a `?`,
  and under 1% are wrong without one. Marks settle a deal that the players remember.
- A move that holds two scores, such as a hand and a crib pegged together, is read as one score, or
  goes under Other. Divide it with a mark such as `hand 12 crib 7`.
- A count that's left at 19 goes under Other over 90% of the time, but about 1% pass for a legal
  count with no `?`. About 15% of large counts that are left on the wrong peg get no `?`, since they
  look like a fair deal with an empty hand. A count that's wrong but legal, or never pegged, can't
  be seen at all. The only remedy for these is to correct the log.
- A count that's only put right after a later one can look like a correction to that later one, or
  like more of it. Over a range of made-up deals, about 1 such in 9 was misread with no `?`. Mark
  the correction `hand` or `crib`.
- About 2% of the counts that a game ended before are averaged all the same, because the end of the
  play looked like a hand. Mark those moves `play`.
- The search keeps only its likeliest readings. Where two or more moves go under Other, or many
  marks are wrong, it may miss a better one, and be too sure.

### Speed
- A season of 2,000 games takes about ten seconds. A game with marks on its deals takes up to ten
  times as long. If it also has hundreds of backward moves, marks that are hard to obey can take
  minutes.

## What's proved, and what's tested
`stet prove --thorough` checks the proofs, and `stet test --thorough --scripts` runs the tests. A
reset here is one by the game's own two players.

**Proved,** for every log:
- The rows that are read are in order of time.
- A game is won by the first move that takes a standing score to 121, and only the winner ends with
  121 or more. Only a concession wins with less, and a game that's been won is never conceded.
- After a win, nobody's score rises above what it was then. A player only gains points by putting
  back what they've just taken off, within 30 seconds. That all such points are put back, and only
  from the very next row, is only tested.
- A game goes on until it has a winner who isn't about to pull the peg back. It only ends sooner if
  a mark ends it, the pegs go home, the log ends, the board is idle for an hour or a third player
  comes.
- If somebody has 121 when a third player comes, the game has a winner. If nobody has, the last run
  of moves by one player may go to the next game. Where that's cut, and when the report says
  that it's in doubt, is only tested.
- The moves of a reset end their game, and aren't scored. No game goes on past `game over` or a
  concession, except to send the pegs home.
- A won game takes in no forward move after 20 moves of counting out, unless it returns a peg to
  121. Nor does it after a pause of two minutes, unless a reset follows. If a reset or `game over`
  comes within those limits, with no idle hour, all the counting out stays with the won game, unless
  the reset is exact for a short rematch. Otherwise, just where the next game begins is only tested.
- On a sheet the dealer alternates. Each player's points, with any under Other or not scored, add up
  to their net peg movement before the reset. Dividing a move changes nobody's total.
- A move is only struck out along with its exact reverse, and only if neither has a mark on its
  deal.
- A score is averaged as the sheet has it. A count that the sheet's last deal hadn't reached by the
  end is left out, and so is all of that deal if no count had begun. Points that are put back bring
  in no count, except the one that wins in place of a move that's struck out. In earlier deals every
  score is averaged, even a zero, unless its player has points under Other there. Which of the last
  deal's other scores are averaged is only tested.

**Checked on every run,** by a check that's proved to let nothing else onto a sheet, or into a list
of other readings. If the search ever proposed a reading that failed it, the program would stop and
not print it.
- The play, the nondealer's hand, the dealer's hand and the crib come in that order, apart from
  corrections. Each count is pegged by its owner, and each score is the sum of its moves.
- A correction takes back no more than its player has pegged for that score. It only adds points
  after a later count has begun. It only adds them to a score of 0 if it's next to a backward move.
- No hand or crib is 19, or more than 29.
- A marked move that's scored goes to the score and the dealer that its marks name. The parts of a
  move stay in one deal.
- Every scored move is in a deal, unless it's struck out. No deal begins while somebody has 121.
- Another reading of a stretch has the same moves and gives each player the same total, and the
  dealer would still alternate with it on the sheet.

**Only tested.** The rules above are proved of one game at a time, once its moves and marks have
been read. These jobs around them aren't proved:
- Reading each row and its marks, telling names apart, and giving each mark to the right move and
  player. That includes who conceded, and which parts a divided move gets.
- Stepping from one game to the next, and handing each game's moves on to its sheet. That includes
  sending home the backward moves between games, and giving nobody a game with no opponent.
- That both ways of taking points off give the same winner, and that no game or deal begins between
  the winner's going back and pegging again.
- The search: that it finds a reading whenever a legal one obeys the marks, which one it picks, and
  which mark is blamed if there's none.
- Which deals are in doubt, whether the start of the next game is, and the chances.
- The table of averages: counting games and wins, adding each score to the right player and column,
  and working out the means.
- The printing, with or without `--results`.

The tests read the report back from its text, on random logs. Each row has to add up to its Score,
each cell to its moves, and the averages to the sheets. Every mark has to be obeyed, and `--results`
has to agree with the full report. On short logs the search, the doubts and the refusal of marks are
compared with trying every reading.

## Finding your way in the code
A log passes through these modules of src/ in order:
1. log.stet reads its rows, and known.stet their marks.
2. games.stet divides the rows into games. breaks.stet finds where each ends, and lists the modules
   that hold those rules. race.stet finds the winning move, after_win.stet scores what follows it,
   and repegs.stet says what pegging again is.
3. reconstruct.stet has search.stet propose each game's deals, sheet.stet and deal.stet check them
   against the rules, and doubts.stet find the other readings.
4. averages.stet works out the averages, and report.stet lays out what's printed.

Each rule's tests are in the .tests file that's named for it, such as resets.tests. They write logs
in the shorthand of shorthand.tests, run the program by command.tests, and share the games in
samples.tests.
