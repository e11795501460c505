# Reviews

## 2027-01-09, at e748720

In the inputs, `B10` is Bob pegging 10 and `B-10` is Bob going back 10. A, C and D are Ann, Cy and
Dee. Moves are 10 seconds apart, except that `|` is a pause of 60 and `@45` is one of 45. A mark
follows a colon. WIN is this game, which Ann wins 124 to 55:

    A2 B1 A24 B8 B6 | B2 A1 B12 A24 A12 | A2 B1 A24 B8 B4 | B2 A1 B10 A16 A8 | A2 B1 A8

### What was tried
- Odd CSV, names, times and options, the same log twice, and a log that's cut short.
- 64,000 random logs with corrections, resets, marks and third players, mostly around a win. There
  was no panic or slow run, every hole was listed once, and `--results` matched the full report.
- 8,000 logs of simulated games, some with true marks and some with false ones. Every result that
  was printed was right. True marks were refused once, on a winning count that stopped at 19, as
  rule 3 requires.
- Resets, concessions, idle hours and changes of players by hand, and the gaps that README.md and
  NOTES.md name. A season of 2,000 games took 5 seconds.

### Bugs
**1. When a third player follows an unfinished game, a guess at the cut passes for certain, and can
change the winner.** Ann leaves after one deal, whose crib Bob is slow to count. Then he plays Cy.

    A2 B1 A8 B6 @61 B12 |
    C2 B1 C24 B24 B12 | B2 C1 B24 C24 C12 | C2 B1 C24 B24 B4 | B2 C1 B16 C24 C8

- Right: "Unfinished at 10 to 19." and "Cy won, 122 to 110.", which is what `@59` gives. Or else a
  warning that line 6 may belong to either game. NOTES.md allows this cut, but its rule 6 says that
  a doubtful start to the next game is reported, and here two seconds decide the winner.
- Seen: "Unfinished at 10 to 7." and "Bob won, 122 to 90.", with Bob's crib as 12 points of play
  against Cy. There's no warning, and no deal is in doubt. `--certainty 99` gives no warning either.

**2. When a new pair takes the board, the last player's final move can become a game that nobody
played.**

    A2 B1 A8 B6 @61 B12 | C2 D1 C8 D6 D4
    WIN @45 B2 @40 C2 D1 C8 D6 D4

- Right: two games in each log, Ann v Bob and Cy v Dee. The log shows that Bob didn't stay on, so
  his last move is his crib in the first, and counting out in the second.
- Seen: three games, with no warning. The extra one is "Game 2: Bob v (opponent)", unfinished at 12
  to 0 in the first log and at 2 to 0 in the second. It's on the noticeboard, and Bob has 2 under
  Games. In the first log his crib is also missing from his score and his average.

**3. Two ignored columns with the same name are refused.** This one is minor.

    time,player,points,note,note
    2027-01-07 20:00:00,Ann,2,a,b

- Right: a report, since README.md says that other columns are ignored.
- Seen: exit 1, and "line 1: two columns have the same name".

### For the owner to decide
These follow the written rules, but could hurt a user. None prints a warning about the result.

1. **One reset that isn't recognized loses that pair's later games too,** though their own resets
   are exact. It goes under Other, so the later ones no longer come to 0. With GAME for
   `WIN A-124 B-55 |`:
   - A short game is conceded, and neither peg goes back more than 29:
     `A2 B1 A8 B6 B4 | B2 A1 B8 A6 A4:Bob concedes A-21 B-21 |` and three GAMEs. Ann's three wins
     become one game, "Unfinished at -21 to -21."
   - A log begins by resetting last night's pegs: `A-124 B-55 |` and four GAMEs give just
     "Unfinished at -124 to -55."
   - The players stop for an hour in mid-game: four GAMEs, with `@3600` before the first one's
     fourth deal, give two unfinished games and no wins.
   - The board logs a winner on 124 as going back 121: `WIN A-121 B-55 |` four times gives one win,
     at 123 to 54, and "Unfinished at -111 to -54."
2. **Slow counting out goes into the rematch if no reset is logged.** `WIN @120 B6 B4 | WIN` ends
   the rematch at 124 to 65, not 55. Marking the B4 `game over` mends that score, but adds a game
   "Bob v (opponent)".
3. **`game over` on a short rematch removes it.** `WIN | A2 B1 A8 B6 B4 | B2 A1 B8 A6 A4` is two
   games. With `game over` on its last move it's one, and the rematch is taken for counting out.
4. **A concession with no mark and no reset** is finished by the next game's points, even ten
   minutes later. WIN without its last move, and then `@600 WIN`, gives "Ann won, 142 to 56." and
   "Unfinished at 40 to 98."
5. **A hand and a crib that are pegged together** pass for one hand. In
   `A2 B1 A8 B18 | B2 A1 B8 A6 A4`, Bob's hand is averaged as 18 and his crib as 0, with no `?`.
6. **One misspelled name splits a game in three,** and nobody wins it. Try WIN with `C12` for `B12`.
   An extra space inside a name, as in `Ann  Lee`, makes another player too, though not in a mark.

## 2027-01-09, a second review, at e31f095

The code is the same as above, and so is the shorthand. Nothing above is repeated here. CLOSE is
this game, with Ann on 116 and Bob on 113 in the play of deal 5, which Bob dealt:

    A2 B1 A24 B24 B6 | B2 A1 B24 A24 A12 | A2 B1 A24 B24 B4 | B2 A1 B24 A16 A8 | A2 B1

### What was tried
- By hand, late corrections in a close finish, where they meet counting out and marks. Both bugs
  are there.
- 2,500 simulated games, some cut short or with stray moves, each run several ways. `--certainty`
  never changed a sheet, and raising it never removed a `?`. Listed readings were distinct and in
  order, and their chances added up. Marking moves as the sheet read them gave the same sheet, and
  a reset changed no sheet or average.
- 4,200 runs on games from a new simulator, with slow players, many installments, many mistakes, or
  times that are only to the minute or all the same. Every winner was right. Four scores were 1 or 2
  too high, from points being put back as NOTES.md says, and one log had gap 3 below.
- 1,500 logs in which one player stays on after a win. 14 gave a wrong score or an extra game, and
  13 of those had the warning. In 464 games conceded during the play, no hand was made up without
  a `?`.
- Dates from year 1 to 9999, a change of the clocks, logs joined end to end, names in other scripts
  in marks, 400 games with many corrections and false marks, and one-game logs of 40,000 moves.
  There was no panic, and none of those large or marked logs took over 2 seconds.

### Bugs
**1. A winning hand that's taken back and pegged again gives the game to the loser.** Ann's hand
takes her out, and Bob counts his. She sees that hers was 7, not 8, so she goes back and pegs 7.

    CLOSE A8 B12 A-8 A7

- Right: "Ann won, 123 to 113.", which is what `CLOSE A8 B12 A-1` gives. It's the same correction,
  and NOTES.md allows both ways of making it. By SPEC.md her hand counts before Bob's, and once
  it's corrected it still takes her past 121.
- Seen: "Bob won, 125 to 120.", with no warning and no `?`. Ann's hand is shown and averaged as 4,
  which she never pegged. Marking all four moves `hand` changes nothing, and nor does `game over`
  or a reset. Bob even wins if she pegs the same 8 again.
- If Bob's count doesn't take him out, it's still scored: `CLOSE A8 B4 A-8 A7` ends 123 to 117.
- NOTES.md's "A loser puts points back only up to 120" describes this, and a case in
  src/games.tests expects it. But no ticket asks for it, and the wrong player is named the winner.

**2. When a game is won in the play, a correction and then counting out put false hands in the
averages.** In the first log Ann pegs out, Bob takes back 2, and he counts his hand. In the second,
Ann takes back 2, which leaves her on 121, and counts hers. Every mark is true.

    CLOSE A3 B4 A2:play B-2 B12:hand
    CLOSE A3 A4:play A-2 A8:hand

- Right: under Hand, 22.00 for Ann and 24.00 for Bob, as when the last move comes 30 seconds after
  the correction in the first log. The game ended before any hand was counted, and by rule 7 such a
  hand never drags an average down. The owner asked for the 2 points to be put back, but not for
  them to be averaged as a hand.
- Seen: 17.60 and 19.60 in the first log, where Ann is given a hand of 0 and Bob one of 2. In the
  second Ann has 18.00, from a hand of 2. Neither has a `?`.
- It needs no marks: `CLOSE A3 A6 @3 A-4 @15 A8` gives Ann 18.40, with no `?`.
- NOTES.md's line on averaging points that are put back allows this, and so conflicts with rule 7.

### For the owner to decide
These follow the written rules, but could hurt a user. None prints a warning about the result.

1. **Points on the wrong peg can win the game, though they're taken back.** In
   `CLOSE B8 B12 B-8 A8`, Ann's winning 8 goes on Bob's peg, and is moved over after his count. That
   gives "Bob won, 121 to 116.", as his -8 comes off his unscored 12. The deal has a `?`, but Ann
   wins in no reading. If it's moved over before his count, she wins 124 to 113.
2. **`game over` on the winning move spoils the night, if the players then count out and reset.**
   It's a natural move to mark, though README.md says to mark the last. Three wins in
   `WIN B6 B4 A-124 B-65 | WIN A-124 B-55 | WIN A-124 B-55` become one win and "Unfinished at -55
   to -124." once the first WIN's last move has that mark.
3. **A small, slow count at the very end of a log becomes a game,** with no new pair needed.
   `WIN @39 B2` adds "Game 2: Bob v (opponent)", and Bob has 2 under Games. `@35` has the warning.
4. **Ditto marks in an ignored column drop a move.** If two rows running have just `"` in a column
   of notes, CSV reads the second row as part of the first one's note, and its points are lost.
