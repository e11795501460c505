# Notes

## Open questions
- **Where should a peg that goes home outside any game be listed?** It's with the game before it, or
  with a log's first game if it comes earlier. A log of nothing else has a list of its own in the
  full report. If no log has a game, the last line is still "No pegs were moved."
- **Should a concession be refused on a move that goes home before a log's first game?** It is, as
  naming somebody who isn't in the game. That game isn't in the log, so the mark can't be obeyed.
- **Should a backward move count as pegging?** It doesn't, either for the opponent's having pegged
  since a peg reached 121, or for somebody else's pegging in a new game. Otherwise a correction, or
  a new pair sending the pegs home, would still make a game that nobody played.
- **Should a lone move that's conceded be a game?** It is, against "(opponent)". Keeping it with the
  won game would refuse the mark, and rule 10 comes first.
- **How far does rule 12 go?** The ticket only lets the very next row return a peg to 121, so a hand
  that's pegged again in installments can still lose the game. And the guess at where a rematch
  begins weighs each row, so it may put a correction in the next game one way and not the other.

## Rules that must always hold
1. Nobody deals twice in a row.
2. In each deal the play comes first, then the nondealer's hand, the dealer's hand and the crib, and
   nobody gets the other player's count.
3. No hand or crib is given 19, or more than 29.
4. Every hole that I pegged is accounted for once: scored, not scored, or sent home.
5. The game ends as soon as someone's standing score reaches 121, and only a concession wins it
   with less.
6. A guess is never passed off as certain: a deal with several plausible readings is reported, and
   so is a doubtful start to the next game.
7. My averages aren't dragged down by a hand that the game ended before I could count, and putting
   points back never brings one in.
8. Sending the pegs home changes no score, winner or average of the game that it ends, and carries
   nothing into the next.
9. Once a game is won, nobody's score rises above what it was at the win.
10. My marks are never overruled. The sheet and every listed reading obey them, and they're refused
    as impossible only when no legal reading does. No mark gets past the rules above.
11. With `--results`, every winner, score and average is the same as in the full report.
12. Taking points off in one move, or by going back and promptly pegging again, gives the same
    winner.

## Other rules
Logs
- A log that's named twice is counted twice, with no warning.
- A move is at most 121 holes forward or 200 back, and a move of 0 is ignored. A mistake in any log
  stops the run before anything is printed.
- Names that differ only in capitals are one player, shown as first spelled in each game, and in
  the averages as in their first game. An opponent who never moved a peg is shown as "(opponent)",
  and has no averages.

Marks
- Nothing between two `;` is no mark, and a mark may be repeated. Two different divisions of one
  move are a mistake.
- A name is in a game only if that player moved a peg in it. That's checked on every move, scored or
  not, apart from a backward one that would have begun a game.
- `play`, `hand`, `crib`, a division and `Ann dealt` have no say in where a game ends. A divided
  move counts once toward the 20 moves, and is listed whole if none of it is scored.
- If a divided move puts points back after a win, they go to its parts in order.
- A move that only has `Ann dealt` may still go under Other.
- Neither a move nor the one that undoes it is struck out if either has a mark on its deal.
- If marks can't all be obeyed, the line that's named is the first whose mark can't be, along with
  those before it.
- A winning part that's followed by another is left out of the averages, since the winner pegged on.
- `game over` within the limits draws counting out into the won game even if the same move is
  conceded, which is then a mistake. It doesn't reach back past an earlier mark that ends a game.
- A concession soon after a win doesn't move the cut. If the conceded move looks like counting out,
  the log is refused, as conceding a game that's been won. `game over` on the won game's last move
  settles it.

Games
- A game has two players, six cards each, and no muggins.
- A standing score is what remains after corrections. A peg that touches 121 and is pulled back
  hasn't won. It hasn't been pulled back if the very next row, under 30 seconds later, is its
  player's and returns it to 121. If the opponent has pegged forward since it first got there, the
  win stands from then, and that row stays with the game unless a mark has ended it. Otherwise that
  row is the one that wins.
- Each log begins with both pegs at 0, and a game never continues into another log.
- The pegs go home when two backward moves in a row, one by each player, take each one's net
  movement since the game began to exactly 0, and at least one is over 29 holes. Unscored points
  count toward that movement, and a peg that's already at 0 needs no move. They also go home if both
  moves are over 29 holes, whatever they come to.
- That ends the game, however long the pauses before those moves, and the next move begins a new
  one. They're in no deal, score or average, and aren't the winner pegging on or pulling back.
- A backward move that would begin a game sends a peg home too, whoever makes it. It doesn't make
  them a player. A concession on it is of the game before, and other marks do nothing.
- After a win, the next game begins with the forward move that looks most like a game's first, going
  by its size, and by the pauses at the pace of the last game. It's no later than a pause of two
  minutes, a third player's move, or 20 moves after the first forward one. If `game over` comes
  within those limits, all up to it stays with the finished game. So does all that comes before the
  two players' reset, and then the two minutes don't apply. An idle hour still ends the game, even
  one before a correction.
- A reset that's exact for a short rematch, and not for the won game, draws nothing into that game.
- What's pegged between a win and the next game is listed but not scored. A backward move there
  takes from that first, and then corrects the finished game.
- A forward move there, on the very next row after its player's backward move and under 30 seconds
  later, puts back up to as many points as that took off the sheet. That part is read as it would be
  before a win. Any more isn't scored, and is listed after it.
- Points that are put back may be read as a count that the game didn't reach, which is never
  averaged. A winning move that's taken back exactly is struck out, and the sheet and the averages
  take the one that's pegged again for the winning move.
- A winner's score may be over 121, if the winning move went past it.
- A game that nobody has won is unfinished if the pegs go home, the board is idle for an hour, a
  third player pegs, it's marked `game over` or the log ends.
- After an unfinished game, a third player's game may begin with a forward move in the last run by
  the player who pegged just before, if that followed a longer pause. The "may belong" line follows,
  whatever `--certainty` is, unless the pause at the cut is more than twice that before each other
  such start. It names the moves between the cut and the rival with the longest pause, the later on
  a tie. A reset, an idle hour or a mark that ends the game leaves no doubt.
- Neither guess gives one of the old players a game in which nobody else pegs forward, other than to
  put back what they've just taken off. Those moves stay with the old game, and no "may belong" line
  is about them. A game that's conceded is a game all the same.
- The next game doesn't begin while the winner's next moves are about to pull the peg back below
  121, unless a third player, an idle hour or a mark that ends the game comes first. Going back and
  promptly pegging again counts there as one move, of the difference.
- Each game's first dealer is worked out from its own moves.

Deals
- The dealer's 2 for cutting a jack counts as play.
- A hand or crib may be given 25, 26 or 27, as a very unlikely miscount.
- A move is struck out if its player's next move undoes it exactly. The exception is a move that
  comes straight after more points by the same player, since the correction may be for those.
- Any other correction changes one score that the player has already pegged in the same deal. It may
  come after later counts, and may add points. One that can't be placed so goes under Other.
  Once the next deal has begun, it changes that deal or goes under Other.
- A score whose turn has passed may also be pegged again from nothing, within 30 seconds of a late
  backward move: after the player's own, or on either side of the same points coming off the other
  peg. That's listed as a correction.
- If a count is left at 19 or over 29, the move that took it there goes under Other, and any earlier
  installments stay in the count. That includes a winning count that stops at 19.
- One count in 2,000 is taken to be left at 19, and one in 20,000 at over 29. A move of 19 may still
  be an installment of a legal count.
- Every deal has at least one move.

Doubts
- Neighboring deals are one stretch if the break between them, or who dealt there, is in doubt.
- A stretch lists the sheet's reading, the runner-up, and up to two more that have a 5% chance.
  Only readings that fit the dealers before and after it are listed. The rest count among "others".
- If the start that's chosen after a win is less probable than `--certainty`, a line under the won
  game's result names the moves on which the two likeliest starts disagree. One of those may be that
  there's no next game. The line doesn't change the `?` marks or In doubt, and a game that's ended
  by the pegs going home or by `game over` never has it. It names no move that follows an idle hour,
  and none from a concession on. Pegs that go home after an idle hour don't remove it.
- `--results` keeps that line. It reports doubtful deals only by their number, under In doubt.

Averages
- They follow the sheets, doubtful deals included. Play is per deal, and Hand covers both the
  dealer's and the nondealer's.
- They leave out a count that the game didn't reach, and all of a deal that ended in the play. A
  win by a late correction to the play leaves in the counts that were pegged before it.
- They leave out a winning count that may have been cut short: one that stops at exactly 121, or
  after which the winner pegged on. It's the count that the winning move scored or corrected.
- They leave out a player's scores in a deal where that player has points under Other.
- Players are listed by wins, and then by name.
