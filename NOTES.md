# Notes

## Rules that must always hold
1. Nobody deals twice in a row.
2. In each deal the play comes first, then the nondealer's hand, the dealer's hand and the crib, and
   nobody gets the other player's count.
3. No hand or crib is given 19, or more than 29.
4. Every hole that I pegged is accounted for once: scored, not scored, or sent home.
5. The game ends as soon as someone's standing score reaches 121, and only a concession wins it
   with less.
6. A guess is never passed off as certain: a deal with several plausible readings is reported, and
   so is a doubtful start to the next game.
7. My averages aren't dragged down by a hand that the game ended before I could count, and putting
   points back never brings one in.
8. Sending the pegs home changes no score, winner or average of the game that it ends, and carries
   nothing into the next.
9. Once a game is won, nobody's score rises above what it was at the win.
10. My marks are never overruled. The sheet and every listed reading obey them, and they're refused
    as impossible only when no legal reading does. No mark gets past the rules above.
11. With `--results`, every winner, score and average is the same as in the full report.
12. Taking points off in one move, or by going back and pegging again in one move on the very next
    row, under 30 seconds later, gives the same winner. This doesn't cover pegging again in
    installments, or a correction that the guess at a rematch puts in different games.

## Other rules
These are the finer rules, which neither SPEC.md nor README.md gives.

### Logs
- A move is at most 121 holes forward or 200 back, and a move of 0 is ignored. A mistake in any log
  stops the run before anything is printed.
- Each log begins with both pegs at 0, and a game never continues into another log.
- Names that differ only in capitals are one player, shown as first spelled in each game, and in
  the averages as in their first game. An opponent who never moved a peg is shown as "(opponent)",
  and has no averages.

### Marks
- Nothing between two `;` is no mark, and a mark may be repeated. Two different divisions of one
  move are a mistake.
- A name is in a game only if that player moved a peg in it. That's checked on every move, scored or
  not, apart from a backward one that would have begun a game. On such a move only a concession
  counts. It concedes the game before, and is refused if the log has none.
- Only `game over` and a concession have a say in where a game ends. A divided move counts once
  toward the 20 moves, and is listed whole if none of it is scored. Points that it puts back go to
  its parts in order.
- A move that only has `Ann dealt` may still go under Other.
- If marks can't all be obeyed, the line that's named is the first whose mark can't be, along with
  those before it.
- `game over` doesn't reach back past an earlier mark that ends a game. It draws counting out into
  the won game even if the same move is conceded, which is then a mistake.

### Sending the pegs home
- A reset is exact if it takes each peg's net movement in that game to 0, unscored points included.
- A reset ends the game however long the pauses before its moves, and isn't the winner pegging on or
  pulling back. Sending a peg home doesn't make somebody a player.
- A peg that goes home is listed with the game before it, or with a log's first game if it comes
  earlier. A log of nothing else has a list of its own in the full report. If no log has a game, the
  last line is "No pegs were moved."

### After a win
- A winner's score may be over 121, if the winning move went past it.
- A backward move never counts as pegging, either for the opponent's having pegged since a peg
  reached 121, or for somebody else's pegging in a new game.
- A backward move takes first from what its player has pegged since the win, and then corrects the
  finished game. If either player then pegs again, no more is put back than that move took off the
  sheet. That part is read as it would be before a win, even as a count that the game didn't reach.
  Any more isn't scored, and is listed after it.
- The next game doesn't begin while the winner's next moves are about to pull the peg back below
  121, unless a third player, an idle hour or a mark that ends the game comes first. Going back and
  pegging again counts there as one move, of the difference. Nor does it begin with a move that
  keeps a win by returning a peg to 121, unless a mark has ended the game.

### Where the next game begins
- After a win, it begins with the forward move that looks most like a game's first, going by its
  size, and by the pauses at the pace of the last game. It's no later than a pause of two minutes, a
  third player's move, or 20 moves after the first forward one.
- All that comes within those limits before the two players' reset stays with the won game, and then
  the two minutes don't apply. A reset that's exact for a short rematch, and not for the won game,
  draws nothing in. An idle hour always ends the game, even one before a correction.
- The "may belong" line names the moves on which the two likeliest starts disagree. It doesn't
  change which deals are in doubt, and a game that's ended by a reset or `game over` never has it.
- After a win, one of those starts may be that there's no next game. The line names no move that
  follows an idle hour, and none from a concession on. Pegs that go home after an idle hour don't
  remove it.
- Before a third player, the likelier start is the one after the longer pause, or the later on a
  tie.
- No "may belong" line is about moves that stay with the old game because they'd be a game with
  nobody. A lone move that's conceded is a game all the same, as rule 10 requires.

### Deals
- A game has two players, six cards each, and no muggins. Its first dealer is worked out from its
  own moves, and every deal has at least one move.
- The dealer's 2 for cutting a jack counts as play.
- A hand or crib may be given 25, 26 or 27, as a very unlikely miscount.
- A move is struck out if its player's next move undoes it exactly. The exceptions are a move that
  comes straight after more points by the same player, since the correction may be for those, and a
  pair of which either has a mark on its deal.
- Any other correction changes one score that the player has already pegged in the same deal. It may
  come after later counts, and may add points. One that can't be placed so goes under Other.
  Once the next deal has begun, it changes that deal or goes under Other.
- A score whose turn has passed may also be replaced from nothing, within 30 seconds of a late
  backward move: after the player's own, or on either side of the same points coming off the other
  peg. That's listed as a correction.
- If a count is left at 19 or over 29, the move that took it there goes under Other, and any earlier
  installments stay in the count. That includes a winning count that stops at 19. One count in 2,000
  is taken to be left at 19, and one in 20,000 at over 29.

### Doubts
- Neighboring deals are one stretch if the break between them, or who dealt there, is in doubt.
- A stretch lists the sheet's reading, the runner-up, and up to two more that have a 5% chance.
  Only readings that fit the dealers before and after it are listed. The rest count among "others".

### Averages
- They follow the sheets, doubtful deals included. Play is per deal, and Hand covers both the
  dealer's and the nondealer's. Players are listed by wins, and then by name.
- A win by a late correction to the play leaves in the counts that were pegged before it.
- They leave out a winning count that may have been cut short: one that stops at exactly 121, or
  after which the winner pegged on, even with another part of the same move. It's the count that the
  winning move scored or corrected.
- If the winning move is struck out, the sheet and the averages take the one that's pegged again for
  the winning move.
