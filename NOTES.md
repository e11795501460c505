# Notes

## Open questions
SPEC.md is a short brief, so these were decided here. The owner may want them otherwise.
- **What does a board's log look like?** It's taken to be CSV with a time, a player and a number of
  points, and with no row for resetting the pegs between games.
- **Which cribbage?** Two players, six cards each, and no muggins.
- **What's a standing score?** It's taken to be what remains after corrections. A peg that touches
  121 and is pulled back hasn't won.
- **May a hand be given 25, 26 or 27?** No cards make those, but SPEC.md only rules out 19 and more
  than 29. They're allowed, as very unlikely miscounts.
- **May one move hold two scores,** such as a hand and a crib together? SPEC.md doesn't list that,
  so a move is never divided.
- **How often is a count left at 19?** It's taken to be one count in 2,000, and one in 20,000 for
  over 29. A move of 19 may still be an installment of a legal count, since SPEC.md doesn't rule
  that out.
- **Does the winner always peg out?** It's taken that they do, and that the pegs are reset without
  a row. If a game is conceded short of 121 and the same two start again within the hour, the next
  game's first points finish it, and the games after it are shifted. If the board logs the pegs
  going home, the win is undone. A long pause, or a move back to 0, could end a game instead.
- **Should a doubtful cut between games be reported?** Only deals are marked now. README.md says how
  often a rematch begins on the wrong line.
- **May a winning count of 19 be shown as a hand?** A winner who needs 19 and holds 20 may stop at
  the last hole. SPEC.md rules out 19, so it goes under Other.
- **May a correction come after its deal is over?** It's taken not to. Once the next deal has begun,
  it changes that deal or goes under Other. After a win only backward moves count, so a loser's hand
  that's then taken back in full and pegged again stays at 0, and is averaged so.
- **Is a log that's named twice counted twice?** It is now, with no warning.

## Rules that must always hold
1. Nobody deals twice in a row.
2. In each deal the play comes first, then the nondealer's hand, the dealer's hand and the crib, and
   nobody gets the other player's count.
3. No hand or crib is given 19, or more than 29.
4. Every hole that I pegged is accounted for once: my points add up to my net peg movement.
5. The game ends as soon as someone's standing score reaches 121, and no sooner.
6. A guess is never passed off as certain: a deal with several plausible readings is reported.
7. My averages aren't dragged down by a hand that the game ended before I could count.

## Other rules
Logs
- A move is at most 121 holes forward or 200 back, and a move of 0 is ignored. A mistake in any log
  stops the run before anything is printed.
- Names that differ only in capitals are one player, shown as first spelled in each game, and in
  the averages as in their first game. An opponent who never moved a peg is shown as "(opponent)",
  and has no averages.

Games
- Each log begins with both pegs at 0, and a game never continues into another log.
- After a win, the next game begins with the forward move that looks most like a game's first, going
  by its size, and by the pauses at the pace of the last game. It's no later than a pause of two
  minutes, a third player's move, or 20 moves after the first forward one.
- What's pegged between a win and the next game is listed but not scored. A backward move there
  takes from that first, and then corrects the finished game.
- A winner's score may be over 121, if the winning move went past it.
- A game that nobody has won is unfinished if the board is idle for an hour, a third player pegs or
  the log ends.
- After an unfinished game, a third player's game may begin with a forward move in the last run by
  the player who pegged just before, if that followed a longer pause.
- The next game doesn't begin while the winner's next moves are about to pull the peg back below
  121, unless a third player or an idle hour comes first.
- Each game's first dealer is worked out from its own moves.

Deals
- The dealer's 2 for cutting a jack counts as play.
- A move is struck out if its player's next move undoes it exactly. The exception is a move that
  comes straight after more points by the same player, since the correction may be for those.
- Any other correction changes one score that the player has already pegged in the same deal. It may
  come after later counts, and may add points. One that can't be placed so goes under Other.
- A score whose turn has passed may also be pegged again from nothing, within 30 seconds of a late
  backward move: after the player's own, or on either side of the same points coming off the other
  peg. That's listed as a correction.
- If a count is left at 19 or over 29, the move that took it there goes under Other, and any earlier
  installments stay in the count.
- Every deal has at least one move.

Doubts
- Neighboring deals are one stretch if the break between them, or who dealt there, is in doubt.
- A stretch lists the sheet's reading, the runner-up, and up to two more that have a 5% chance.
  Only readings that fit the dealers before and after it are listed. The rest count among "others".

Averages
- They follow the sheets, doubtful deals included. Play is per deal, and Hand covers both the
  dealer's and the nondealer's.
- They leave out a count that the game didn't reach, and the play of a deal that ended in it.
- They leave out a winning count that may have been cut short: one that stops at exactly 121, or
  after which the winner pegged on. It's the count that the winning move scored or corrected.
- They leave out a player's scores in a deal where that player has points under Other.
- Players are listed by wins, and then by name.
