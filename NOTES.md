# Notes

## Open questions
SPEC.md is a short brief, so these were decided here. The owner may want them otherwise.
- **What does a board's log look like?** It's taken to be CSV with a time, a player and a number of
  points, and with no row for resetting the pegs between games.
- **Which cribbage?** Two players, six cards each, and no muggins.
- **What's a standing score?** It's taken to be what remains after corrections. A peg that touches
  121 and is pulled back hasn't won.
- **May a hand be given 25, 26 or 27?** No cards make those, but SPEC.md only rules out 19 and more
  than 29. They're allowed, as very unlikely miscounts.
- **May one move hold two scores,** such as a hand and a crib together? SPEC.md doesn't list that,
  so a move is never divided.

## Rules that must always hold
1. Nobody deals twice in a row.
2. In each deal the play comes first, then the nondealer's hand, the dealer's hand and the crib, and
   nobody gets the other player's count.
3. No hand or crib is given 19, or more than 29.
4. Every hole that I pegged is accounted for once: my points add up to my net peg movement.
5. The game ends as soon as someone's standing score reaches 121, and no sooner.
6. A guess is never passed off as certain: a deal with several plausible readings is reported.
7. My averages aren't dragged down by a hand that the game ended before I could count.
