// A slip is a move that its player takes back in full, most often because it was the wrong peg.
// It can come at any point of a deal, so it's set aside before the deals are looked for.
import ./marks { Marks }
import ./pegs { Move, Seat, net }

pub type Slip { pub readonly move: Move, pub readonly undo: Move }
  claim @move.points > 0 and @undo.points == -@move.points and @undo.seat == @move.seat

  // A move that's marked as part of a deal is never struck out.
  claim @move.marks == Marks {} and @undo.marks == Marks {}

spec fn times_in(slips: [Slip], move: Move) -> Int {
  slips.count(slip => slip.move == move) + slips.count(slip => slip.undo == move)
}

// Returns the moves that remain, and the slips.
pub fn set_aside(moves: [Move]) -> (List<Move>, List<Slip>) {
  claim every seat: Seat { net(result.0, seat) == net(moves, seat) }

  // Each move either remains or is half of one slip.
  claim every move: Move {
    result.0.count_of(move) + times_in(result.1, move) == moves.count_of(move)
  }

  var kept = List<Move>(), slips = List<Slip>()
  for done, move in moves {
    invariant every other: Move {
      kept.count_of(other) + times_in(slips, other) == moves[..done].count_of(other)
    }

    if move.points < 0
        and kept.find_last_where(earlier => earlier.seat == move.seat) is some(at)
        and kept[at].points == -move.points
        and move.marks.is_empty()
        and kept[at].marks.is_empty()
        and not follows_larger_score(kept, at) {
      slips.push(Slip { move: kept.remove(at), undo: move })
    } else {
      kept.push(move)
    }
  }

  (kept, slips)
}

// After 10, 2 and -2 by one player, it may be the 10 that was wrong, so the search has to decide.
// That's so however long the 2 took, and if the 10 came in installments.
fn follows_larger_score(moves: [Move], at: Size) -> Bool {
  var score = 0
  for _, earlier in reverse moves[..at] {
    if earlier.seat != moves[at].seat { break }
    score += earlier.points
    if score > moves[at].points { return true }
  }

  false
}
