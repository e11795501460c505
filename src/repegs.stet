// Finds the moves that peg a score again, in place of one that was taken back late. Such a move may
// belong to a count whose turn has passed, and which has no points left for it to correct.
import ./pegs { Move }

// Taking a score back and pegging it again are no further apart than this.
pub const same_correction = 30s

// Returns the same moves, with those that may peg a score again marked.
pub fn mark(moves: [Move]) -> List<Move> {
  claim result.size == moves.size and every at in 0..moves.size {
    Move { ..result[at], may_peg_again: moves[at].may_peg_again } == moves[at]
  }

  // No score gets out of its turn unless something is taken back right beside it.
  claim every at in 0..moves.size {
    if result[at].may_peg_again {
      (at > 0 and moves[at - 1].points < 0) or (at + 1 < moves.size and moves[at + 1].points < 0)
    }
  }

  List.filled_by(moves.size, at => Move {
    ..moves[at],
    may_peg_again: replaces(moves, at, at - 1) or replaces(moves, at, at + 1),
  })
}

// Whether the move at `at` may stand in for what its neighbor takes back.
fn replaces(moves: [Move], at: Size, neighbor: Int) -> Bool {
  claim if result { 0 <= neighbor < moves.size and moves[neighbor].points < 0 }

  (move, back) = (moves[at], moves.get(neighbor) else return false)
  if move.points < 0 or back.points >= 0 { return false }
  if (move.time.at - back.time.at).abs() >= same_correction { return false }

  // A move that's put right at once leaves the scores in their order, and points that have just
  // gone onto the other peg aren't pegged a third time.
  before = moves.get(min(at, neighbor) - 1) else return false
  if before.points == -back.points { return false }

  // Its player went back and began again, or the same points came off the other peg.
  if move.seat == back.seat { neighbor < at } else { move.points == -back.points }
}
