// Going back and pegging again. A "repeg" is a forward move on the very next row after its player's
// backward move, and under 30 seconds later. The two moves are one correction, with these effects:
// - A repeg to 121 keeps the peg's place in the race, if it had got there before (race.stet).
// - Only the difference pulls a winner back (pullbacks.stet), or counts as an opponent's pegging in
//   a new game (lone_games.stet).
// - After a win, a repeg "puts back" what came off the sheet, and no more (after_win.stet).
// - In a deal, a repeg may "replace" a score whose turn has passed. So may points that are moved
//   over from the other peg, though that isn't a repeg.
import ./log { Points }
import ./pegs { Move }

// The two moves of one correction are closer together than this.
const same_correction = 30s

fn is_prompt(first: Move, second: Move) -> Bool { second.time.at - first.time.at < same_correction }

// `before` is the move on the row before.
pub fn is_repeg(before: Move, move: Move) -> Bool {
  before.seat == move.seat and before.points < 0 < move.points and is_prompt(before, move)
}

// Returns how many of a move's points only make up for what `before` took off.
pub fn pegged_again(before: Move, move: Move) -> Points {
  if is_repeg(before, move) { min(move.points, -before.points) } else { 0 }
}

// Whether two moves in a row take points off one peg and put them on the other, in either order.
fn is_moved_over(first: Move, second: Move) -> Bool {
  first.seat != second.seat and first.points == -second.points and is_prompt(first, second)
}

// Returns the same moves, with `may_replace` set on each that may stand in for a score that was
// taken back late. That score's turn may have passed, and it may have no points left to correct.
pub fn flag_replacements(moves: [Move]) -> List<Move> {
  claim result.size == moves.size and every at in 0..moves.size {
    Move { ..result[at], may_replace: moves[at].may_replace } == moves[at]
  }

  // No score gets out of its turn unless something is taken back right beside it.
  claim every at in 0..moves.size {
    if result[at].may_replace {
      (at > 0 and moves[at - 1].points < 0) or (at + 1 < moves.size and moves[at + 1].points < 0)
    }
  }

  List.filled_by(moves.size, at => Move {
    ..moves[at],
    may_replace: replaces(moves, at, at - 1) or replaces(moves, at, at + 1),
  })
}

// Whether the move at `at` may stand in for what its neighbor takes back.
fn replaces(moves: [Move], at: Size, neighbor: Int) -> Bool {
  claim if result { 0 <= neighbor < moves.size and moves[neighbor].points < 0 }

  back = moves.get(neighbor) else return false
  if back.points >= 0 { return false }

  // A move that's put right at once leaves the scores in their order, and points that have just
  // gone onto the other peg aren't pegged a third time.
  first = min(at, neighbor)
  before = moves.get(first - 1) else return false
  if before.points == -back.points { return false }

  is_repeg(moves[first], moves[first + 1]) or is_moved_over(moves[first], moves[first + 1])
}
