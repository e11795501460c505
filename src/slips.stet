// A slip is a move that its player takes back in full, most often because it was the wrong peg.
// It can come at any point of a deal, so it's set aside before the deals are looked for.
import ./pegs { Move, Seat, net }

pub data Slip { move: Move, undo: Move }

// Two moves by one player may belong to the same deal if they're this close together.
const same_turn = 30s

// Returns the moves that remain, and the slips.
pub fn set_aside(moves: [Move]) -> (List<Move>, List<Slip>) {
  claim every seat: Seat { net(result.0, seat) == net(moves, seat) }

  var kept = List<Move>(), slips = List<Slip>()
  for move in moves {
    if move.points < 0
        and kept.find_last_where(earlier => earlier.seat == move.seat) is some(at)
        and kept[at].points == -move.points
        and not follows_larger_score(kept, at) {
      slips.push(Slip { move: kept.remove(at), undo: move })
    } else {
      kept.push(move)
    }
  }

  (kept, slips)
}

// After 10, 2 and -2 by one player, it may be the 10 that was wrong, so the search has to decide.
fn follows_larger_score(moves: [Move], at: Size) -> Bool {
  before = moves.get(at - 1) else return false
  before.seat == moves[at].seat
    and before.points > moves[at].points
    and moves[at].time.at - before.time.at < same_turn
}
