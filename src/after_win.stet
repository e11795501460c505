// What's scored once a game is won. Its points may be taken off, and put back, but no more is
// added.
import ./log { Points }
import ./pegs { Move, Seat, net }
import ./race { is_mid_repeg }
import ./repegs

// A won game's moves so far.
pub type Ledger {
  pub readonly scored: List<Move>,
  pub readonly unscored: List<Move> = [],
  surplus: [Int; 2] = [0, 0],  // Each player's net points that aren't scored.
  previous: Move,              // The last move, with just the points of it that were scored.
}
  claim every seat: Seat { 0 <= @surplus[seat] == net(@unscored, seat) }
  claim if @previous.points < 0 {
    @surplus[@previous.seat] == 0 and @scored.last() == @previous
  }

// `moves` ends with the winning move.
pub fn Ledger.at_win(moves: [Move]) -> Ledger {
  Ledger { scored: moves, previous: moves[moves.size - 1] }
}

// Returns how many of a move's points are scored.
fn Ledger.scored_points(self, move: Move) -> Points {
  // A backward move takes from what was pegged after the end, before it corrects the game.
  if move.points < 0 { return min(move.points + @surplus[move.seat], 0) }

  // A repeg puts back up to what was just taken off the sheet.
  repegs.pegged_again(@previous, move)
}

pub fn Ledger.add(edit self, move: Move) {
  points = @scored_points(move)
  @previous = Move { ..move, points, is_after_win: true }
  if points != 0 { @scored.push(@previous) }
  if points != move.points {
    @unscored.push(Move { ..move, points: move.points - points })
  }

  @surplus[move.seat] += move.points - points
}

// The rest is for the proof of Game.of. The game was won by `moves[won_at]`, and the ledger has had
// the first `size` moves.

// Returns what a player could put back with the next move.
spec fn Ledger.just_taken_off(self, seat: Seat) -> Int {
  if seat == @previous.seat { max(-@previous.points, 0) } else { 0 }
}

// Whether no movement is lost, and putting points back wouldn't pass any score at the win.
pub spec fn Ledger.accounts_for(self, moves: [Move], won_at: Int, size: Int) -> Bool {
  0 <= won_at < size <= moves.size
    and @previous.seat == moves[size - 1].seat
    and @previous.time == moves[size - 1].time
    and every seat: Seat {
      could_have = net(@scored, seat) + @just_taken_off(seat)
      net(@scored, seat) + @surplus[seat] == net(moves[..size], seat)
        and could_have <= net(moves[..=won_at], seat)
        and if @just_taken_off(seat) > 0 { could_have <= net(moves[..size - 1], seat) }
    }
}

// Whether the winner is only below 121 by what can be put back.
pub spec fn Ledger.keeps_winner(self, moves: [Move], winner: Seat, size: Int) -> Bool {
  0 <= size <= moves.size
    and (net(@scored, winner) >= 121
      or (net(moves[..size], winner) < 121
        and net(@scored, winner) + @just_taken_off(winner) >= 121))
}

// Whether a loser who has once been pulled back can't return to 121.
pub spec fn Ledger.keeps_loser_out(
  self,
  moves: [Move],
  loser: Seat,
  won_at: Int,
  size: Int,
) -> Bool {
  0 <= won_at and size <= moves.size and every end in won_at..=size {
    if net(moves[..end], loser) < 121 and not is_mid_repeg(moves, loser, won_at, end) {
      net(@scored, loser) < 121
        and (net(@scored, loser) + @just_taken_off(loser) < 121 or end == size)
    }
  }
}
