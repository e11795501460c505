// The race to 121. This is the only place that works out whose standing score got there first.
import ./log { winning_score }
import ./pegs { Move, Seat, net }
import ./repegs { is_repeg }

// Whether the first `count` moves take a peg to 121, and no later correction pulls it back.
pub spec fn stands_at_121(moves: [Move], seat: Seat, count: Int) -> Bool {
  0 <= count <= moves.size and every end in count..=moves.size {
    net(moves[..end], seat) >= 121 or is_mid_repeg(moves, seat, count, end)
  }
}

// Whether the first `end` moves stop between a peg's going back and its repeg to 121. It has 121
// just before and just after, under 30 seconds apart, and the opponent has pegged since the first
// `count`.
pub spec fn is_mid_repeg(moves: [Move], seat: Seat, count: Int, end: Int) -> Bool {
  0 <= count < end < moves.size
    and net(moves[..end - 1], seat) >= 121
    and net(moves[..end + 1], seat) >= 121
    and moves[end].time.at - moves[end - 1].time.at < 30s
    and any at in count..end { moves[at].seat != seat and moves[at].points > 0 }
}

// Returns the position of the move with which a player's standing score reaches 121.
spec fn going_out(moves: [Move], seat: Seat) -> Int? {
  claim (result is none) == (net(moves, seat) < 121)
  claim if result is some(at) {
    0 <= at < moves.size
      and moves[at].seat == seat
      and net(moves[..at], seat) < 121
      and stands_at_121(moves, seat, at + 1)
  }

  if moves.size == 0 or net(moves, seat) < 121 { return none }
  last = moves.size - 1
  if going_out(moves[..last], seat) is some(at) { return at }
  if last > 0
      and going_out(moves[..last - 1], seat) is some(at)
      and is_mid_repeg(moves, seat, at + 1, last) {
    return at
  }

  last
}

// Whether the last move returns a peg to 121 in time to keep an earlier move's place.
pub spec fn ends_with_repeg_to_121(moves: [Move]) -> Bool {
  last = moves.size - 1
  last > 0
    and net(moves[..last], moves[last].seat) < 121
    and going_out(moves[..last - 1], moves[last].seat) is some(at)
    and is_mid_repeg(moves, moves[last].seat, at + 1, last)
}

proof fn no_earlier_move_stands(moves: [Move], seat: Seat, count: Int) {
  claim if stands_at_121(moves, seat, count) { going_out(moves, seat) is some(at) and at < count }

  last = moves.size - 1
  if stands_at_121(moves, seat, count) and count <= last {
    end = if net(moves[..last], seat) >= 121 { last } else { last - 1 }
    no_earlier_move_stands(moves[..end], seat, count)
  }
}

// Returns the position of the move that ends the game.
pub spec fn winning_move(moves: [Move]) -> Int? {
  claim (result is none) == (net(moves, 0) < 121 and net(moves, 1) < 121)
  claim if result is some(at) {
    0 <= at < moves.size
      and stands_at_121(moves, moves[at].seat, at + 1)
      and not stands_at_121(moves, 0, at)
      and not stands_at_121(moves, 1, at)
  }

  prove every seat: Seat {
    every count in 0..=moves.size {
      if stands_at_121(moves, seat, count) { going_out(moves, seat) is some(at) and at < count }
    }
  } by {
    no_earlier_move_stands(moves, seat, count)
  }

  match (going_out(moves, 0), going_out(moves, 1)) {
    (some(first), some(second)) => min(first, second)
    (first, second) => first else second
  }
}

// A game's moves so far. It knows the winning move after each one, without going through them
// again.
pub type Race {
  pub readonly moves: List<Move> = [],
  pub readonly scores: [Int; 2] = [0, 0],
  went_out: [Size?; 2] = [none, none],
  went_out_before: [Size?; 2] = [none, none],  // As it was before the last move.
}
  claim every seat: Seat { @scores[seat] == net(@moves, seat) }
  claim every seat: Seat { @went_out[seat] == going_out(@moves, seat) }
  claim every seat: Seat {
    @went_out_before[seat] == going_out(@moves[..max(@moves.size - 1, 0)], seat)
  }

pub fn Race.of(moves: [Move]) -> Race {
  claim result.moves == moves

  var race = Race {}
  for move in moves { race.push(move) }
  race
}

pub fn Race.push(edit self, move: Move) {
  claim @moves == old @moves + [move]

  seat = move.seat
  was_out = if @is_repeg_to_121(move) { @went_out_before[seat] } else { @went_out[seat] }
  @went_out_before = @went_out
  @scores[seat] += move.points
  @went_out[seat] = if @scores[seat] < winning_score { none } else { was_out else @moves.size }
  @moves.push(move)
}

// Whether this move is a repeg that returns a peg to 121, and so keeps its place ahead of what the
// opponent has pegged since it first got there. If the opponent hasn't, it's an ordinary move.
pub fn Race.is_repeg_to_121(self, move: Move) -> Bool {
  claim result == ends_with_repeg_to_121(@moves + [move])

  back = @moves.last() else return false
  went_out = @went_out_before[move.seat] else return false
  @scores[move.seat] < winning_score <= @scores[move.seat] + move.points
    and is_repeg(back, move)
    and @moves[went_out + 1..].any(other => other.seat != move.seat and other.points > 0)
}

pub fn Race.won_at(self) -> Size? {
  claim result == winning_move(@moves)

  match (@went_out[0], @went_out[1]) {
    (some(first), some(second)) => min(first, second)
    (first, second) => first else second
  }
}

// Returns the position of the winning move in what's left of a won game's last moves, once slips
// are struck out. `score_before` is the winner's before those moves. It's the last move that isn't
// after the win, unless that was itself struck out. Then the repeg that gets to 121 takes its
// place.
pub fn winning_move_after_slips(moves: [Move], winner: Seat, score_before: Int) -> Size {
  claim score_before + net(moves[..result + 1], winner) >= 121
  claim result < moves.size and every end in 0..=result {
    if moves[end].is_after_win { score_before + net(moves[..end], winner) < 121 }
  }

  var end = moves.find_where(move => move.is_after_win) else moves.size
  var score =
    score_before + moves[..end].sum(move => if move.seat == winner { move.points } else { 0 })
  while score < winning_score {
    if moves[end].seat == winner { score += moves[end].points }
    end += 1
  }

  end - 1
}
