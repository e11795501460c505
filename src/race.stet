// The race to 121. This is the only place that works out whose standing score got there first.
import ./log { winning_score }
import ./pegs { Move, Seat, net }

// Whether the first `count` moves take a peg to 121, and no later correction brings it back.
pub spec fn stands_at_121(moves: [Move], seat: Seat, count: Int) -> Bool {
  0 <= count <= moves.size and every end in count..=moves.size { net(moves[..end], seat) >= 121 }
}

// Returns the position of the move with which a player's standing score reaches 121.
spec fn going_out(moves: [Move], seat: Seat) -> Int? {
  claim (result is none) == (net(moves, seat) < 121)
  claim if result is some(at) {
    0 <= at < moves.size
      and moves[at].seat == seat
      and net(moves[..at], seat) < 121
      and stands_at_121(moves, seat, at + 1)
  }

  if moves.size == 0 or net(moves, seat) < 121 { return none }
  going_out(moves[..moves.size - 1], seat) else (moves.size - 1)
}

// Returns the position of the move that ends the game.
pub spec fn winning_move(moves: [Move]) -> Int? {
  claim (result is none) == (net(moves, 0) < 121 and net(moves, 1) < 121)
  claim if result is some(at) {
    0 <= at < moves.size
      and stands_at_121(moves, moves[at].seat, at + 1)
      and not stands_at_121(moves, 0, at)
      and not stands_at_121(moves, 1, at)
  }

  match (going_out(moves, 0), going_out(moves, 1)) {
    (some(first), some(second)) => min(first, second)
    (first, second) => first else second
  }
}

// A game's moves so far. It knows the winning move after each one, without going through them
// again.
pub type Race {
  pub readonly moves: List<Move> = [],
  pub readonly scores: [Int; 2] = [0, 0],
  went_out: [Size?; 2] = [none, none],
}
  claim every seat: Seat { @scores[seat] == net(@moves, seat) }
  claim every seat: Seat { @went_out[seat] == going_out(@moves, seat) }

pub fn Race.of(moves: [Move]) -> Race {
  claim result.moves == moves

  var race = Race {}
  for move in moves { race.push(move) }
  race
}

pub fn Race.push(edit self, move: Move) {
  claim @moves == old @moves + [move]

  seat = move.seat
  @scores[seat] += move.points
  @went_out[seat] = if @scores[seat] < winning_score {
    none
  } else {
    @went_out[seat] else @moves.size
  }

  @moves.push(move)
}

pub fn Race.won_at(self) -> Size? {
  claim result == winning_move(@moves)

  match (@went_out[0], @went_out[1]) {
    (some(first), some(second)) => min(first, second)
    (first, second) => first else second
  }
}
