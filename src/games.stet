// Divides a log into games, and finds where each one was won.
import unicode
import ./breaks { Cut, first_game }
import ./log { Row }
import ./pegs { Move, Seat, net }
import ./race { Race, winning_move }
import ./repegs

pub type Game {
  pub readonly players: List<Text>,   // By seat. There's only one if the other never moved a peg.
  pub readonly moves: List<Move>,     // Up to the winning move, and then any corrections to those.
  pub readonly unscored: List<Move>,  // What was pegged after the game had ended.
  pub readonly home: List<Move>,      // The moves that then reset the pegs, if they were logged.
  pub readonly winner: Seat?,
}
  // The winner, and nobody else, ends with 121 or more.
  claim every seat: Seat { (net(@moves, seat) >= 121) == (@winner == seat) }

pub fn Game.name(self, seat: Seat) -> Str { @players.get(seat) else "(opponent)" }

pub fn split(rows: [Row]) -> List<Game> {
  names = rows.map(row => unicode.name_key(row.player))
  var games = List<Game>(), start = 0
  while start < rows.size {
    Cut { moves, home } = first_game(rows[start..], names[start..])
    var players = List<Text>()
    for at, move in moves {
      if move.seat == players.size { players.push(rows[start + at].player) }
    }

    games.push(Game.of(players, repegs.mark(moves), home))
    start += moves.size + home.size
  }

  games
}

pub fn Game.of(take players: List<Text>, moves: [Move], home: [Move]) -> Game {
  // No movement is lost.
  claim result.home == home
  claim every seat: Seat {
    net(result.moves, seat) + net(result.unscored, seat) == net(moves, seat)
  }

  // All is scored up to the winning move, and after it nobody gains a point.
  claim if winning_move(moves) is some(last) {
    result.winner == moves[last].seat
      and result.moves.size > last
      and result.moves[..=last] == moves[..=last]
      and every at in last + 1..result.moves.size { result.moves[at].points < 0 }
  } else {
    result.winner is none and result.moves == moves
  }

  last = Race.of(moves).won_at()
    else return Game { players, moves, unscored: [], home, winner: none }
  var scored = copy moves[..=last], unscored = List<Move>(), surplus = [0, 0]
  for at in last + 1..moves.size {
    // What's scored is the lowest that each peg has been since the winning move.
    invariant every seat: Seat {
      surplus[seat] >= 0 and net(scored, seat) + surplus[seat] == net(moves[..at], seat)
    }

    invariant every seat: Seat {
      every end in last + 1..=at { net(scored, seat) <= net(moves[..end], seat) }
    }

    invariant net(scored, moves[last].seat) >= 121

    // A backward move takes from what was pegged after the end, before it corrects the game.
    move = moves[at]
    ignored = max(move.points, -surplus[move.seat])
    surplus[move.seat] += ignored
    if ignored != 0 { unscored.push(Move { ..move, points: ignored }) }
    if ignored != move.points { scored.push(Move { ..move, points: move.points - ignored }) }
  }

  Game { players, moves: scored, unscored, home, winner: moves[last].seat }
}
