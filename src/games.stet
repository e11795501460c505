// Divides a log into games, and finds where each one was won.
import unicode
import ./after_win { Ledger }
import ./breaks { first_game }
import ./cuts { Choice, Cut }
import ./known
import ./log { BadLine, Row }
import ./marks { Marks, divide }
import ./pegs { Move, Seat, net, opponent }
import ./race { Race, is_mid_repeg, winning_move }
import ./repegs
import ./walks

pub type Game {
  pub readonly players: List<Text>,   // By seat. There's only one if the other never moved a peg.
  pub readonly moves: List<Move>,     // Up to the winning move, and then any corrections to those.
  pub readonly unscored: List<Move>,  // What was pegged after the game had ended.
  pub readonly home: List<Row>,       // What sent the pegs home after it, or before a log's first.
  pub readonly winner: Seat?,         // Whoever got to 121.
  pub readonly conceder: Seat? = none,
  pub readonly choice: Choice?,  // Of where it ends, if that had to be guessed.
}
  // The winner, and nobody else, ends with 121 or more.
  claim every seat: Seat { (net(@moves, seat) >= 121) == (@winner == seat) }

  // A game that's been won isn't conceded.
  claim @winner is none or @conceder is none

pub fn Game.name(self, seat: Seat) -> Str { @players.get(seat) else "(opponent)" }

// Returns who gets the win, by getting to 121 or by a concession.
pub fn Game.victor(self) -> Seat? {
  claim every seat: Seat {
    (result == seat) == (net(@moves, seat) >= 121 or @conceder == 1 - seat)
  }

  @winner else @conceder.map(seat => opponent(seat))
}

// There are none if no move is forward.
// Fails if a mark names the wrong player, or concedes a game that's been won.
pub fn split(rows: [Row]) -> List<Game> {
  var games = List<Game>(), start = next_forward(rows, 0)

  // The game that these moves reset isn't in the log, so it has nobody who could concede it.
  if rows[..start].first_where(row => row.known.conceder is not none) is some(row) {
    fail BadLine { line: row.line, problem: :not_in_game }
  }

  while start < rows.size {
    Cut { at: size, reset, choice } = first_game(rows[start..])
    moves = walks.moves_of(rows[start..], size)
    var players = List<Text>()
    for at, move in moves {
      if move.seat == players.size { players.push(rows[start + at].player) }
    }

    end = start + moves.size + reset
    next = next_forward(rows, end)
    before = rows[..if games.is_empty() { start } else { 0 }]
    sent_home = (before + rows[start + moves.size..next]).map(row => as_spelled(row, players))
    marks = rows[start..end].map(row => marks_of(row, players))
    marked = List.filled_by(moves.size, at => Move { ..moves[at], marks: marks[at] })
    var game =
      Game.of(players, repegs.flag_replacements(divide_until_won(marked)), sent_home, choice)
    game.divide_put_back()
    for row in rows[start..next] {
      if row.known.conceder is some(name) { game.concede(seat_of(name, players, row), row) }
    }

    games.push(game)
    start = next
  }

  games
}

// Returns where a game can first begin. A backward move that would begin one sends a peg home.
fn next_forward(rows: [Row], from: Size) -> Size {
  from + (rows[from..].find_where(row => row.points > 0) else (rows.size - from))
}

// Returns the row with its player's name as the game spells it, if they're in the game.
fn as_spelled(row: Row, players: [Text]) -> Row {
  player = players.first_where(name => unicode.name_key(name) == row.name_key) else row.player
  Row { ..row, player }
}

fn marks_of(row: Row, players: [Text]) -> Marks {
  var marks = Marks { parts: row.known.parts }
  for score in row.known.scores { marks.scores[Int(score)] = true }
  for name in row.known.dealers { marks.dealers[seat_of(name, players, row)] = true }
  marks
}

// It may be one part of a move that wins the game. The moves after that one are left whole, since
// marks do nothing to points that aren't scored.
fn divide_until_won(moves: [Move]) -> List<Move> {
  claim every seat: Seat { net(result, seat) == net(moves, seat) }

  end = Race.of(moves).won_at().map(last => last + 1) else moves.size
  divide(moves[..end]) + moves[end..]
}

fn Game.divide_put_back(edit self) { @moves = divide(@moves) }

// Returns the seat of a player whom a mark in this row names.
fn seat_of(name: Str, players: [Text], row: Row) -> Seat {
  Seat(players.find_where(player => known.key(player) == name)
    else fail BadLine { line: row.line, problem: :not_in_game })
}

fn Game.concede(edit self, seat: Seat, row: Row) {
  claim if succeeds { identical(self, Game { ..old self, conceder: seat }) }

  if @winner is not none { fail BadLine { line: row.line, problem: :concedes_won_game } }
  if @conceder == opponent(seat) { fail BadLine { line: row.line, problem: :both_concede } }
  @conceder = seat
}

pub fn Game.of(take players: List<Text>, moves: [Move], home: [Row], choice: Choice?) -> Game {
  // No movement is lost.
  claim result.home == home
  claim every seat: Seat {
    net(result.moves, seat) + net(result.unscored, seat) == net(moves, seat)
  }

  // All is scored up to the winning move, and after it points are only taken off or put back.
  claim if winning_move(moves) is some(last) {
    result.winner == moves[last].seat
      and result.moves.size > last
      and result.moves[..=last] == moves[..=last]
      and every at in last + 1..result.moves.size {
        result.moves[at].points < 0 or puts_back(result.moves[at], result.moves[at - 1])
      }
  } else {
    result.winner is none and result.moves == moves
  }

  // Nobody's score ever rises above what it was at the win.
  claim if winning_move(moves) is some(last) {
    every seat: Seat {
      stays_within(result.moves, seat, last + 1, net(moves[..=last], seat))
    }
  }

  last = Race.of(moves).won_at()
    else return Game { players, moves, unscored: [], home, winner: none, choice }
  winner = moves[last].seat
  var ledger = Ledger.at_win(moves[..=last])
  for at in last + 1..moves.size {
    invariant ledger.accounts_for(moves, last, at)
    invariant ledger.keeps_winner(moves, winner, at)
    invariant ledger.keeps_loser_out(moves, 1 - winner, last, at)

    prove net(moves[..at], winner) >= 121 or is_mid_repeg(moves, winner, last + 1, at)
    prove net(moves[..at + 1], winner) >= 121 or is_mid_repeg(moves, winner, last + 1, at + 1)
    ledger.add(moves[at])
  }

  Game { players, moves: ledger.scored, unscored: ledger.unscored, home, winner, choice }
}

// Whether a move after the win is a repeg of some or all of what `back` took off the sheet.
spec fn puts_back(move: Move, back: Move) -> Bool {
  move.is_after_win
    and move.seat == back.seat
    and 0 < move.points <= -back.points
    and move.time.at - back.time.at < 30s
}

// Whether a player's score is never above `most`, once the first `size` moves have been made.
spec fn stays_within(moves: [Move], seat: Seat, size: Int, most: Int) -> Bool {
  0 <= size and every end in size..=moves.size { net(moves[..end], seat) <= most }
}
