// Divides a log into games, and finds where each one was won.
import unicode
import ./after_win { Ledger }
import ./breaks { first_game }
import ./cuts { Choice, Cut }
import ./known
import ./log { BadLine, Row }
import ./marks { Marks, divide }
import ./pegs { Move, Seat, net, opponent }
import ./race { Race, is_mid_repeg, winning_move }
import ./repegs
import ./walks

pub type Game {
  pub readonly players: List<Text>,   // By seat. There's only one if the other never moved a peg.
  pub readonly moves: List<Move>,     // Up to the winning move, and then any corrections to those.
  pub readonly unscored: List<Move>,  // What was pegged after the game had ended.
  pub readonly home: List<Row>,       // What sent the pegs home after it, or before a log's first.
  pub readonly winner: Seat?,         // Whoever got to 121.
  pub readonly conceder: Seat? = none,
  pub readonly choice: Choice?,  // Of where it ends, if that had to be guessed.
}
  // The winner, and nobody else, ends with 121 or more.
  claim every seat: Seat { (net(@moves, seat) >= 121) == (@winner == seat) }

  // A game that's been won isn't conceded.
  claim @winner is none or @conceder is none

pub fn Game.name(self, seat: Seat) -> Str { @players.get(seat) else "(opponent)" }

// Returns who gets the win, by getting to 121 or by a concession.
pub fn Game.victor(self) -> Seat? {
  claim every seat: Seat {
    (result == seat) == (net(@moves, seat) >= 121 or @conceder == 1 - seat)
  }

  @winner else @conceder.map(seat => opponent(seat))
}

// One board's log. The rows that send a peg home are listed with a game, so `home` only has them if
// there's no game.
pub data Board { games: List<Game>, home: List<Row> }

// Fails if a mark names the wrong player, or concedes a game that's been won.
pub fn split(rows: [Row]) -> Board {
  var games = List<Game>(), rest = rows
  loop {
    // A game takes the pegs that go home after it, so only a log's first has any before it. The
    // game that those reset isn't in the log, so it has nobody who could concede it.
    before = going_home(rest)
    if before.first_where(row => row.known.conceder is not none) is some(row) {
      fail BadLine { line: row.line, problem: :not_in_game }
    }

    rest = rest[before.size..]
    if rest.is_empty() { return Board { games, home: before } }

    cut = first_game(rest)
    after = going_home(rest[cut.at..])
    games.push(read_game(before, rest[..cut.at], after, cut))
    rest = rest[cut.at + after.size..]
  }
}

// Returns the rows that send a peg home, if these come between games. A game begins with a forward
// move, so that's all of those before one.
fn going_home(rows: [Row]) -> [Row] {
  rows[..rows.find_where(row => row.points > 0) else rows.size]
}

// `before` and `after` send pegs home, on either side of the rows that were `played`.
fn read_game(before: [Row], played: [Row], after: [Row], cut: Cut) -> Game {
  var moves = walks.moves_of(played, played.size), players = List<Text>()
  for at, move in moves {
    if move.seat == players.size { players.push(played[at].player) }
  }

  for at, edit move in moves { move.marks = marks_of(played[at], players) }

  // The marks on the players' own reset do nothing, but the names in them have to be right.
  for row in after[..cut.reset] { _ = marks_of(row, players) }

  home = (before + after).map(row => as_spelled(row, players))
  var game = Game.with_parts(players, moves, home, cut.choice)
  for part in [played, after] {
    for row in part {
      if row.known.conceder is some(name) { game.concede(seat_of(name, players, row), row) }
    }
  }

  game
}

// Returns the row with its player's name as the game spells it, if they're in the game.
fn as_spelled(row: Row, players: [Text]) -> Row {
  player = players.first_where(name => unicode.name_key(name) == row.name_key) else row.player
  Row { ..row, player }
}

fn marks_of(row: Row, players: [Text]) -> Marks {
  var marks = Marks { parts: row.known.parts }
  for score in row.known.scores { marks.scores[Int(score)] = true }
  for name in row.known.dealers { marks.dealers[seat_of(name, players, row)] = true }
  marks
}

// Returns the game with its parts in place of each scored move that a mark divides. No move is
// divided twice, but it takes a pass on each side of the scoring. Up to the win, the parts have to
// come first, since any one of them may be what wins. After it, the scoring has to come first,
// since only the points that are put back are divided, and the rest of the move is listed whole.
fn Game.with_parts(take players: List<Text>, moves: [Move], home: [Row], choice: Choice?) -> Game {
  game = Game.of(players, repegs.flag_replacements(divide_until_won(moves)), home, choice)
  Game { ..game, moves: divide(game.moves) }
}

fn divide_until_won(moves: [Move]) -> List<Move> {
  claim every seat: Seat { net(result, seat) == net(moves, seat) }

  end = Race.of(moves).won_at().map(last => last + 1) else moves.size
  divide(moves[..end]) + moves[end..]
}

// Returns the seat of a player whom a mark in this row names.
fn seat_of(name: Str, players: [Text], row: Row) -> Seat {
  Seat(players.find_where(player => known.key(player) == name)
    else fail BadLine { line: row.line, problem: :not_in_game })
}

fn Game.concede(edit self, seat: Seat, row: Row) {
  claim if succeeds { identical(self, Game { ..old self, conceder: seat }) }

  if @winner is not none { fail BadLine { line: row.line, problem: :concedes_won_game } }
  if @conceder == opponent(seat) { fail BadLine { line: row.line, problem: :both_concede } }
  @conceder = seat
}

pub fn Game.of(take players: List<Text>, moves: [Move], home: [Row], choice: Choice?) -> Game {
  // No movement is lost.
  claim result.home == home
  claim every seat: Seat {
    net(result.moves, seat) + net(result.unscored, seat) == net(moves, seat)
  }

  // All is scored up to the winning move, and after it points are only taken off or put back.
  claim if winning_move(moves) is some(last) {
    result.winner == moves[last].seat
      and result.moves.size > last
      and result.moves[..=last] == moves[..=last]
      and every at in last + 1..result.moves.size {
        result.moves[at].points < 0 or puts_back(result.moves[at], result.moves[at - 1])
      }
  } else {
    result.winner is none and result.moves == moves
  }

  // Nobody's score ever rises above what it was at the win.
  claim if winning_move(moves) is some(last) {
    every seat: Seat {
      stays_within(result.moves, seat, last + 1, net(moves[..=last], seat))
    }
  }

  last = Race.of(moves).won_at()
    else return Game { players, moves, unscored: [], home, winner: none, choice }
  winner = moves[last].seat
  var ledger = Ledger.at_win(moves[..=last])
  for at in last + 1..moves.size {
    invariant ledger.accounts_for(moves, last, at)
    invariant ledger.keeps_winner(moves, winner, at)
    invariant ledger.keeps_loser_out(moves, 1 - winner, last, at)

    prove net(moves[..at], winner) >= 121 or is_mid_repeg(moves, winner, last + 1, at)
    prove net(moves[..at + 1], winner) >= 121 or is_mid_repeg(moves, winner, last + 1, at + 1)
    ledger.add(moves[at])
  }

  Game { players, moves: ledger.scored, unscored: ledger.unscored, home, winner, choice }
}

// Whether a move after the win is a repeg of some or all of what `back` took off the sheet.
spec fn puts_back(move: Move, back: Move) -> Bool {
  move.is_after_win
    and move.seat == back.seat
    and 0 < move.points <= -back.points
    and move.time.at - back.time.at < 30s
}

// Whether a player's score is never above `most`, once the first `size` moves have been made.
spec fn stays_within(moves: [Move], seat: Seat, size: Int, most: Int) -> Bool {
  0 <= size and every end in size..=moves.size { net(moves[..end], seat) <= most }
}
