// Divides a log into games, and finds where each one was won.
import unicode
import ./log { Row, winning_score }
import ./pegs { Move, Seat, net }
import ./race { Race, winning_move }

// Gathering the cards, cutting and dealing for a new game usually takes at least this long.
const usual_break = 30s

// Players may go on pegging their counts for this long after a win.
const longest_counting_out = 45s

// A game that's left for this long has been abandoned.
const longest_pause = 1h

pub type Game {
  pub readonly players: List<Text>,   // By seat. There's only one if the other never moved a peg.
  pub readonly moves: List<Move>,     // Up to the winning move, and then any corrections to those.
  pub readonly unscored: List<Move>,  // What was pegged after the game had ended.
  pub readonly winner: Seat?,
}
  // The winner, and nobody else, ends with 121 or more.
  claim every seat: Seat { (net(@moves, seat) >= 121) == (@winner == seat) }

pub fn Game.name(self, seat: Seat) -> Str { @players.get(seat) else "(opponent)" }

pub fn split(rows: [Row]) -> List<Game> {
  names = rows.map(row => unicode.name_key(row.player))
  var games = List<Game>(), start = 0
  while start < rows.size {
    moves = first_game(rows[start..], names[start..])
    var players = List<Text>()
    for at, move in moves {
      if move.seat == players.size { players.push(rows[start + at].player) }
    }

    games.push(Game.of(players, moves))
    start += moves.size
  }

  games
}

// Returns the moves of the first game. `names` has a key for each row's player.
fn first_game(rows: [Row], names: [Text]) -> List<Move> {
  // `won_before` is the first forward move since the game was won.
  var so_far = Race.of([]), opponent_joined: Size? = none, won_before: Size? = none
  for at, row in rows {
    if at > 0 and pause_before(rows, at) >= longest_pause { break }
    if names[at] != names[0] {
      joined = opponent_joined else at
      if names[at] != names[joined] {
        return so_far.moves[..change_of_players(rows, names, so_far.won_at() else 0, at)]
      }

      opponent_joined = joined
    }

    if row.points > 0 {
      won_before = if is_over(so_far, rows, names) { won_before else at } else { none }
      if won_before is some(first) and next_game(rows, first, at) is some(start) {
        return so_far.moves[..start]
      }
    }

    so_far.push(move_at(rows, names, at))
  }

  so_far.moves
}

fn move_at(rows: [Row], names: [Text], at: Size) -> Move {
  row = rows[at]
  seat = if names[at] == names[0] { 0 } else { 1 }
  Move { seat, points: row.points, line: row.line, time: row.time }
}

// Whether the game has a winner, who isn't about to pull the peg back below 121.
fn is_over(so_far: Race, rows: [Row], names: [Text]) -> Bool {
  last = so_far.won_at() else return false
  next = so_far.moves.size
  pulled_back = about_to_take_back(names[last], rows[next..], names[next..])
  so_far.scores[so_far.moves[last].seat] - pulled_back >= winning_score
}

// Returns how far a player moves back before pegging forward again. The first of the rows is by
// one of the game's two players, and what follows a third player or an idle hour is another game.
fn about_to_take_back(name: Str, rows: [Row], names: [Text]) -> Int {
  var holes = 0
  for at, row in rows {
    if at > 0 and pause_before(rows, at) >= longest_pause { break }
    if names[at] == name {
      if row.points > 0 { break }
      holes -= row.points
    } else if names[at] != names[0] {
      break
    }
  }

  holes
}

// Returns where the next game began, if the moves from `first` to `latest` are enough to tell.
// They all came after a win, when players often finish counting.
fn next_game(rows: [Row], first: Size, latest: Size) -> Size? {
  if pause_before(rows, latest) >= usual_break { return latest }
  if rows[latest].time.at - rows[first - 1].time.at <= longest_counting_out { return none }

  // This has gone on too long, so it's a quick rematch.
  var start = first
  for at in first..=latest {
    if rows[at].points > 0 and pause_before(rows, at) > pause_before(rows, start) { start = at }
  }

  start
}

fn pause_before(rows: [Row], at: Size) -> Duration { rows[at].time.at - rows[at - 1].time.at }

// Returns where a third player's game began. Whoever pegged just before the newcomer may have
// stayed on to play it, so it began with the forward move after the longest pause in that player's
// last run of moves. The old game keeps its moves up to and including `last_kept`.
fn change_of_players(rows: [Row], names: [Text], last_kept: Size, newcomer: Size) -> Size {
  var start = newcomer
  for at in reverse last_kept + 1..newcomer {
    if names[at] != names[newcomer - 1] { break }
    if rows[at].points > 0 and pause_before(rows, at) > pause_before(rows, start) { start = at }
  }

  start
}

pub fn Game.of(take players: List<Text>, moves: [Move]) -> Game {
  // No movement is lost.
  claim every seat: Seat {
    net(result.moves, seat) + net(result.unscored, seat) == net(moves, seat)
  }

  // All is scored up to the winning move, and after it nobody gains a point.
  claim if winning_move(moves) is some(last) {
    result.winner == moves[last].seat
      and result.moves.size > last
      and result.moves[..=last] == moves[..=last]
      and every at in last + 1..result.moves.size { result.moves[at].points < 0 }
  } else {
    result.winner is none and result.moves == moves
  }

  last = Race.of(moves).won_at() else return Game { players, moves, unscored: [], winner: none }
  var scored = copy moves[..=last], unscored = List<Move>(), surplus = [0, 0]
  for at in last + 1..moves.size {
    // What's scored is the lowest that each peg has been since the winning move.
    invariant every seat: Seat {
      surplus[seat] >= 0 and net(scored, seat) + surplus[seat] == net(moves[..at], seat)
    }

    invariant every seat: Seat {
      every end in last + 1..=at { net(scored, seat) <= net(moves[..end], seat) }
    }

    invariant net(scored, moves[last].seat) >= 121

    // A backward move takes from what was pegged after the end, before it corrects the game.
    move = moves[at]
    ignored = max(move.points, -surplus[move.seat])
    surplus[move.seat] += ignored
    if ignored != 0 { unscored.push(Move { ..move, points: ignored }) }
    if ignored != move.points { scored.push(Move { ..move, points: move.points - ignored }) }
  }

  Game { players, moves: scored, unscored, winner: moves[last].seat }
}
