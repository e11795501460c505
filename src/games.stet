// Divides a log into games, and finds where each one was won.
import unicode
import ./log { Row, winning_score }
import ./pegs { Move, Seat, net }
import ./race { Race, winning_move }

// Gathering the cards, cutting and dealing for a new game usually takes at least this long.
const usual_break = 30s

// Players may go on pegging their counts for this long after a win.
const longest_counting_out = 45s

// A game that's left for this long has been abandoned.
const longest_pause = 1h

pub type Game {
  pub readonly players: List<Text>,   // By seat. There's only one if the other never moved a peg.
  pub readonly moves: List<Move>,     // Up to the winning move, and then any corrections to those.
  pub readonly unscored: List<Move>,  // What was pegged after the game had ended.
  pub readonly winner: Seat?,
}
  // The winner, and nobody else, ends with 121 or more.
  claim every seat: Seat { (net(@moves, seat) >= 121) == (@winner == seat) }

pub fn Game.name(self, seat: Seat) -> Str { @players.get(seat) else "(opponent)" }

pub fn split(rows: [Row]) -> List<Game> {
  names = rows.map(row => unicode.name_key(row.player))
  var games = List<Game>(), start = 0
  while start < rows.size {
    end = start + first_game_size(rows[start..], names[start..])
    var players = List<Text>(), moves = List<Move>()
    for at in start..end {
      row = rows[at]
      seat: Seat = if names[at] == names[start] { 0 } else { 1 }
      if seat == players.size { players.push(row.player) }
      moves.push(Move { seat, points: row.points, line: row.line, time: row.time })
    }

    games.push(Game.of(players, moves))
    start = end
  }

  games
}

// Returns how many rows belong to the first game. `names` has a key for each row's player.
fn first_game_size(rows: [Row], names: [Text]) -> Size {
  // `won_before` is the first forward move since the game was won.
  var scores = Map<Text, Int>(), won_before: Size? = none
  for at, row in rows {
    if at > 0 and pause_before(rows, at) >= longest_pause { return at }
    if row.points > 0 {
      is_over = scores.any((name, score) => has_won(name, score, rows[at..], names[at..]))
      won_before = if is_over { won_before else at } else { none }
      if won_before is some(first) and next_game(rows, first, at) is some(start) { return start }
    }

    if scores.size == 2 and not scores.has(names[at]) { return change_of_players(rows, names, at) }
    scores.get_or_insert(names[at], 0) += row.points
  }

  rows.size
}

// Returns where the next game began, if the moves from `first` to `latest` are enough to tell.
// They all came after a win, when players often finish counting.
fn next_game(rows: [Row], first: Size, latest: Size) -> Size? {
  if pause_before(rows, latest) >= usual_break { return latest }
  if rows[latest].time.at - rows[first - 1].time.at <= longest_counting_out { return none }

  // This has gone on too long, so it's a quick rematch.
  var start = first
  for at in first..=latest {
    if rows[at].points > 0 and pause_before(rows, at) > pause_before(rows, start) { start = at }
  }

  start
}

fn pause_before(rows: [Row], at: Size) -> Duration { rows[at].time.at - rows[at - 1].time.at }

// Whether a score is enough to win, after any corrections that its player is about to make.
fn has_won(name: Str, score: Int, rows: [Row], names: [Text]) -> Bool {
  var standing = score
  for at, row in rows {
    if standing < winning_score { break }
    if at > 0 and pause_before(rows, at) >= longest_pause { break }
    if names[at] != name { continue }
    if row.points > 0 { break }
    standing += row.points
  }

  standing >= winning_score
}

// Returns where a third player's game began. Whoever pegged just before the newcomer may have
// stayed on to play it, so it began at the longest pause in that player's last run of moves.
fn change_of_players(rows: [Row], names: [Text], newcomer: Size) -> Size {
  var start = newcomer
  for at in reverse 1..newcomer {
    if names[at] != names[newcomer - 1] { break }
    if pause_before(rows, at) > pause_before(rows, start) { start = at }
  }

  start
}

pub fn Game.of(take players: List<Text>, moves: [Move]) -> Game {
  // No movement is lost.
  claim every seat: Seat {
    net(result.moves, seat) + net(result.unscored, seat) == net(moves, seat)
  }

  // All is scored up to the winning move, and after it nobody gains a point.
  claim if winning_move(moves) is some(last) {
    result.winner == moves[last].seat
      and result.moves.size > last
      and result.moves[..=last] == moves[..=last]
      and every at in last + 1..result.moves.size { result.moves[at].points < 0 }
  } else {
    result.winner is none and result.moves == moves
  }

  last = Race.of(moves).won_at() else return Game { players, moves, unscored: [], winner: none }
  var scored = copy moves[..=last], unscored = List<Move>(), surplus = [0, 0]
  for at in last + 1..moves.size {
    // What's scored is the lowest that each peg has been since the winning move.
    invariant every seat: Seat {
      surplus[seat] >= 0 and net(scored, seat) + surplus[seat] == net(moves[..at], seat)
    }

    invariant every seat: Seat {
      every end in last + 1..=at { net(scored, seat) <= net(moves[..end], seat) }
    }

    invariant net(scored, moves[last].seat) >= 121

    // A backward move takes from what was pegged after the end, before it corrects the game.
    move = moves[at]
    ignored = max(move.points, -surplus[move.seat])
    surplus[move.seat] += ignored
    if ignored != 0 { unscored.push(Move { ..move, points: ignored }) }
    if ignored != move.points { scored.push(Move { ..move, points: move.points - ignored }) }
  }

  Game { players, moves: scored, unscored, winner: moves[last].seat }
}
