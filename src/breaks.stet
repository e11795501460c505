// Finds where the first game of a log ends, and the next begins.
import ./log { Row, winning_score }
import ./pegs { Move, Seat, net }
import ./race { Race, ends_with_repeg_to_121, winning_move }
import ./rematch { Choice, Start }
import ./repegs
import ./timing

// Players may go on pegging their counts after a win, but not for more moves than this. Nor do they
// pause for so long, unless the pegs then go home.
const most_counted_out = 20
const sure_break = 2m

// A game that's left for this long has been abandoned.
const longest_pause = 1h

// No count is larger.
const largest_count = 29

// One game's share of a log.
pub data Cut {
  moves: List<Move>,
  home: List<Move> = [],   // The moves that then reset the pegs, if they were logged.
  choice: Choice? = none,  // Of where it ends, if that had to be guessed.
}

// Returns the first game, which begins with a forward move.
pub fn first_game(rows: [Row]) -> Cut {
  require rows.size > 0 and rows[0].points > 0
  spec size = result.moves.size
  claim 0 < size <= rows.size and result.moves == first_moves(rows, size)

  // A game has two players, and no idle hour.
  claim every at in 0..size {
    not is_third_player(rows, at) and not follows_pause(rows, at, 1h)
  }

  // The moves that send the pegs home come straight after it, and are never part of it.
  claim result.moves + result.home == first_moves(rows, size + sent_home(rows, size))
  claim every at in 0..size { sent_home(rows, at) == 0 }

  // It never goes past a mark that ends it.
  claim every at in 0..size { not follows_end_mark(rows, at) }

  // The pegs going home leave nothing to guess.
  claim result.home.is_empty() or result.choice is none

  // It lasts until they do, or until `game over`, if all between a win and that is counting out.
  claim every end in 0..=rows.size {
    if lasts_until(rows, end) { size == end and result.choice is none }
  }

  // It ends no sooner than it's won, unless a mark says so, the pegs go home, the log ends, the
  // board is left or the players change.
  claim is_settled(rows, size)
    or follows_end_mark(rows, size)
    or sent_home(rows, size) > 0
    or size == rows.size
    or follows_pause(rows, size, 1h)
    or any newcomer in 0..rows.size { gives_way(rows, size, newcomer) }

  // Once it's won, it doesn't swallow the next game.
  claim every at in 0..size {
    if rows[at].points > 0 and follows_pause(rows, at, 2m) and is_settled(rows, at) {
      not result.home.is_empty()
    }
  }

  claim every first in 0..size {
    every at in first + 20..size {
      if may_open(rows, at) { not stays_settled(rows, first, at + 1) }
    }
  }

  // Once the game is won, `next_start` is where the next one is thought to begin.
  var so_far = Race.of([]), opponent_joined: Size? = none, next_start: Start? = none
  for at, row in rows {
    invariant so_far.moves.size == at and so_far.moves == first_moves(rows, at)
    invariant every earlier in 0..at {
      rows[earlier].name_key == rows[0].name_key
        or (opponent_joined is some(joined) and rows[earlier].name_key == rows[joined].name_key)
    }

    invariant if opponent_joined is some(joined) {
      joined < at and rows[joined].name_key != rows[0].name_key
    }

    invariant if next_start is some(start) { start.at <= at + 20 }
    invariant every first in 0..at {
      if stays_settled(rows, first, at) { next_start is some(start) and start.at <= first + 20 }
    }

    invariant every end in 0..=rows.size {
      if lasts_until(rows, end) { at <= end and next_start is none }
    }

    home = moves_home(rows, at, so_far.scores)
    if not home.is_empty() { return Cut { moves: so_far.moves, home } }

    if at > 0 and follows_end(rows, at) { break }
    if rows[at].name_key != rows[0].name_key {
      joined = opponent_joined else at
      if rows[at].name_key != rows[joined].name_key {
        if so_far.won_at() is not none {
          if row.points < 0 { return Cut { moves: so_far.moves } }  // That sends a peg home.
          break
        }

        start = newcomers_game(rows, at)
        proof first_moves_prefix(rows, start.at, at)
        return Cut { moves: so_far.moves[..start.at], choice: start.choice }
      }

      opponent_joined = joined
    }

    move = move_at(rows, at)
    if row.points > 0 and not so_far.is_repeg_to_121(move) {
      if not is_over(so_far, rows) {
        next_start = none
      } else if next_start is none {
        if with_counting_out(so_far, rows) is some(cut) { return cut }
        next_start = next_game(so_far, rows)
      }

      if next_start is some(start) and (at >= start.at or pause_before(rows, at) >= sure_break) {
        break
      }
    }

    so_far.push(move)
  }

  // A guess that was made after a win is void if the peg was then pulled back.
  Cut {
    moves: so_far.moves,
    choice: if so_far.won_at() is none { none } else { next_start?.choice },
  }
}

fn move_at(rows: [Row], at: Size) -> Move {
  row = rows[at]
  seat = if rows[at].name_key == rows[0].name_key { 0 } else { 1 }
  Move { seat, points: row.points, line: row.line, time: row.time }
}

// Returns the moves that send the pegs home, if row `at` is the first of them. `scores` has each
// peg's net movement before that row.
fn moves_home(rows: [Row], at: Size, scores: [Int; 2]) -> List<Move> {
  require at < rows.size
  claim if has_scores(rows, at, scores) { result.size == sent_home(rows, at) }
  claim if has_scores(rows, at, scores) {
    first_moves(rows, at) + result == first_moves(rows, at + sent_home(rows, at))
  }

  first = move_back(rows, at) else return []
  if is_far(first) and after(scores, [first]) == [0, 0] { return [first] }
  second = move_back(rows, at + 1) else return []
  if second.seat == first.seat { return [] }
  is_exact = (is_far(first) or is_far(second)) and after(scores, [first, second]) == [0, 0]
  if is_exact or (is_far(first) and is_far(second)) { [first, second] } else { [] }
}

// Returns a row's move, if it takes one of the game's pegs back.
fn move_back(rows: [Row], at: Size) -> Move? {
  if at == rows.size or rows[at].points >= 0 or is_newcomer(rows, at) { return none }
  move_at(rows, at)
}

// Whether a move goes further back than a correction would.
fn is_far(move: Move) -> Bool { move.points < -largest_count }

// Returns where these moves take the pegs from `scores`.
fn after(scores: [Int; 2], moves: [Move]) -> [Int; 2] {
  claim every seat: Seat { result[seat] == scores[seat] + net(moves, seat) }

  var pegs = scores
  for move in moves { pegs[move.seat] += move.points }
  pegs
}

// Whether a row is by neither of the first two players.
fn is_newcomer(rows: [Row], at: Size) -> Bool {
  require at < rows.size
  claim result == not is_in_first_pair(rows, at)

  rows[at].name_key != rows[0].name_key
    and rows[at].name_key != rows.first_where(row => row.name_key != rows[0].name_key)?.name_key
}

// Whether the game has a winner, who isn't about to pull the peg back below 121.
fn is_over(so_far: Race, rows: [Row]) -> Bool {
  claim if is_start_of(so_far, rows) { result == is_settled(rows, so_far.moves.size) }

  last = so_far.won_at() else return false
  next = so_far.moves.size
  pulled_back = about_to_take_back(rows[last].name_key, rows, next, so_far.scores)
  so_far.scores[so_far.moves[last].seat] - pulled_back >= winning_score
}

// Returns how far a player moves back, from `next` on, before pegging anything new. What follows a
// third player, an idle hour or a mark that ends the game is another game. Sending a peg home takes
// nothing back.
fn about_to_take_back(name: Str, rows: [Row], next: Size, scores: [Int; 2]) -> Int {
  require 0 < next < rows.size and not is_newcomer(rows, next)
  claim if has_scores(rows, next, scores) { result == taken_back(name, rows, next) }

  var holes = 0, pegs = scores
  for at in next..rows.size {
    invariant if has_scores(rows, next, scores) {
      has_scores(rows, at, pegs)
        and holes + taken_back(name, rows, at) == taken_back(name, rows, next)
    }

    if follows_end(rows, at) { break }
    if not moves_home(rows, at, pegs).is_empty() { break }
    pegs[move_at(rows, at).seat] += rows[at].points
    if rows[at].name_key == name {
      // Going back and promptly pegging again only takes back the difference.
      again = pegged_again(rows, at)
      holes -= min(rows[at].points, again)
      if rows[at].points > again { break }
    } else if rows[at].name_key != rows[next].name_key and is_newcomer(rows, at) {
      break
    }
  }

  holes
}

fn pegged_again(rows: [Row], at: Size) -> Int {
  repegs.pegged_again(move_at(rows, at - 1), move_at(rows, at))
}

// Whether nobody but the first row's player would peg anything new in a game that began there.
// A concession shows that a game was played all the same.
fn is_lone_game(rows: [Row]) -> Bool {
  var pegs = [0, 0], joined: Size? = none  // Where the opponent first pegs.
  for at, row in rows {
    if not moves_home(rows, at, pegs).is_empty() { break }
    if at > 0 and follows_end(rows, at) { break }

    // The opponent's one run of moves may go to a third player's game.
    if is_newcomer(rows, at) { return change_of_players(rows, at).0 <= (joined else at) }

    if row.known.conceder is not none { return false }
    pegs[move_at(rows, at).seat] += row.points
    if rows[at].name_key == rows[0].name_key {
      if joined is not none or pegs[0] >= winning_score { break }
    } else if row.points > pegged_again(rows, at) {
      joined = joined else at
    }
  }

  joined is none
}

// Returns where the next game likeliest begins, when this one is won and the next move is forward.
// That's no later than a sure break or a third player's move.
fn next_game(so_far: Race, rows: [Row]) -> Start {
  claim result.at <= so_far.moves.size + most_counted_out

  first = so_far.moves.size
  end = min(rows.size, first + most_counted_out)
  opponent = rows[..end].first_where(row => row.name_key != rows[0].name_key)?.name_key
  var limit = first
  while limit < end {
    if rows[limit].name_key != rows[0].name_key and rows[limit].name_key != opponent { break }
    if rows[limit].points > 0 and pause_before(rows, limit) >= sure_break { break }
    limit += 1
  }

  var latest = first
  while latest < limit and pause_before(rows, latest) < longest_pause { latest += 1 }

  // A third player who sends a peg home breaks off the play as surely as the log's end does.
  is_reset = limit < rows.size and rows[limit].points < 0 and is_newcomer(rows, limit)
  in_view = if is_reset { rows[..limit] } else { rows }

  // A game begins with a forward move, but not with one that returns a peg to 121 in this game.
  var race = so_far, starts = List<Size>()
  for at in first..limit {
    move = move_at(rows, at)
    if move.points > 0 and not race.is_repeg_to_121(move) { starts.push(at) }
    race.push(move)
  }

  if limit == in_view.size or rows[limit].points > 0 { starts.push(limit) }
  pace = timing.rough_pace(so_far.moves)
  rematch.likeliest_start(in_view, starts, latest, pace, at => { is_lone_game(rows[at..]) })
}

// Returns a won game with all that's counted out after it, if the log shows in time where that
// ends. The pegs may go home after any pause short of an idle hour, but `game over` has to be
// prompt.
fn with_counting_out(so_far: Race, rows: [Row]) -> Cut? {
  proved require is_start_of(so_far, rows) and so_far.moves.size > 0
  proved require every at in 0..so_far.moves.size { not is_third_player(rows, at) }
  spec won = so_far.moves.size
  claim if result is some(cut) {
    size = cut.moves.size
    won <= size <= rows.size
      and cut.moves == first_moves(rows, size)
      and cut.moves + cut.home == first_moves(rows, size + sent_home(rows, size))
      and cut.choice is none
      and (every at in won..size { goes_on(rows, at) })
      and counts_out(rows, won, size)
      and if sent_home(rows, size) > 0 {
        not cut.home.is_empty()
      } else {
        rows[size - 1].known.is_game_over and is_prompt(rows, won, size)
      }
  }

  claim every end in won + 1..=rows.size {
    if (every at in won..end { goes_on(rows, at) }) and ends_counting_out(rows, won, end) {
      result is some(cut) and cut.moves.size == end
    }
  }

  var moves = so_far.moves, pegs = so_far.scores, has_break = false
  var pegs_at_starts = List<[Int; 2]>()  // Where they were before each forward move.
  for at in so_far.moves.size..rows.size {
    invariant moves.size == at and moves == first_moves(rows, at)
    invariant has_scores(rows, at, pegs)
    invariant every earlier in won..at { goes_on(rows, earlier) }
    invariant counts_out(rows, won, at) and has_break == not is_prompt(rows, won, at)
    invariant every earlier in pegs_at_starts {
      any start in won..at { rows[start].points > 0 and has_scores(rows, start, earlier) }
    }

    home = moves_home(rows, at, pegs)
    if not home.is_empty() {
      // A reset of just what's been pegged since one of those shows that it began a short rematch.
      left = after(pegs, home)
      is_rematch = left != [0, 0] and pegs_at_starts.has(left)
      is_marked = rows[at - 1].known.is_game_over and not has_break
      return if is_rematch and not is_marked { none } else { Cut { moves, home } }
    }

    if rows[at - 1].known.ends_game() { break }
    if pause_before(rows, at) >= longest_pause or is_newcomer(rows, at) { return none }
    if rows[at].points > 0 {
      if at >= so_far.moves.size + most_counted_out { return none }
      if pause_before(rows, at) >= sure_break { has_break = true }
      pegs_at_starts.push(pegs)
    }

    move = move_at(rows, at)
    pegs[move.seat] += move.points
    moves.push(move)
  }

  if rows[moves.size - 1].known.is_game_over and not has_break { Cut { moves } } else { none }
}

// Whether a row comes after a mark that ends the game, or after an idle hour.
fn follows_end(rows: [Row], at: Size) -> Bool {
  rows[at - 1].known.ends_game() or pause_before(rows, at) >= longest_pause
}

fn pause_before(rows: [Row], at: Size) -> Duration { rows[at].time.at - rows[at - 1].time.at }

// Returns where a third player's game began, if nobody had won the last. There's only a choice if
// it's a close one.
fn newcomers_game(rows: [Row], newcomer: Size) -> Start {
  claim may_begin_game(rows, result.at, newcomer)

  (start, some(rival)) = change_of_players(rows, newcomer) else return Start { at: newcomer }
  stayed_on = if start == newcomer { rival } else { start }
  if is_lone_game(rows[stayed_on..]) { return Start { at: newcomer } }

  is_reset = rows[start].points < 0
  if is_reset or pause_before(rows, start) > pause_before(rows, rival) * 2 {
    return Start { at: start }
  }

  Start { at: start, choice: Choice.of(rows[min(start, rival)..max(start, rival)], none) }
}

// Whoever pegged just before a newcomer may have stayed on, and begun their game with any forward
// move of that last run. Returns the start with the longest pause and then the runner-up, taking
// the later on a tie.
fn change_of_players(rows: [Row], newcomer: Size) -> (Size, Size?) {
  claim may_begin_game(rows, result.0, newcomer)

  var start = newcomer, rival: Size? = none
  for at in reverse 1..newcomer {
    if rows[at].name_key != rows[newcomer - 1].name_key { break }
    if rows[at].points <= 0 { continue }
    if pause_before(rows, at) > pause_before(rows, start) {
      (start, rival) = (at, start)
    } else if rival is not some(other) or pause_before(rows, at) > pause_before(rows, other) {
      rival = at
    }
  }

  (start, rival)
}

// Whether `start` is the newcomer's move, or a forward one in the run before it.
spec fn may_begin_game(rows: [Row], start: Int, newcomer: Int) -> Bool {
  start == newcomer
    or (0 < start < newcomer <= rows.size
      and rows[start].points > 0
      and every at in start..newcomer { rows[at].name_key == rows[newcomer - 1].name_key })
}

// Returns the first `size` rows as the moves of one game.
spec fn first_moves(rows: [Row], size: Int) -> [Move] {
  claim if 0 <= size <= rows.size { result.size == size }

  if size <= 0 or size > rows.size { return [] }
  row = rows[size - 1]
  seat: Seat = if rows[size - 1].name_key == rows[0].name_key { 0 } else { 1 }
  first_moves(rows, size - 1) + [Move { seat, points: row.points, line: row.line, time: row.time }]
}

proof fn first_moves_prefix(rows: [Row], shorter: Int, size: Int) {
  require 0 <= shorter <= size <= rows.size
  claim first_moves(rows, size)[..shorter] == first_moves(rows, shorter)

  if shorter < size { first_moves_prefix(rows, shorter, size - 1) }
}

spec fn is_start_of(so_far: Race, rows: [Row]) -> Bool {
  so_far.moves.size < rows.size and so_far.moves == first_moves(rows, so_far.moves.size)
}

spec fn has_scores(rows: [Row], size: Int, scores: [Int; 2]) -> Bool {
  scores[0] == net(first_moves(rows, size), 0) and scores[1] == net(first_moves(rows, size), 1)
}

// Returns how many rows send the pegs home, if the first of them is at `at`, and otherwise 0.
spec fn sent_home(rows: [Row], at: Int) -> Int {
  if not is_move_back(rows, at) { return 0 }
  if rows[at].points < -29 and has_scores(rows, at + 1, [0, 0]) { return 1 }
  if not is_move_back(rows, at + 1) or rows[at].name_key == rows[at + 1].name_key { return 0 }
  if rows[at].points < -29 and rows[at + 1].points < -29 { return 2 }
  is_either_far = rows[at].points < -29 or rows[at + 1].points < -29
  if is_either_far and has_scores(rows, at + 2, [0, 0]) { 2 } else { 0 }
}

spec fn is_move_back(rows: [Row], at: Int) -> Bool {
  0 <= at < rows.size and rows[at].points < 0 and is_in_first_pair(rows, at)
}

// Whether nothing stops the game before `end`, where the pegs go home or it's marked as over, and
// any counting out is within its limits.
spec fn lasts_until(rows: [Row], end: Int) -> Bool {
  0 < end <= rows.size
    and (sent_home(rows, end) > 0 or rows[end - 1].known.is_game_over)
    and every at in 0..end {
      goes_on(rows, at)
        and if rows[at].points > 0 and is_settled(rows, at) { ends_counting_out(rows, at, end) }
    }
}

// Whether a row is by one of the same two players, and doesn't send a peg home or come after an
// idle hour or a mark that ends the game.
spec fn goes_on(rows: [Row], at: Int) -> Bool {
  sent_home(rows, at) == 0
    and not is_third_player(rows, at)
    and not follows_pause(rows, at, 1h)
    and not follows_end_mark(rows, at)
}

// Whether counting out from `first` is stopped in time, by the pegs going home or by `game over`.
spec fn ends_counting_out(rows: [Row], first: Int, end: Int) -> Bool {
  0 < end
    and counts_out(rows, first, end)
    and ((sent_home(rows, end) > 0 and not resets_rematch(rows, first, end))
      or (rows[end - 1].known.is_game_over and is_prompt(rows, first, end)))
}

// Whether the reset at `end` is exact for a game that began at `first` or later, and not for this.
spec fn resets_rematch(rows: [Row], first: Int, end: Int) -> Bool {
  size = end + sent_home(rows, end)
  moves = first_moves(rows, size)
  0 <= first
    and end <= rows.size
    and not has_scores(rows, size, [0, 0])
    and any start in first..end {
      rows[start].points > 0
        and net(first_moves(rows, start), 0) == net(moves, 0)
        and net(first_moves(rows, start), 1) == net(moves, 1)
    }
}

// Whether each forward move from `first` up to `end` is among the first 20.
spec fn counts_out(rows: [Row], first: Int, end: Int) -> Bool {
  0 <= first and end <= rows.size and every at in first..end {
    if rows[at].points > 0 { at < first + 20 }
  }
}

// Whether none of those follows a pause of two minutes.
spec fn is_prompt(rows: [Row], first: Int, end: Int) -> Bool {
  0 <= first and end <= rows.size and every at in first..end {
    if rows[at].points > 0 { not follows_pause(rows, at, 2m) }
  }
}

spec fn has_winner(rows: [Row], size: Int) -> Bool {
  winning_move(first_moves(rows, size)) is not none
}

// Whether the first `size` rows have a winner, who isn't about to pull the peg back below 121.
spec fn is_settled(rows: [Row], size: Int) -> Bool {
  if not (0 <= size < rows.size) { return false }
  moves = first_moves(rows, size)
  last = winning_move(moves) else return false
  net(moves, moves[last].seat) - taken_back(rows[last].name_key, rows, size) >= 121
}

// Whether a row could begin another game: it's forward, and doesn't return a peg to 121 in this
// one.
spec fn may_open(rows: [Row], at: Int) -> Bool {
  0 <= at < rows.size
    and rows[at].points > 0
    and not ends_with_repeg_to_121(first_moves(rows, at + 1))
}

// Whether row `first` could begin another game, and this is settled before each such up to `end`.
spec fn stays_settled(rows: [Row], first: Int, end: Int) -> Bool {
  0 <= first < end <= rows.size and may_open(rows, first) and every at in first..end {
    if may_open(rows, at) { is_settled(rows, at) }
  }
}

// Adds up a player's backward moves from `at`, less what they promptly peg again, until they peg
// more than that, while the same two play, the pegs don't go home and no mark ends the game.
spec fn taken_back(name: Str, rows: [Row], at: Int) -> Int {
  decreases rows.size - at

  if at <= 0 or at >= rows.size or follows_pause(rows, at, 1h) { return 0 }
  if sent_home(rows, at) > 0 or follows_end_mark(rows, at) { return 0 }
  if rows[at].name_key != name {
    return if is_in_first_pair(rows, at) { taken_back(name, rows, at + 1) } else { 0 }
  }

  (points, before) = (rows[at].points, rows[at - 1].points)
  if points <= 0 { return taken_back(name, rows, at + 1) - points }
  if before >= 0 or rows[at - 1].name_key != name or follows_pause(rows, at, 30s) { return 0 }
  if points > -before { before } else { taken_back(name, rows, at + 1) - points }
}

spec fn follows_pause(rows: [Row], at: Int, length: Duration) -> Bool {
  0 < at < rows.size and rows[at].time.at - rows[at - 1].time.at >= length
}

spec fn follows_end_mark(rows: [Row], at: Int) -> Bool {
  0 < at <= rows.size
    and (rows[at - 1].known.is_game_over or rows[at - 1].known.conceder is not none)
}

spec fn is_in_first_pair(rows: [Row], at: Int) -> Bool {
  if not (0 <= at < rows.size) { return false }
  rows[at].name_key == rows[0].name_key
    or (rows.find_where(row => row.name_key != rows[0].name_key) is some(second)
      and rows[at].name_key == rows[second].name_key)
}

spec fn is_third_player(rows: [Row], at: Int) -> Bool {
  0 <= at < rows.size and rows[at].name_key != rows[0].name_key and any earlier in 0..at {
    rows[earlier].name_key != rows[0].name_key and rows[earlier].name_key != rows[at].name_key
  }
}

// Whether a game that has `size` rows can have ended because of a third player's move. Any rows
// between are by one player, who stayed on, and the game had its winner without them if it had one.
spec fn gives_way(rows: [Row], size: Int, newcomer: Int) -> Bool {
  0 <= size <= newcomer
    and is_third_player(rows, newcomer)
    and (every at in size..newcomer { rows[at].name_key == rows[size].name_key })
    and (size == newcomer or rows[size].points > 0)
    and (has_winner(rows, size) or not has_winner(rows, newcomer))
}
