// Finds where the first game of a log ends, and the next begins.
import ./cuts { Choice, Cut }
import ./log { Row, pause_before, winning_score }
import ./pegs { net }
import ./race { Race, ends_with_repeg_to_121, winning_move }
import ./rematch
import ./resets { sent_home }
import ./timing
import ./walks {
  Walk, first_moves, follows_end_mark, follows_pause, goes_on, has_scores, is_in_first_pair,
  is_third_player, longest_pause,
}

// Players may go on pegging their counts after a win, but not for more moves than this. Nor do they
// pause for so long, unless the pegs then go home.
const most_counted_out = 20
const sure_break = 2m

// Returns where the first game ends. It begins with a forward move.
pub fn first_game(rows: [Row]) -> Cut {
  require rows.size > 0 and rows[0].points > 0
  spec size = result.at
  claim 0 < size <= rows.size

  // A game has two players, and no idle hour.
  claim every at in 0..size {
    not is_third_player(rows, at) and not follows_pause(rows, at, 1h)
  }

  // The moves that send the pegs home come straight after it, and are never part of it.
  claim result.reset == sent_home(rows, size)
  claim every at in 0..size { sent_home(rows, at) == 0 }

  // It never goes past a mark that ends it.
  claim every at in 0..size { not follows_end_mark(rows, at) }

  // The pegs going home leave nothing to guess.
  claim result.reset == 0 or result.choice is none

  // It lasts until they do, or until `game over`, if all between a win and that is counting out.
  claim every end in 0..=rows.size {
    if lasts_until(rows, end) { size == end and result.choice is none }
  }

  // It ends no sooner than it's won, unless a mark says so, the pegs go home, the log ends, the
  // board is left or the players change.
  claim is_settled(rows, size)
    or follows_end_mark(rows, size)
    or sent_home(rows, size) > 0
    or size == rows.size
    or follows_pause(rows, size, 1h)
    or any newcomer in 0..rows.size { gives_way(rows, size, newcomer) }

  // Once it's won, it doesn't swallow the next game.
  claim every at in 0..size {
    if rows[at].points > 0 and follows_pause(rows, at, 2m) and is_settled(rows, at) {
      result.reset > 0
    }
  }

  claim every first in 0..size {
    every at in first + 20..size {
      if may_open(rows, at) { not stays_settled(rows, first, at + 1) }
    }
  }

  // Once the game is won, `next_start` is where the next one is thought to begin.
  var walk = Walk.new(rows), race = Race.of([]), next_start: Cut? = none
  while walk.stop() is none {
    invariant walk.rows == rows and race.moves == first_moves(rows, walk.at)
    invariant every at in 0..walk.at { goes_on(rows, at) }
    invariant if next_start is some(start) { start.at <= walk.at + 20 }
    invariant every first in 0..walk.at {
      if stays_settled(rows, first, walk.at) {
        next_start is some(start) and start.at <= first + 20
      }
    }

    invariant every end in 0..=rows.size {
      if lasts_until(rows, end) { walk.at <= end and next_start is none }
    }

    move = walk.move()
    if move.points > 0 and not race.is_repeg_to_121(move) {
      if not is_over(walk, race) {
        next_start = none
      } else if next_start is none {
        if with_counting_out(walk) is some(cut) { return cut }
        next_start = next_game(walk, race)
      }

      if next_start is some(start) and (walk.at >= start.at or follows_sure_break(walk)) { break }
    }

    race.push(move)
    walk.step()
  }

  is_won = race.won_at() is not none
  match walk.stop() {
    some(:reset(reset)) => Cut { at: walk.at, reset: reset.size }
    some(:third_player) if not is_won => newcomers_game(rows, walk.at)

    // A third player's backward move sends a peg home, which leaves nothing to guess.
    some(:third_player) if rows[walk.at].points < 0 => Cut { at: walk.at }

    // A guess that was made after a win is void if the peg was then pulled back.
    else => Cut { at: walk.at, choice: if is_won { next_start?.choice } else { none } }
  }
}

// Whether the next move is forward, and comes too late to be counting out.
fn follows_sure_break(walk: Walk) -> Bool {
  walk.rows[walk.at].points > 0 and pause_before(walk.rows, walk.at) >= sure_break
}

// Whether the game has a winner, who isn't about to pull the peg back below 121. `race` has the
// moves that have been walked.
fn is_over(walk: Walk, race: Race) -> Bool {
  claim if walk.at < walk.rows.size and race.moves == first_moves(walk.rows, walk.at) {
    result == is_settled(walk.rows, walk.at)
  }

  last = race.won_at() else return false
  pulled_back = about_to_take_back(walk.rows[last].name_key, walk)
  race.scores[race.moves[last].seat] - pulled_back >= winning_score
}

// Returns how far a player moves back from here on, before they peg anything new or the game stops.
fn about_to_take_back(name_key: Str, start: Walk) -> Int {
  require start.at > 0
  spec rows = start.rows
  claim result == taken_back(name_key, rows, start.at)

  var walk = start, holes = 0
  while walk.stop() is none {
    invariant walk.rows == rows and walk.at > 0
    invariant holes + taken_back(name_key, rows, walk.at) == taken_back(name_key, rows, start.at)

    if walk.rows[walk.at].name_key == name_key {
      (points, again) = (walk.move().points, walk.pegged_again())
      if points > again { return holes - again }
      holes -= points
    }

    walk.step()
  }

  holes
}

// Whether nobody but the first row's player would peg anything new in a game that began there.
// A concession shows that a game was played all the same.
fn is_lone_game(rows: [Row]) -> Bool {
  var walk = Walk.new(rows), joined: Size? = none  // Where the opponent first pegs.
  while walk.stop() is none {
    if rows[walk.at].known.conceder is not none { return false }
    move = walk.move()
    if move.seat == 0 {
      if joined is not none { return false }
      if walk.pegs[0] + move.points >= winning_score { return true }
    } else if move.points > walk.pegged_again() {
      joined = joined else walk.at
    }

    walk.step()
  }

  // The opponent's one run of moves may go to a third player's game.
  run = joined else return true
  walk.stop() == :third_player and change_of_players(rows, walk.at).0 <= run
}

// Returns where the next game likeliest begins, when this one is won and the next move is forward.
// That's no later than a sure break or a third player's move.
fn next_game(won: Walk, so_far: Race) -> Cut {
  claim result.at <= won.at + most_counted_out

  // A game begins with a forward move, but not with one that returns a peg to 121 in this game.
  rows = won.rows
  var walk = won, race = so_far, starts = List<Size>()
  while walk.at < won.at + most_counted_out
      and walk.has_own_move()
      and not follows_sure_break(walk) {
    move = walk.move()
    if move.points > 0 and not race.is_repeg_to_121(move) { starts.push(walk.at) }
    race.push(move)
    walk.step()
  }

  var latest = won.at
  while latest < walk.at and pause_before(rows, latest) < longest_pause { latest += 1 }

  // A third player who sends a peg home breaks off the play as surely as the log's end does.
  is_reset = walk.meets_third_player() and rows[walk.at].points < 0
  in_view = if is_reset { rows[..walk.at] } else { rows }
  if walk.at == in_view.size or rows[walk.at].points > 0 { starts.push(walk.at) }
  pace = timing.rough_pace(so_far.moves)
  rematch.likeliest_start(in_view, starts, latest, pace, at => is_lone_game(rows[at..]))
}

// Returns where a won game ends with all that's counted out after it, if the log shows that in
// time. The pegs may go home after any pause short of an idle hour, but `game over` has to be
// prompt.
fn with_counting_out(won: Walk) -> Cut? {
  proved require won.at > 0
  spec rows = won.rows
  claim if result is some(cut) {
    won.at <= cut.at <= rows.size
      and cut.reset == sent_home(rows, cut.at)
      and cut.choice is none
      and (every at in won.at..cut.at { goes_on(rows, at) })
      and counts_out(rows, won.at, cut.at)
      and (cut.reset > 0
        or (rows[cut.at - 1].known.is_game_over and is_prompt(rows, won.at, cut.at)))
  }

  claim every end in won.at + 1..=rows.size {
    if (every at in won.at..end { goes_on(rows, at) }) and ends_counting_out(rows, won.at, end) {
      result is some(cut) and cut.at == end
    }
  }

  var walk = won, has_break = false
  var pegs_at_starts = List<[Int; 2]>()  // Where they were before each forward move.
  while walk.stop() is none {
    invariant walk.rows == rows and walk.at >= won.at
    invariant every at in won.at..walk.at { goes_on(rows, at) }
    invariant counts_out(rows, won.at, walk.at)
      and has_break == not is_prompt(rows, won.at, walk.at)
    invariant every pegs in pegs_at_starts {
      any start in won.at..walk.at { rows[start].points > 0 and has_scores(rows, start, pegs) }
    }

    if walk.move().points > 0 {
      if walk.at >= won.at + most_counted_out { return none }
      if follows_sure_break(walk) { has_break = true }
      pegs_at_starts.push(walk.pegs)
    }

    walk.step()
  }

  is_marked = walk.rows[walk.at - 1].known.is_game_over and not has_break
  some(:reset(reset)) = walk.stop() else return if is_marked { Cut { at: walk.at } } else { none }

  // A reset of just what's been pegged since one of those shows that it began a short rematch.
  is_rematch = not reset.is_exact() and pegs_at_starts.has(reset.pegs_left)
  if is_rematch and not is_marked { none } else { Cut { at: walk.at, reset: reset.size } }
}

// Returns where a third player's game began, if nobody had won the last. There's only a choice if
// it's a close one.
fn newcomers_game(rows: [Row], newcomer: Size) -> Cut {
  claim may_begin_game(rows, result.at, newcomer) and result.reset == 0

  (start, some(rival)) = change_of_players(rows, newcomer) else return Cut { at: newcomer }
  stayed_on = if start == newcomer { rival } else { start }
  if is_lone_game(rows[stayed_on..]) { return Cut { at: newcomer } }

  is_reset = rows[start].points < 0
  if is_reset or pause_before(rows, start) > pause_before(rows, rival) * 2 {
    return Cut { at: start }
  }

  Cut { at: start, choice: Choice.of(rows[min(start, rival)..max(start, rival)], :close_call) }
}

// Whoever pegged just before a newcomer may have stayed on, and begun their game with any forward
// move of that last run. Returns the start with the longest pause and then the runner-up, taking
// the later on a tie.
fn change_of_players(rows: [Row], newcomer: Size) -> (Size, Size?) {
  claim may_begin_game(rows, result.0, newcomer)

  var start = newcomer, rival: Size? = none
  for at in reverse 1..newcomer {
    if rows[at].name_key != rows[newcomer - 1].name_key { break }
    if rows[at].points <= 0 { continue }
    if pause_before(rows, at) > pause_before(rows, start) {
      (start, rival) = (at, start)
    } else if rival is not some(other) or pause_before(rows, at) > pause_before(rows, other) {
      rival = at
    }
  }

  (start, rival)
}

// Whether `start` is the newcomer's move, or a forward one in the run before it.
spec fn may_begin_game(rows: [Row], start: Int, newcomer: Int) -> Bool {
  start == newcomer
    or (0 < start < newcomer <= rows.size
      and rows[start].points > 0
      and every at in start..newcomer { rows[at].name_key == rows[newcomer - 1].name_key })
}

// Whether nothing stops the game before `end`, where the pegs go home or it's marked as over, and
// any counting out is within its limits.
spec fn lasts_until(rows: [Row], end: Int) -> Bool {
  0 < end <= rows.size
    and (sent_home(rows, end) > 0 or rows[end - 1].known.is_game_over)
    and every at in 0..end {
      goes_on(rows, at)
        and if rows[at].points > 0 and is_settled(rows, at) { ends_counting_out(rows, at, end) }
    }
}

// Whether counting out from `first` is stopped in time, by the pegs going home or by `game over`.
spec fn ends_counting_out(rows: [Row], first: Int, end: Int) -> Bool {
  0 < end
    and counts_out(rows, first, end)
    and ((sent_home(rows, end) > 0 and not resets_rematch(rows, first, end))
      or (rows[end - 1].known.is_game_over and is_prompt(rows, first, end)))
}

// Whether the reset at `end` is exact for a game that began at `first` or later, and not for this.
spec fn resets_rematch(rows: [Row], first: Int, end: Int) -> Bool {
  size = end + sent_home(rows, end)
  moves = first_moves(rows, size)
  0 <= first
    and end <= rows.size
    and not has_scores(rows, size, [0, 0])
    and any start in first..end {
      rows[start].points > 0
        and net(first_moves(rows, start), 0) == net(moves, 0)
        and net(first_moves(rows, start), 1) == net(moves, 1)
    }
}

// Whether each forward move from `first` up to `end` is among the first 20.
spec fn counts_out(rows: [Row], first: Int, end: Int) -> Bool {
  0 <= first and end <= rows.size and every at in first..end {
    if rows[at].points > 0 { at < first + 20 }
  }
}

// Whether none of those follows a pause of two minutes.
spec fn is_prompt(rows: [Row], first: Int, end: Int) -> Bool {
  0 <= first and end <= rows.size and every at in first..end {
    if rows[at].points > 0 { not follows_pause(rows, at, 2m) }
  }
}

spec fn has_winner(rows: [Row], size: Int) -> Bool {
  winning_move(first_moves(rows, size)) is not none
}

// Whether the first `size` rows have a winner, who isn't about to pull the peg back below 121.
spec fn is_settled(rows: [Row], size: Int) -> Bool {
  if not (0 <= size < rows.size) { return false }
  moves = first_moves(rows, size)
  last = winning_move(moves) else return false
  net(moves, moves[last].seat) - taken_back(rows[last].name_key, rows, size) >= 121
}

// Whether a row could begin another game: it's forward, and doesn't return a peg to 121 in this
// one.
spec fn may_open(rows: [Row], at: Int) -> Bool {
  0 <= at < rows.size
    and rows[at].points > 0
    and not ends_with_repeg_to_121(first_moves(rows, at + 1))
}

// Whether row `first` could begin another game, and this is settled before each such up to `end`.
spec fn stays_settled(rows: [Row], first: Int, end: Int) -> Bool {
  0 <= first < end <= rows.size and may_open(rows, first) and every at in first..end {
    if may_open(rows, at) { is_settled(rows, at) }
  }
}

// Adds up a player's backward moves from `at`, less what they promptly peg again, until they peg
// more than that, while the same two play, the pegs don't go home and no mark ends the game.
spec fn taken_back(name: Str, rows: [Row], at: Int) -> Int {
  decreases rows.size - at

  if at <= 0 or at >= rows.size or follows_pause(rows, at, 1h) { return 0 }
  if sent_home(rows, at) > 0 or follows_end_mark(rows, at) { return 0 }
  if rows[at].name_key != name {
    return if is_in_first_pair(rows, at) { taken_back(name, rows, at + 1) } else { 0 }
  }

  (points, before) = (rows[at].points, rows[at - 1].points)
  if points <= 0 { return taken_back(name, rows, at + 1) - points }
  if before >= 0 or rows[at - 1].name_key != name or follows_pause(rows, at, 30s) { return 0 }
  if points > -before { before } else { taken_back(name, rows, at + 1) - points }
}

// Whether a game that has `size` rows can have ended because of a third player's move. Any rows
// between are by one player, who stayed on, and the game had its winner without them if it had one.
spec fn gives_way(rows: [Row], size: Int, newcomer: Int) -> Bool {
  0 <= size <= newcomer
    and is_third_player(rows, newcomer)
    and (every at in size..newcomer { rows[at].name_key == rows[size].name_key })
    and (size == newcomer or rows[size].points > 0)
    and (has_winner(rows, size) or not has_winner(rows, newcomer))
}
