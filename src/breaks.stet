// Finds where the first game of a log ends, and the next begins. Each rule has its own module:
// - walks.stet and resets.stet say where the log itself stops a game.
// - pullbacks.stet says whether a win stands, and counting_out.stet what may still follow it.
// - rematch.stet guesses the cut after a win, and newcomers.stet the cut before a third player.
// - lone_games.stet keeps either guess from making a game with nobody.
import ./counting_out { ends_counting_out, follows_sure_break }
import ./cuts { Cut }
import ./log { Row }
import ./newcomers { gives_way }
import ./pullbacks { is_over, is_settled }
import ./race { Race, ends_with_repeg_to_121 }
import ./rematch
import ./resets { sent_home }
import ./walks { Walk, first_moves, follows_end_mark, follows_pause, goes_on, is_third_player }

// Returns where the first game ends. It begins with a forward move.
pub fn first_game(rows: [Row]) -> Cut {
  require rows.size > 0 and rows[0].points > 0
  spec size = result.at
  claim 0 < size <= rows.size

  // A game has two players, and no idle hour.
  claim every at in 0..size {
    not is_third_player(rows, at) and not follows_pause(rows, at, 1h)
  }

  // The moves that send the pegs home come straight after it, and are never part of it.
  claim result.reset == sent_home(rows, size)
  claim every at in 0..size { sent_home(rows, at) == 0 }

  // It never goes past a mark that ends it.
  claim every at in 0..size { not follows_end_mark(rows, at) }

  // The pegs going home leave nothing to guess.
  claim result.reset == 0 or result.choice is none

  // It lasts until they do, or until `game over`, if all between a win and that is counting out.
  claim every end in 0..=rows.size {
    if lasts_until(rows, end) { size == end and result.choice is none }
  }

  // It ends no sooner than it's won, unless a mark says so, the pegs go home, the log ends, the
  // board is left or the players change.
  claim is_settled(rows, size)
    or follows_end_mark(rows, size)
    or sent_home(rows, size) > 0
    or size == rows.size
    or follows_pause(rows, size, 1h)
    or any newcomer in 0..rows.size { gives_way(rows, size, newcomer) }

  // Once it's won, it doesn't swallow the next game.
  claim every at in 0..size {
    if rows[at].points > 0 and follows_pause(rows, at, 2m) and is_settled(rows, at) {
      result.reset > 0
    }
  }

  claim every first in 0..size {
    every at in first + 20..size {
      if may_open(rows, at) { not stays_settled(rows, first, at + 1) }
    }
  }

  // Once the game is won, `next_start` is where the next one is thought to begin.
  var walk = Walk.new(rows), race = Race.of([]), next_start: Cut? = none
  while walk.stop() is none {
    invariant walk.rows == rows and race.moves == first_moves(rows, walk.at)
    invariant every at in 0..walk.at { goes_on(rows, at) }
    invariant if next_start is some(start) { start.at <= walk.at + 20 }
    invariant every first in 0..walk.at {
      if stays_settled(rows, first, walk.at) {
        next_start is some(start) and start.at <= first + 20
      }
    }

    invariant every end in 0..=rows.size {
      if lasts_until(rows, end) { walk.at <= end and next_start is none }
    }

    move = walk.move()
    if move.points > 0 and not race.is_repeg_to_121(move) {
      if not is_over(walk, race) {
        next_start = none
      } else if next_start is none {
        if counting_out.find_end(walk) is some(cut) { return cut }
        next_start = rematch.guess_start(walk, race)
      }

      if next_start is some(start) and (walk.at >= start.at or follows_sure_break(walk)) { break }
    }

    race.push(move)
    walk.step()
  }

  is_won = race.won_at() is not none
  match walk.stop() {
    some(:reset(reset)) => Cut { at: walk.at, reset: reset.size }
    some(:third_player) if not is_won => newcomers.guess_start(rows, walk.at)

    // A third player's backward move sends a peg home, which leaves nothing to guess.
    some(:third_player) if rows[walk.at].points < 0 => Cut { at: walk.at }

    // A guess that was made after a win is void if the peg was then pulled back.
    else => Cut { at: walk.at, choice: if is_won { next_start?.choice } else { none } }
  }
}

// Whether nothing stops the game before `end`, where the pegs go home or it's marked as over, and
// any counting out is within its limits.
spec fn lasts_until(rows: [Row], end: Int) -> Bool {
  0 < end <= rows.size
    and (sent_home(rows, end) > 0 or rows[end - 1].known.is_game_over)
    and every at in 0..end {
      goes_on(rows, at)
        and if rows[at].points > 0 and is_settled(rows, at) { ends_counting_out(rows, at, end) }
    }
}

// Whether a row could begin another game: it's forward, and doesn't return a peg to 121 in this
// one.
spec fn may_open(rows: [Row], at: Int) -> Bool {
  0 <= at < rows.size
    and rows[at].points > 0
    and not ends_with_repeg_to_121(first_moves(rows, at + 1))
}

// Whether row `first` could begin another game, and this is settled before each such up to `end`.
spec fn stays_settled(rows: [Row], first: Int, end: Int) -> Bool {
  0 <= first < end <= rows.size and may_open(rows, first) and every at in first..end {
    if may_open(rows, at) { is_settled(rows, at) }
  }
}
