// Counting out is pegging the rest of a deal after the win. It stays with the won game.
import ./cuts { Cut }
import ./log { Row, pause_before }
import ./pegs { net }
import ./resets { sent_home }
import ./walks { Walk, first_moves, follows_pause, goes_on, has_scores }

// Players may go on pegging their counts after a win, but not for more moves than this. Nor do they
// pause for so long, unless the pegs then go home.
pub const most_counted_out = 20
const sure_break = 2m

// Whether the next move is forward, and comes too late to be counting out.
pub fn follows_sure_break(walk: Walk) -> Bool {
  walk.rows[walk.at].points > 0 and pause_before(walk.rows, walk.at) >= sure_break
}

// Returns where a won game ends with all that's counted out after it, if the log shows that in
// time. The pegs may go home after any pause short of an idle hour, but `game over` has to be
// prompt.
pub fn find_end(won: Walk) -> Cut? {
  proved require won.at > 0
  spec rows = won.rows
  claim if result is some(cut) {
    won.at <= cut.at <= rows.size
      and cut.reset == sent_home(rows, cut.at)
      and cut.choice is none
      and (every at in won.at..cut.at { goes_on(rows, at) })
      and counts_out(rows, won.at, cut.at)
      and (cut.reset > 0
        or (rows[cut.at - 1].known.is_game_over and is_prompt(rows, won.at, cut.at)))
  }

  claim every end in won.at + 1..=rows.size {
    if (every at in won.at..end { goes_on(rows, at) }) and ends_counting_out(rows, won.at, end) {
      result is some(cut) and cut.at == end
    }
  }

  var walk = won, has_break = false
  var pegs_at_starts = List<[Int; 2]>()  // Where they were before each forward move.
  while walk.stop() is none {
    invariant counts_out(rows, won.at, walk.at)
      and has_break == not is_prompt(rows, won.at, walk.at)
    invariant every pegs in pegs_at_starts {
      any start in won.at..walk.at { rows[start].points > 0 and has_scores(rows, start, pegs) }
    }

    if walk.move().points > 0 {
      if walk.at >= won.at + most_counted_out { return none }
      if follows_sure_break(walk) { has_break = true }
      pegs_at_starts.push(walk.pegs)
    }

    walk.step()
  }

  is_marked = walk.rows[walk.at - 1].known.is_game_over and not has_break
  some(:reset(reset)) = walk.stop() else return if is_marked { Cut { at: walk.at } } else { none }

  // A reset of just what's been pegged since one of those shows that it began a short rematch.
  is_rematch = not reset.is_exact() and pegs_at_starts.has(reset.pegs_left)
  if is_rematch and not is_marked { none } else { Cut { at: walk.at, reset: reset.size } }
}

// Whether counting out from `first` is stopped in time, by the pegs going home or by `game over`.
pub spec fn ends_counting_out(rows: [Row], first: Int, end: Int) -> Bool {
  0 < end
    and counts_out(rows, first, end)
    and ((sent_home(rows, end) > 0 and not resets_rematch(rows, first, end))
      or (rows[end - 1].known.is_game_over and is_prompt(rows, first, end)))
}

// Whether the reset at `end` is exact for a game that began at `first` or later, and not for this.
spec fn resets_rematch(rows: [Row], first: Int, end: Int) -> Bool {
  size = end + sent_home(rows, end)
  moves = first_moves(rows, size)
  0 <= first
    and end <= rows.size
    and not has_scores(rows, size, [0, 0])
    and any start in first..end {
      rows[start].points > 0
        and net(first_moves(rows, start), 0) == net(moves, 0)
        and net(first_moves(rows, start), 1) == net(moves, 1)
    }
}

// Whether each forward move from `first` up to `end` is among the first 20.
spec fn counts_out(rows: [Row], first: Int, end: Int) -> Bool {
  0 <= first and end <= rows.size and every at in first..end {
    if rows[at].points > 0 { at < first + 20 }
  }
}

// Whether none of those follows a pause of two minutes.
spec fn is_prompt(rows: [Row], first: Int, end: Int) -> Bool {
  0 <= first and end <= rows.size and every at in first..end {
    if rows[at].points > 0 { not follows_pause(rows, at, 2m) }
  }
}
