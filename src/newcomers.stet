// Guesses where a third player's game begins, if nobody had won the last. Whoever pegged just
// before the newcomer may have stayed on, and begun that game with any forward move of their last
// run.
import ./cuts { Choice, Cut }
import ./log { Row, pause_before }
import ./lone_games { is_lone_game }
import ./race { winning_move }
import ./walks { first_moves, is_third_player }

// `newcomer` is the position of the third player's first row.
pub fn guess_start(rows: [Row], newcomer: Size) -> Cut {
  claim may_begin_game(rows, result.at, newcomer) and result.reset == 0

  (start, some(rival)) = two_likeliest_starts(rows, newcomer) else return Cut { at: newcomer }
  stayed_on = if start == newcomer { rival } else { start }
  if is_lone_game(rows[stayed_on..]) { return Cut { at: newcomer } }

  sends_peg_home = rows[start].points < 0
  is_clear = sends_peg_home or pause_before(rows, start) > pause_before(rows, rival) * 2
  if is_clear { return Cut { at: start } }
  Cut { at: start, choice: Choice.of(rows[min(start, rival)..max(start, rival)], :close_call) }
}

// Returns the start with the longest pause and then the runner-up, taking the later on a tie.
pub fn two_likeliest_starts(rows: [Row], newcomer: Size) -> (Size, Size?) {
  claim may_begin_game(rows, result.0, newcomer)

  var start = newcomer, rival: Size? = none
  for at in reverse 1..newcomer {
    if rows[at].name_key != rows[newcomer - 1].name_key { break }
    if rows[at].points <= 0 { continue }
    if pause_before(rows, at) > pause_before(rows, start) {
      (start, rival) = (at, start)
    } else if rival is not some(other) or pause_before(rows, at) > pause_before(rows, other) {
      rival = at
    }
  }

  (start, rival)
}

// Whether `start` is the newcomer's move, or a forward one in the run before it.
spec fn may_begin_game(rows: [Row], start: Int, newcomer: Int) -> Bool {
  start == newcomer
    or (0 < start < newcomer <= rows.size
      and rows[start].points > 0
      and every at in start..newcomer { rows[at].name_key == rows[newcomer - 1].name_key })
}

// Whether a game that has `size` rows can have ended because of a third player's move. Any rows
// between are by one player, who stayed on, and the game had its winner without them if it had one.
pub spec fn gives_way(rows: [Row], size: Int, newcomer: Int) -> Bool {
  0 <= size <= newcomer
    and is_third_player(rows, newcomer)
    and (every at in size..newcomer { rows[at].name_key == rows[size].name_key })
    and (size == newcomer or rows[size].points > 0)
    and (has_winner(rows, size) or not has_winner(rows, newcomer))
}

spec fn has_winner(rows: [Row], size: Int) -> Bool {
  winning_move(first_moves(rows, size)) is not none
}
