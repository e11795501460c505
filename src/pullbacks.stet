// A peg that touches 121 and is pulled back hasn't won, so a game isn't over while that's to come.
import ./log { Row, winning_score }
import ./pegs { net }
import ./race { Race, winning_move }
import ./resets { sent_home }
import ./walks { Walk, first_moves, follows_end_mark, follows_pause, is_in_first_pair }

// Whether the game has a winner, who isn't about to pull the peg back below 121. `race` has the
// moves that have been walked.
pub fn is_over(walk: Walk, race: Race) -> Bool {
  claim if walk.at < walk.rows.size and race.moves == first_moves(walk.rows, walk.at) {
    result == is_settled(walk.rows, walk.at)
  }

  last = race.won_at() else return false
  pulled_back = about_to_take_back(last, walk)
  race.scores[race.moves[last].seat] - pulled_back >= winning_score
}

// Returns how far the player of row `won_at` moves back from here on, before they peg anything new
// or the game stops.
fn about_to_take_back(won_at: Size, start: Walk) -> Int {
  require won_at < start.at
  spec rows = start.rows
  spec name = rows[won_at].name_key
  claim result == taken_back(name, rows, start.at)

  winner = walks.move_at(start.rows, won_at).seat
  var walk = start, holes = 0
  while walk.stop() is none {
    invariant walk.rows == rows and walk.at > won_at
    invariant holes + taken_back(name, rows, walk.at) == taken_back(name, rows, start.at)

    move = walk.move()
    if move.seat == winner {
      again = walk.pegged_again()
      if move.points > again { return holes - again }
      holes -= move.points
    }

    walk.step()
  }

  holes
}

// Whether the first `size` rows have a winner, who isn't about to pull the peg back below 121.
pub spec fn is_settled(rows: [Row], size: Int) -> Bool {
  if not (0 <= size < rows.size) { return false }
  moves = first_moves(rows, size)
  last = winning_move(moves) else return false
  net(moves, moves[last].seat) - taken_back(rows[last].name_key, rows, size) >= 121
}

// Adds up a player's backward moves from `at`, less what they promptly peg again, until they peg
// more than that, while the same two play, the pegs don't go home and no mark ends the game.
spec fn taken_back(name: Str, rows: [Row], at: Int) -> Int {
  decreases rows.size - at

  if at <= 0 or at >= rows.size or follows_pause(rows, at, 1h) { return 0 }
  if sent_home(rows, at) > 0 or follows_end_mark(rows, at) { return 0 }
  if rows[at].name_key != name {
    return if is_in_first_pair(rows, at) { taken_back(name, rows, at + 1) } else { 0 }
  }

  (points, before) = (rows[at].points, rows[at - 1].points)
  if points <= 0 { return taken_back(name, rows, at + 1) - points }
  if before >= 0 or rows[at - 1].name_key != name or follows_pause(rows, at, 30s) { return 0 }
  if points > -before { before } else { taken_back(name, rows, at + 1) - points }
}
