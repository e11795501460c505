// Tells a reset, in which a game's two players send their pegs home, from their corrections.
import ./pegs { Move }
import ./log { Row }
import ./walks { Walk, has_scores, is_in_first_pair }

// No count is larger.
const largest_count = 29

// `size` is its number of moves, and `pegs_left` is each peg's net movement after them.
pub data Reset { size: Size, pegs_left: [Int; 2] }

pub fn Reset.is_exact(self) -> Bool { @pegs_left == [0, 0] }

// Returns the reset that begins with the next row, if one does.
pub fn next(start: Walk) -> Reset? {
  claim if result is some(reset) {
    0 < reset.size == sent_home(start.rows, start.at)
      and has_scores(start.rows, start.at + reset.size, reset.pegs_left)
  } else {
    sent_home(start.rows, start.at) == 0
  }

  var walk = start
  first = try move_back(walk)
  walk.step()
  alone = Reset { size: 1, pegs_left: walk.pegs }
  if is_far(first) and alone.is_exact() { return alone }

  second = try move_back(walk)
  if second.seat == first.seat { return none }
  walk.step()
  both = Reset { size: 2, pegs_left: walk.pegs }
  if is_far(first) and is_far(second) { return both }
  if (is_far(first) or is_far(second)) and both.is_exact() { both } else { none }
}

// Returns the next move, if it takes one of the game's pegs back.
fn move_back(walk: Walk) -> Move? {
  if (try walk.rows.get(walk.at)).points >= 0 or walk.meets_third_player() { return none }
  walk.move()
}

// Whether a move goes further back than a correction would.
fn is_far(move: Move) -> Bool { move.points < -largest_count }

// Returns how many rows send the pegs home, if the first of them is at `at`, and otherwise 0.
pub spec fn sent_home(rows: [Row], at: Int) -> Int {
  if not is_move_back(rows, at) { return 0 }
  if rows[at].points < -29 and has_scores(rows, at + 1, [0, 0]) { return 1 }
  if not is_move_back(rows, at + 1) or rows[at].name_key == rows[at + 1].name_key { return 0 }
  if rows[at].points < -29 and rows[at + 1].points < -29 { return 2 }
  is_either_far = rows[at].points < -29 or rows[at + 1].points < -29
  if is_either_far and has_scores(rows, at + 2, [0, 0]) { 2 } else { 0 }
}

spec fn is_move_back(rows: [Row], at: Int) -> Bool {
  0 <= at < rows.size and rows[at].points < 0 and is_in_first_pair(rows, at)
}
