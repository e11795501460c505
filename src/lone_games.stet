// A guess never gives one of the old players a game with nobody. Those moves stay with the old
// game.
import ./log { Row, winning_score }
import ./newcomers
import ./walks { Walk }

// Returns the starts that come to the same cut as `starts[guess]`, as the positions of the first
// and the last in that list. Each start that would begin a lone game gives way to the next, so the
// last of them is the cut. `starts` is in order, and ends where the old game has to end anyway.
pub fn same_cut(rows: [Row], starts: [Size], guess: Size) -> (Size, Size) {
  require guess < starts.size
  claim result.0 <= guess <= result.1 < starts.size

  var first = guess, last = guess
  while first > 0 and is_lone_game(rows[starts[first - 1]..]) { first -= 1 }
  while last < starts.size - 1 and is_lone_game(rows[starts[last]..]) { last += 1 }
  (first, last)
}

// Whether nobody but the first row's player would peg anything new in a game that began there.
// A concession shows that a game was played all the same.
pub fn is_lone_game(rows: [Row]) -> Bool {
  var walk = Walk.new(rows), joined: Size? = none  // Where the opponent first pegs.
  while walk.stop() is none {
    if rows[walk.at].known.conceder is not none { return false }
    move = walk.move()
    if move.seat == 0 {
      if joined is not none { return false }
      if walk.pegs[0] + move.points >= winning_score { return true }
    } else if move.points > walk.pegged_again() {
      joined = joined else walk.at
    }

    walk.step()
  }

  // The opponent's one run of moves may go to a third player's game.
  run = joined else return true
  walk.stop() == :third_player and newcomers.two_likeliest_starts(rows, walk.at).0 <= run
}
