// A guess never gives one of the old players a game with nobody. Those moves stay with the old
// game.
import ./log { Row, winning_score }
import ./newcomers
import ./walks { Walk }

// Whether nobody but the first row's player would peg anything new in a game that began there.
// A concession shows that a game was played all the same.
pub fn is_lone_game(rows: [Row]) -> Bool {
  var walk = Walk.new(rows), joined: Size? = none  // Where the opponent first pegs.
  while walk.stop() is none {
    if rows[walk.at].known.conceder is not none { return false }
    move = walk.move()
    if move.seat == 0 {
      if joined is not none { return false }
      if walk.pegs[0] + move.points >= winning_score { return true }
    } else if move.points > walk.pegged_again() {
      joined = joined else walk.at
    }

    walk.step()
  }

  // The opponent's one run of moves may go to a third player's game.
  run = joined else return true
  walk.stop() == :third_player and newcomers.two_likeliest_starts(rows, walk.at).0 <= run
}
