// The movements of the two pegs in one game.
import ./log { Points, Time }
import ./marks { Marks }

// One of the two players. Whoever moves a peg first has seat 0.
pub type Seat = Int where 0 <= it <= 1

pub fn opponent(seat: Seat) -> Seat { 1 - seat }

pub data Move {
  seat: Seat,
  points: Points,
  line: Size,
  time: Time,
  marks: Marks = Marks {},
  may_replace: Bool = false,   // In place of a score that was taken back late.
  is_after_win: Bool = false,  // So it only takes points off, or puts them back.
}

// Returns how far these moves take a player's peg.
pub spec fn net(moves: [Move], seat: Seat) -> Int {
  moves.sum(move => if move.seat == seat { move.points } else { 0 })
}
