// What the players remember of one move's place in its deal.
import ./deal { Role }
import ./log { Points }
import ./pegs { Move, Seat, net }

// One of a player's scores in a deal.
pub type Score = play | hand | crib

// Marks that contradict each other are kept, since they do no harm on a move that isn't scored.
pub data Marks {
  scores: [Bool; 3] = [false, false, false],  // For each Score, whether the move is said to be it.
  dealers: [Bool; 2] = [false, false],  // For each seat, whether it's said to have dealt.
  parts: Parts? = none,  // How the move is to be divided, until it has been.
  is_later_part: Bool = false,  // Of a divided move, so it's in the same deal as the part before.
}

// How many of a move's points go to each Score.
pub type Parts = [Points; 3]

pub fn Marks.is_empty(self) -> Bool { self == Marks {} }

pub fn Marks.names_score(self) -> Bool { @scores[0] or @scores[1] or @scores[2] }

// Whether the move may have this role, in a deal by this dealer.
pub fn Marks.allow(self, dealer: Seat, role: Role) -> Bool {
  if @dealers[1 - dealer] { return false }
  if not @names_score() { return true }
  match role {
    :score(stage) | :correction(stage) => @scores == match stage {
      :play => [true, false, false]
      :nondealer_hand | :dealer_hand => [false, true, false]
      :crib => [false, false, true]
    }
    :unexplained => false
  }
}

// Returns the same moves, with its parts in place of each that's to be divided.
pub fn divide(moves: [Move]) -> List<Move> {
  claim every seat: Seat { net(result, seat) == net(moves, seat) }

  var divided = List<Move>()
  for move in moves {
    if move.marks.parts is some(parts) {
      divided.append(parts_of(move, parts))
    } else {
      divided.push(move)
    }
  }

  divided
}

// A move that only puts some of its points back fills its parts in order, as far as it goes.
fn parts_of(move: Move, parts: Parts) -> List<Move> {
  claim every seat: Seat {
    net(result, seat) == if seat == move.seat { move.points } else { 0 }
  }

  var found = List<Move>(), left = move.points
  for score in Score.all {
    points = if score == :crib { left } else { min(parts[Int(score)], left) }
    if points == 0 { continue }

    var marks = Marks { ..move.marks, parts: none, is_later_part: not found.is_empty() }
    marks.scores[Int(score)] = true
    found.push(Move { ..move, points, marks })
    left -= points
  }

  found
}
