// What the players remember of one move's place in its deal.
import ./deal { Role }
import ./pegs { Seat }

// One of a player's scores in a deal.
pub type Score = play | hand | crib

// Marks that contradict each other are kept, since they do no harm on a move that isn't scored.
pub data Marks {
  scores: [Bool; 3] = [false, false, false],  // For each Score, whether the move is said to be it.
  dealers: [Bool; 2] = [false, false],        // For each seat, whether it's said to have dealt.
}

pub fn Marks.is_empty(self) -> Bool { self == Marks {} }

pub fn Marks.names_score(self) -> Bool { @scores[0] or @scores[1] or @scores[2] }

// Whether the move may have this role, in a deal by this dealer.
pub fn Marks.allow(self, dealer: Seat, role: Role) -> Bool {
  if @dealers[1 - dealer] { return false }
  if not @names_score() { return true }
  match role {
    :score(stage) | :correction(stage) => @scores == match stage {
      :play => [true, false, false]
      :nondealer_hand | :dealer_hand => [false, true, false]
      :crib => [false, false, true]
    }
    :unexplained => false
  }
}
