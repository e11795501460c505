// Where a game ends, and how sure that is.
import ./log { Row }

pub data Cut {
  at: Size,                // The position of the first row that isn't one of the game's moves.
  reset: Size = 0,         // How many rows from there on are its players' reset.
  choice: Choice? = none,  // If it's a guess, and could have been somewhere else.
}

// The lines on which a guessed cut and the runner-up disagree.
pub data Choice { confidence: Confidence, first_line: Size, last_line: Size }

pub type Confidence =
  | chance(F64)  // The guess was weighed, and this is its chance of being right.
  | close_call   // It wasn't weighed, and is in doubt however little certainty is asked for.

pub fn Choice.of(disputed: [Row], confidence: Confidence) -> Choice {
  Choice { confidence, first_line: disputed[0].line, last_line: disputed[disputed.size - 1].line }
}

pub fn Choice.is_doubtful(self, needed: F64) -> Bool {
  match @confidence {
    :chance(chance) => chance < needed
    :close_call => true
  }
}
