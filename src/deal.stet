// The rules of one deal: which scores it has, in what order, and what they may come to.
import ./pegs { Move, Seat, net, opponent }

// The parts of a deal, in the order that they're scored. All but the play are called counts.
pub type Stage = play | nondealer_hand | dealer_hand | crib

// What a move was for.
pub type Role =
  | score(Stage)       // All of a score, or one installment of it.
  | correction(Stage)  // A change to a score that the player has already pegged in this deal.
  | unexplained        // A move that's counted in the player's total, but in none of the scores.

pub fn is_legal_count(points: Int) -> Bool { 0 <= points <= 29 and points != 19 }

// A deal's scores so far, after corrections.
pub type Tally {
  pub readonly dealer: Seat,
  pub readonly stage: Stage = :play,  // The latest in which anybody has scored.
  pub readonly play: [Int; 2] = [0, 0],
  pub readonly nondealer_hand: Int = 0,
  pub readonly dealer_hand: Int = 0,
  pub readonly crib: Int = 0,
  pub readonly unexplained: [Int; 2] = [0, 0],
}

pub fn Tally.new(dealer: Seat) -> Tally { Tally { dealer } }

pub fn Tally.can_score_in(self, seat: Seat, stage: Stage) -> Bool {
  match stage {
    :play => true
    :nondealer_hand => seat == opponent(@dealer)
    :dealer_hand | :crib => seat == @dealer
  }
}

// Returns a player's points in a stage, which is 0 in the other player's count.
pub fn Tally.points(self, seat: Seat, stage: Stage) -> Int {
  if not @can_score_in(seat, stage) {
    0
  } else if stage == :play {
    @play[seat]
  } else {
    @count(stage)
  }
}

// Returns all the points that were scored in a stage.
pub fn Tally.count(self, stage: Stage) -> Int {
  match stage {
    :play => @play[0] + @play[1]
    :nondealer_hand => @nondealer_hand
    :dealer_hand => @dealer_hand
    :crib => @crib
  }
}

pub fn Tally.total(self, seat: Seat) -> Int {
  counted = if seat == @dealer { @dealer_hand + @crib } else { @nondealer_hand }
  @play[seat] + counted + @unexplained[seat]
}

pub fn Tally.has_same_scores(self, other: Tally) -> Bool {
  self == Tally { ..other, stage: @stage }
}

// A count may pass through 19 or 30 on its way, so this is only asked when the deal ends.
pub fn Tally.has_legal_counts(self) -> Bool {
  is_legal_count(@nondealer_hand) and is_legal_count(@dealer_hand) and is_legal_count(@crib)
}

pub fn Tally.allows(self, move: Move, role: Role) -> Bool {
  match role {
    :score(stage) =>
      move.points > 0 and @can_score_in(move.seat, stage) and Int(stage) >= Int(@stage)
    :correction(stage) => {
      // Points that are added to the current stage are an installment, and not a correction.
      pegged = @points(move.seat, stage)
      pegged > 0 and pegged + move.points >= 0 and (move.points < 0 or Int(stage) < Int(@stage))
    }
    :unexplained => true
  }
}

pub fn Tally.add(edit self, move: Move, role: Role) {
  require @allows(move, role)

  match role {
    :score(stage) => {
      @stage = stage
      @credit(move, stage)
    }
    :correction(stage) => @credit(move, stage)
    :unexplained => @unexplained[move.seat] += move.points
  }
}

fn Tally.credit(edit self, move: Move, stage: Stage) {
  match stage {
    :play => @play[move.seat] += move.points
    :nondealer_hand => @nondealer_hand += move.points
    :dealer_hand => @dealer_hand += move.points
    :crib => @crib += move.points
  }
}

// The moves of a finished deal, and what each was for.
pub type Deal {
  pub readonly tally: Tally,
  pub readonly moves: List<Move>,
  pub readonly roles: List<Role>,
}
  claim @moves.size == @roles.size and @moves.size > 0

  // No hand or crib is given 19, or more than 29.
  claim every points in [@tally.nondealer_hand, @tally.dealer_hand, @tally.crib] {
    0 <= points <= 29 and points != 19
  }

  // Each player's points match the net movement of their peg.
  claim every seat: Seat { @tally.total(seat) == net(@moves, seat) }

  // The play and each count come to what was pegged for them.
  claim every stage: Stage {
    @tally.count(stage) == pegged_for(stage, @moves, @roles, @moves.size)
  }

  // The counts keep their order, and each is pegged by its owner.
  claim keeps_order(@roles)
  claim every at in 0..@moves.size { is_own_count(@roles[at], @moves[at].seat == @tally.dealer) }

// Adds up those of the first `size` moves that score in a stage or correct it.
spec fn pegged_for(stage: Stage, moves: [Move], roles: [Role], size: Int) -> Int {
  if size <= 0 or size > moves.size or size > roles.size { return 0 }
  is_for_stage = roles[size - 1] == :score(stage) or roles[size - 1] == :correction(stage)
  pegged_for(stage, moves, roles, size - 1) + if is_for_stage { moves[size - 1].points } else { 0 }
}

spec fn keeps_order(roles: [Role]) -> Bool {
  every later in 0..roles.size {
    every earlier in 0..later {
      if roles[earlier] is :score(first) and roles[later] is :score(second) {
        Int(first) <= Int(second)
      }
    }
  }
}

spec fn is_own_count(role: Role, is_dealer: Bool) -> Bool {
  match role {
    :score(:nondealer_hand) | :correction(:nondealer_hand) => not is_dealer
    :score(:dealer_hand | :crib) | :correction(:dealer_hand | :crib) => is_dealer
    else => true
  }
}

// Returns the deal in which each move has the given role, or none if that would break a rule.
pub fn Deal.of(dealer: Seat, moves: [Move], roles: [Role]) -> Deal? {
  claim if result is some(deal) {
    deal.tally.dealer == dealer and deal.moves == moves and deal.roles == roles
  }

  if moves.is_empty() or moves.size != roles.size { return none }
  var tally = Tally.new(dealer)
  for at, move in moves {
    invariant every seat: Seat { tally.total(seat) == net(moves[..at], seat) }
    invariant every stage: Stage { tally.count(stage) == pegged_for(stage, moves, roles, at) }
    invariant every earlier in 0..at {
      if roles[earlier] is :score(stage) { Int(stage) <= Int(tally.stage) }
    }

    if not tally.allows(move, roles[at]) { return none }
    tally.add(move, roles[at])
  }

  if not tally.has_legal_counts() { return none }
  Deal { tally, moves, roles }
}
