// The rules of one deal: which scores it has, in what order, and what they may come to.
import ./log { winning_score }
import ./marks { Score }
import ./pegs { Move, Seat, net, opponent }

// The parts of a deal, in the order that they're scored. All but the play are called counts.
pub type Stage = play | nondealer_hand | dealer_hand | crib

// What a move was for.
pub type Role =
  | score(Stage)       // All of a score, or one installment of it.
  | correction(Stage)  // A change to a score that has been pegged in this deal, or its replacement.
  | unexplained        // A move that's counted in the player's total, but in none of the scores.

// Returns the stage that a move scores in or corrects.
pub fn Role.stage(self) -> Stage? {
  match self {
    :score(stage) | :correction(stage) => stage
    :unexplained => none
  }
}

pub fn is_legal_count(points: Int) -> Bool { 0 <= points <= 29 and points != 19 }

// Returns whether a deal may begin with each of a game's moves.
pub fn possible_starts(moves: [Move]) -> List<Bool> {
  var starts = List<Bool>(), scores = [0, 0], is_over = false
  for move in moves {
    // A winner who goes back in order to peg again doesn't reopen the game.
    is_over = scores.any(score => score >= winning_score) or (is_over and move.is_after_win)
    starts.push(not move.marks.is_later_part and not is_over)
    scores[move.seat] += move.points
  }

  starts
}

// A deal's scores so far, after corrections.
pub type Tally {
  pub readonly dealer: Seat,
  pub readonly stage: Stage = :play,  // The latest in which anybody has scored.
  pub readonly play: [Int; 2] = [0, 0],
  pub readonly nondealer_hand: Int = 0,
  pub readonly dealer_hand: Int = 0,
  pub readonly crib: Int = 0,
  pub readonly unexplained: [Int; 2] = [0, 0],
}

pub fn Tally.new(dealer: Seat) -> Tally { Tally { dealer } }

pub fn Tally.can_score_in(self, seat: Seat, stage: Stage) -> Bool {
  match stage {
    :play => true
    :nondealer_hand => seat == opponent(@dealer)
    :dealer_hand | :crib => seat == @dealer
  }
}

// Returns a player's points in a stage, which is 0 in the other player's count.
pub fn Tally.points(self, seat: Seat, stage: Stage) -> Int {
  if not @can_score_in(seat, stage) {
    0
  } else if stage == :play {
    @play[seat]
  } else {
    @count(stage)
  }
}

// Returns all the points that were scored in a stage.
pub fn Tally.count(self, stage: Stage) -> Int {
  match stage {
    :play => @play[0] + @play[1]
    :nondealer_hand => @nondealer_hand
    :dealer_hand => @dealer_hand
    :crib => @crib
  }
}

pub fn Tally.total(self, seat: Seat) -> Int {
  counted = if seat == @dealer { @dealer_hand + @crib } else { @nondealer_hand }
  @play[seat] + counted + @unexplained[seat]
}

pub fn Tally.has_same_scores(self, other: Tally) -> Bool {
  self == Tally { ..other, stage: @stage }
}

// A count may pass through 19 or 30 on its way, so this is only asked when the deal ends.
pub fn Tally.has_legal_counts(self) -> Bool {
  is_legal_count(@nondealer_hand) and is_legal_count(@dealer_hand) and is_legal_count(@crib)
}

pub fn Tally.allows(self, move: Move, role: Role) -> Bool {
  move.marks.allow(@dealer, role) and match role {
    :score(stage) =>
      move.points > 0 and @can_score_in(move.seat, stage) and Int(stage) >= Int(@stage)
    :correction(stage) => {
      // Points that are added to the current stage are an installment, and not a correction.
      pegged = @points(move.seat, stage)
      (pegged > 0 or (move.may_replace and @can_score_in(move.seat, stage)))
        and pegged + move.points >= 0
        and (move.points < 0 or Int(stage) < Int(@stage))
    }
    :unexplained => true
  }
}

pub fn Tally.add(edit self, move: Move, role: Role) {
  require @allows(move, role)

  match role {
    :score(stage) => {
      @stage = stage
      @credit(move, stage)
    }
    :correction(stage) => @credit(move, stage)
    :unexplained => @unexplained[move.seat] += move.points
  }
}

fn Tally.credit(edit self, move: Move, stage: Stage) {
  match stage {
    :play => @play[move.seat] += move.points
    :nondealer_hand => @nondealer_hand += move.points
    :dealer_hand => @dealer_hand += move.points
    :crib => @crib += move.points
  }
}

// The moves of a finished deal, and what each was for.
pub type Deal {
  pub readonly tally: Tally,
  pub readonly moves: List<Move>,
  pub readonly roles: List<Role>,
}
  claim @moves.size == @roles.size and @moves.size > 0

  // No hand or crib is given 19, or more than 29.
  claim every points in [@tally.nondealer_hand, @tally.dealer_hand, @tally.crib] {
    0 <= points <= 29 and points != 19
  }

  // Each player's points match the net movement of their peg.
  claim every seat: Seat { @tally.total(seat) == net(@moves, seat) }

  // Each player's play and each count come to what was pegged for them.
  claim every seat: Seat {
    every stage: Stage {
      @tally.points(seat, stage) == pegged_for(seat, stage, @moves, @roles, @moves.size)
    }
  }

  claim every stage: Stage {
    @tally.count(stage)
      == pegged_for(0, stage, @moves, @roles, @moves.size)
        + pegged_for(1, stage, @moves, @roles, @moves.size)
  }

  // The counts keep their order, and each is pegged by its owner.
  claim keeps_order(@roles)
  claim every at in 0..@moves.size { is_own_count(@roles[at], @moves[at].seat == @tally.dealer) }

  // Scores go forward, and corrections come only when there's something to correct.
  claim every at in 0..@moves.size { is_timely(@moves, @roles, at) }

  // No mark is overruled.
  claim every at in 0..@moves.size { obeys_marks(@moves[at], @roles[at], @tally.dealer) }

  // The parts of a divided move stay in one deal.
  claim not @moves[0].marks.is_later_part

  // Nobody's play ends below zero.
  claim @tally.play[0] >= 0 and @tally.play[1] >= 0

  // The deal got as far as its stage, and a later count has no points that a sheet could hide.
  claim @tally.stage == :play or @roles.has(:score(@tally.stage))
  claim every stage: Stage {
    if Int(stage) > Int(@tally.stage) { @tally.count(stage) == 0 and not @roles.has(:score(stage)) }
  }

// Adds up those of the first `size` moves with which a player scores in a stage or corrects it.
spec fn pegged_for(seat: Seat, stage: Stage, moves: [Move], roles: [Role], size: Int) -> Int {
  if size <= 0 or size > moves.size or size > roles.size { return 0 }
  (move, role) = (moves[size - 1], roles[size - 1])
  is_for_stage = move.seat == seat and (role == :score(stage) or role == :correction(stage))
  pegged_for(seat, stage, moves, roles, size - 1) + if is_for_stage { move.points } else { 0 }
}

// A correction is to a score that its player has pegged, unless it replaces one, and takes back
// no more than is there. It only adds points once somebody has gone on to a later count.
spec fn is_timely(moves: [Move], roles: [Role], at: Int) -> Bool {
  if not (0 <= at < moves.size and at < roles.size) { return false }
  move = moves[at]
  match roles[at] {
    :score(_) => move.points > 0
    :correction(stage) => {
      pegged = pegged_for(move.seat, stage, moves, roles, at)
      is_past = any earlier in 0..at { roles[earlier] is :score(later) and Int(later) > Int(stage) }
      (pegged > 0 or move.may_replace)
        and pegged + move.points >= 0
        and (move.points < 0 or is_past)
    }
    :unexplained => true
  }
}

spec fn keeps_order(roles: [Role]) -> Bool {
  every later in 0..roles.size {
    every earlier in 0..later {
      if roles[earlier] is :score(first) and roles[later] is :score(second) {
        Int(first) <= Int(second)
      }
    }
  }
}

spec fn is_own_count(role: Role, is_dealer: Bool) -> Bool {
  match role {
    :score(:nondealer_hand) | :correction(:nondealer_hand) => not is_dealer
    :score(:dealer_hand | :crib) | :correction(:dealer_hand | :crib) => is_dealer
    else => true
  }
}

spec fn obeys_marks(move: Move, role: Role, dealer: Seat) -> Bool {
  is_marked = move.marks.scores
  (if is_marked[Int(Score.play)] { is_for(role, :play) })
    and (if is_marked[Int(Score.hand)] {
      is_for(role, :nondealer_hand) or is_for(role, :dealer_hand)
    })
    and (if is_marked[Int(Score.crib)] { is_for(role, :crib) })
    and every seat: Seat {
      if move.marks.dealers[seat] { seat == dealer }
    }
}

spec fn is_for(role: Role, stage: Stage) -> Bool {
  role == :score(stage) or role == :correction(stage)
}

spec fn keeps_rules(dealer: Seat, moves: [Move], roles: [Role]) -> Bool {
  if moves.size == 0 or moves.size != roles.size { return false }
  if moves[0].marks.is_later_part { return false }
  counts = [
    pegged_for(1 - dealer, :nondealer_hand, moves, roles, moves.size),
    pegged_for(dealer, :dealer_hand, moves, roles, moves.size),
    pegged_for(dealer, :crib, moves, roles, moves.size),
  ]

  keeps_order(roles)
    and (every points in counts { 0 <= points <= 29 and points != 19 })
    and every at in 0..moves.size {
      is_own_count(roles[at], moves[at].seat == dealer)
        and is_timely(moves, roles, at)
        and obeys_marks(moves[at], roles[at], dealer)
    }
}

// Returns the deal in which each move has the given role, or none if that would break a rule.
pub fn Deal.of(dealer: Seat, moves: [Move], roles: [Role]) -> Deal? {
  claim if result is some(deal) {
    deal.tally.dealer == dealer and deal.moves == moves and deal.roles == roles
  }

  // No reading that keeps the rules is refused.
  claim if keeps_rules(dealer, moves, roles) { result is not none }

  if moves.is_empty() or moves.size != roles.size { return none }
  if moves[0].marks.is_later_part { return none }

  var tally = Tally.new(dealer)
  for at, move in moves {
    invariant every seat: Seat { tally.total(seat) == net(moves[..at], seat) }
    invariant every seat: Seat {
      every stage: Stage {
        tally.points(seat, stage) == pegged_for(seat, stage, moves, roles, at)
      }
    }

    invariant tally.stage == :play or any earlier in 0..at { roles[earlier] == :score(tally.stage) }
    invariant every earlier in 0..at { is_timely(moves, roles, earlier) }
    invariant every earlier in 0..at {
      if roles[earlier] is :score(stage) { Int(stage) <= Int(tally.stage) }
    }

    if not tally.allows(move, roles[at]) { return none }
    tally.add(move, roles[at])
  }

  if not tally.has_legal_counts() { return none }
  Deal { tally, moves, roles }
}
