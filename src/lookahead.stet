// Works back from a game's last move, to find which unfinished deals can still obey the marks.
// The search only keeps its likeliest deals, and a mark may call for a very unlikely one.
import ./deal { Stage, Tally, possible_starts }
import ./log { BadLine }
import ./pegs { Move, Seat, opponent }
import ./spans { Spans }

// A rough lookahead lets a move with no mark make up several scores at once, so it may pass a deal
// that can't be finished. An exact one can be slow if a game has hundreds of backward moves.
pub type Precision = rough | exact

// For each position, a deal that has got there can be finished if it meets any of these needs.
pub type Lookahead { needs: List<List<Need>> = [], last_mark: Size = 0 }

// A game with no marks can always be finished, so nothing is ruled out.
pub const no_marks = Lookahead {}

// Fails if no legal reading obeys the marks. A rough lookahead may not notice.
pub fn Lookahead.of(moves: [Move], precision: Precision) -> Lookahead {
  marked = List.filled_by(moves.size, at => at).filter(at => not moves[at].marks.is_empty())
  last_mark = marked.last() else return no_marks
  whole = sweep(moves, moves.size, precision)
  if whole.has_reading() { return Lookahead { ..whole, last_mark } }

  // The mark at fault is the first that can't be obeyed along with those before it.
  fault = marked[marked.partition_point(at => sweep(moves, at + 1, precision).has_reading())]
  fail BadLine { line: moves[fault].line, problem: :impossible_mark }
}

// Whether the game can be finished from a deal that has taken the moves before `at`.
pub fn Lookahead.allows(self, at: Size, tally: Tally) -> Bool {
  @needs.is_empty() or @needs[at].any(need => need.is_met_by(tally))
}

pub fn Lookahead.has_mark_after(self, at: Size) -> Bool { at < @last_mark }

fn Lookahead.has_reading(self) -> Bool { @allows(0, Tally.new(0)) or @allows(0, Tally.new(1)) }

// Only the first `binding` moves have to obey their marks. The rest may also go unexplained.
fn sweep(moves: [Move], binding: Size, precision: Precision) -> Lookahead {
  // No score is more than its player has pegged, which is kept here for the moves still to do.
  var most = [0, 0]
  for move in moves { most[move.seat] += max(move.points, 0) }

  var needs = List.filled(moves.size + 1, List<Need>())
  needs[moves.size] = [Need.to_end(0, most), Need.to_end(1, most)]
  starts = possible_starts(moves)
  for at, move in reverse moves {
    most[move.seat] -= max(move.points, 0)
    var here = List<Need>()
    for need in needs[at + 1] {
      for way in need.before(move, most[move.seat], at < binding, precision) { add(edit here, way) }
    }

    // A deal may also end here, if the other player's can begin with this move.
    can_deal = [0, 1].map(seat => starts[at] and here.any(need => need.is_met_by(Tally.new(seat))))
    for dealer in 0..2 {
      if can_deal[opponent(dealer)] { add(edit here, Need.to_end(dealer, most)) }
    }

    needs[at] = here
  }

  Lookahead { needs }
}

// Keeps only the needs that no other makes redundant.
fn add(edit needs: List<Need>, take need: Need) {
  if need.totals.any(total => total.is_empty()) or needs.any(other => other.covers(need)) { return }
  needs.retain(other => not need.covers(other))
  needs.push(need)
}

// The five scores of a deal.
table Slot       | stage: Stage    | is_dealers: Bool {
  nondealer_play | :play           | false
  dealer_play    | :play           | true
  nondealer_hand | :nondealer_hand | false
  dealer_hand    | :dealer_hand    | true
  crib           | :crib           | true
}

// A deal by this dealer, which has got no further than `latest`, and has one of these totals in
// each Slot. An earlier stage always does as well, since it only turns corrections into scores.
data Need { dealer: Seat, latest: Stage, totals: List<Spans> }

// Returns what a deal needs if it's to take no more moves.
fn Need.to_end(dealer: Seat, most: [Int; 2]) -> Need {
  var need = Need { dealer, latest: :crib, totals: [] }
  for slot in Slot.all {
    legal = if slot.stage == :play { Spans.of([(0, most[need.owner(slot)])]) } else { legal_counts }
    need.totals.push(legal.before(0, 0, most[need.owner(slot)]))
  }

  need
}

const legal_counts = Spans.of([(0, 18), (20, 29)])

fn Need.owner(self, slot: Slot) -> Seat {
  if slot.is_dealers { @dealer } else { opponent(@dealer) }
}

fn Need.is_met_by(self, tally: Tally) -> Bool {
  tally.dealer == @dealer
    and Int(tally.stage) <= Int(@latest)
    and Slot.all.all(slot => @totals[Int(slot)].has(tally.points(@owner(slot), slot.stage)))
}

fn Need.covers(self, other: Need) -> Bool {
  other.dealer == @dealer
    and Int(other.latest) <= Int(@latest)
    and Slot.all.all(slot => @totals[Int(slot)].has_all(other.totals[Int(slot)]))
}

// Returns the ways for a deal to take one more move, and then meet this need. It's `Tally.allows`
// in reverse.
fn Need.before(self, move: Move, most: Int, is_binding: Bool, precision: Precision) -> List<Need> {
  may_be_left_out = not is_binding or move.marks.allow(@dealer, :unexplained)
  own = Slot.all.filter(slot => @owner(slot) == move.seat)

  // Totals that the player can't have reached yet are dropped, which keeps the needs few.
  var left_out = self
  for slot in own {
    left_out.totals[Int(slot)] = @totals[Int(slot)].before(0, 0, most)
  }

  var ways = List<Need>(), any_way = left_out
  for slot in own {
    if not move.marks.allow(@dealer, :score(slot.stage)) { continue }
    for (latest, least) in @chances_to_peg(move, slot.stage) {
      total = @totals[Int(slot)].before(move.points, least, most)
      var way = Need { ..left_out, latest }
      way.totals[Int(slot)] = if may_be_left_out {
        total.union(left_out.totals[Int(slot)])
      } else {
        total
      }

      ways.push(way)
      any_way.totals[Int(slot)] = total.union(any_way.totals[Int(slot)])
    }
  }

  if not may_be_left_out { return ways }
  if precision == :rough { [any_way] } else { ways + [left_out] }
}

// Returns how far a deal may have got before a move goes to this stage, and the fewest points that
// the stage must then have.
fn Need.chances_to_peg(self, move: Move, stage: Stage) -> List<(Stage, Int)> {
  if Int(stage) > Int(@latest) { return [] }
  if move.points < 0 { return [(@latest, 0)] }
  [(stage, 0), (@latest, if move.may_replace { 0 } else { 1 })]
}
