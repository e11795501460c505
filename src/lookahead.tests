import random
import ./deal { Role }
import ./reconstruct { reconstruct }
import ./search { Beam }
import ./shorthand { game_of, games_of }
import ./slips
import ./timing { usual_pace }

// The model tries every role for every move, and every place to end a deal.
fn can_finish(moves: [Move], at: Size, tally: Tally) -> Bool {
  if at == moves.size { return tally.has_legal_counts() }
  may_end = at > 0
    and not moves[at].marks.is_later_part
    and tally.has_legal_counts()
    and not has_121(moves[..at])
    and not List.filled_by(at, end => moves[end].is_after_win and has_121(moves[..end])).has(true)
  can_take(moves, at, tally) or (may_end and can_take(moves, at, Tally.new(1 - tally.dealer)))
}

fn has_121(moves: [Move]) -> Bool {
  [0, 1].any(seat => moves.sum(move => if move.seat == seat { move.points } else { 0 }) >= 121)
}

fn can_take(moves: [Move], at: Size, tally: Tally) -> Bool {
  roles = Stage.all.flat_map(stage => [Role.score(stage), Role.correction(stage)])
  (roles + [Role.unexplained]).any(role => {
    if not tally.allows(moves[at], role) { return false }
    var next = tally
    next.add(moves[at], role)
    can_finish(moves, at + 1, next)
  })
}

// Returns a short log whose marks are hard to obey, and often impossible.
fn awkward_log(seed: Int) -> Text {
  var rng = random.new(seed), words = List<Text>()
  if rng.chance(0.2) { words.push("A115") }
  for _ in 0..2 + rng.below(6) {
    points = [-12, -5, -2, -2, 1, 2, 2, 4, 7, 10, 12, 17, 19, 19, 21, 31][rng.below(16)]
    score = if points > 2 and rng.chance(0.15) {
      ["play_2_hand_{points - 2}", "hand_{points - 2}_crib_2"][rng.below(2)]
    } else {
      ["", "", "", "play", "hand", "hand", "crib"][rng.below(7)]
    }

    dealer = ["", "", "", "A_dealt", "A_dealt", "B_dealt"][rng.below(6)]
    words.push("{["A", "A", "B"][rng.below(3)]}{points}:{score};{dealer}")
  }

  "B1 A1 {words.join(" ")};game_over"
}

fn check_against_model(log_text: Str) {
  game = games_of(log_text)[0]
  (moves, _) = slips.set_aside(game.moves)
  (exact, rough) = (sweep(moves, moves.size, :exact), sweep(moves, moves.size, :rough))
  for at in 1..moves.size {
    tally = Tally.new(at % 2)
    expect exact.allows(at, tally) == can_finish(moves, at, tally)
    expect rough.allows(at, tally) or not exact.allows(at, tally)
  }

  is_possible = can_take(moves, 0, Tally.new(0)) or can_take(moves, 0, Tally.new(1))
  is_read = (reconstruct(game).sheet.deals.size >= 0) catch _ { false }
  expect is_read == is_possible
  if is_possible {
    expect search.find_deals(moves, usual_pace, :log_stopped, Beam { width: 1 }, exact)
      .reaches_end()
  }
}

test "marks are refused just when trying everything finds no reading" (seed: u32) {
  for part in 0..10 { check_against_model(awkward_log(10 * Int(seed) + part)) }
}

// Returns the line that's refused, if any.
fn fault_in(log_text: Str) -> Int? {
  _ = reconstruct(game_of(log_text)) catch e { return e.line }
  none
}

test fault_in {
  // A count has to come to a legal total, which moves with no mark may help with.
  "A2 B19:hand"                          => 3
  "A2 B19:hand B4:crib"                  => 3
  "A2 B19:hand B4"                       => none
  "A2 B31:crib B-1"                      => 3
  "A2 B31:crib B-1 60s A2 B-1"           => none
  "A2 B12:hand;B_dealt B7:hand;B_dealt"  => 4

  // A correction needs a score, and one move can't supply two.
  "A2 B-2:crib"                          => 3
  "A2 B4 A1 B-2:crib"                    => none
  "A2 B4 A1 B-2:crib B-2:hand"           => 6

  // The counts keep their order, and no deal begins after 121.
  "A4:crib;A_dealt B8:hand;A_dealt"      => 3
  "A4:crib B8:hand"                      => none
  "A119 B9 A4:A_dealt B2:B_dealt A-3"    => 5
  "A119 B9 A4:A_dealt B2 A-3 A2:B_dealt" => 7

  // The parts of a move are legal counts, in one deal.
  "A2 B23:hand_19_crib_4"                => 3
  "A2 B8:hand_4_crib_4;A_dealt"          => 3
  "A2 B8:play_4_hand_4;A_dealt"          => none

  // A sound mark isn't blamed for coming before or after a wrong one.
  "A10:hand B30:hand A-2:hand B2:play"   => 3
}

test "a mark is obeyed even if the moves that make it legal are far away" {
  deals = "60s B2 A1 B8 A6 A4 60s A2 B1 A8 B6 B4"
  (log_text, line) = each(
    ("A2 B1 A8 B31:hand {deals} {deals} 60s A2 B-2", 5),
    ("A2 B1 A8 B6 B4 {deals} {deals} 60s A2 B-45:crib", 28),
  )
  deal = reconstruct(game_of(log_text)).sheet.deals
      .first_where(one => one.moves.any(move => move.line == line))
    else panic("it's in a deal")
  expect deal.moves.size > 15 and deal.tally.dealer == 1
}
