import ./shorthand { game_of }

const play = Role.score(:play)
const first_hand = Role.score(:nondealer_hand)
const second_hand = Role.score(:dealer_hand)
const crib = Role.score(:crib)

// Returns A's play, B's play and the three counts, in a deal by B in which A moves first.
fn scores(shorthand: Str, roles: [Role]) -> List<Int>? {
  tally = (try Deal.of(1, game_of(shorthand).moves, roles)).tally
  [tally.play[0], tally.play[1], tally.nondealer_hand, tally.dealer_hand, tally.crib]
}

test "a count may be nothing, or be pegged in installments" {
  expect scores("A2 B1 A8 B6 B4", [play, play, first_hand, second_hand, crib]) == [2, 1, 8, 6, 4]
  expect scores("A2 B1 B4", [play, play, crib]) == [2, 1, 0, 0, 4]
  expect scores("A16 A3 A1", [first_hand, first_hand, first_hand]) == [0, 0, 20, 0, 0]
}

test "a count is anything from 1 to 29 but 19" {
  points = each(1..40)
  deal = scores("A2 B{points}", [play, each(second_hand, crib)])
  expect (deal is none) == (points == 19 or points >= 30)
}

test "scores come in order, from the right player" {
  expect scores("A8 B1", [first_hand, play]) is none
  expect scores("A2 B6 A8", [play, second_hand, first_hand]) is none
  expect scores("A2 B4 B6", [play, crib, second_hand]) is none
  expect scores("A8", [each(second_hand, crib)]) is none
  expect scores("A2 B8", [play, first_hand]) is none
}

test "a correction changes a score that has been pegged, even after the next count" {
  mend = Role.correction(:nondealer_hand)
  expect scores("A19 B6 A-3", [first_hand, second_hand, mend]) == [0, 0, 16, 6, 0]
  expect scores("A6 B6 A2", [first_hand, second_hand, mend]) == [0, 0, 8, 6, 0]

  // It can't count a hand out of turn, take back more than was pegged, or be a score.
  expect scores("A2 B6 A8", [play, second_hand, mend]) is none
  expect scores("A4 A-5", [first_hand, mend]) is none
  expect scores("A4 A-2", [first_hand, first_hand]) is none
}

test "a count that was taken back in full may be pegged again, by its owner, after the next one" {
  mend = Role.correction(:nondealer_hand)
  expect scores("A10 B6 A-10 A8", [first_hand, second_hand, mend, mend]) == [0, 0, 8, 6, 0]
  expect scores("A10 B6 A-10 60s A8", [first_hand, second_hand, mend, mend]) is none
  expect scores("A10 B6 A-10 B10", [first_hand, second_hand, mend, mend]) is none
  expect scores("A10 B6 A-10 A8", [first_hand, second_hand, mend, first_hand]) is none
}

test "a correction can't come before its score, or leave a player's play below zero" {
  expect scores("A2 A-2 A8", [play, :correction(:nondealer_hand), first_hand]) is none
  expect scores("A2 B6 B-2 B4", [play, second_hand, :correction(:crib), crib]) is none
  expect scores("A2 B-1", [play, :correction(:play)]) is none
  expect scores("A2 B4 A-3", [play, play, :correction(:play)]) is none
  expect scores("A2 B4 A-2", [play, play, :correction(:play)]) == [0, 4, 0, 0, 0]
}

test "any move may be left unexplained" {
  expect scores("A40 B-3", [:unexplained, :unexplained]) == [0, 0, 0, 0, 0]
}

test "a marked move scores or corrects that score, and no other" {
  role = each(play, second_hand, crib, :unexplained)
  expect (scores("A2 B2:play", [play, role]) is not none) == (role == play)
  expect (scores("A2 B2:hand", [play, role]) is not none) == (role == second_hand)
  expect (scores("A2 B2:crib", [play, role]) is not none) == (role == crib)
  expect scores("A2 B2:hand;crib", [play, role]) is none
  expect scores("A2 B2:A_dealt", [play, role]) is none
  expect scores("A2 B2:B_dealt", [play, role]) is not none
  expect scores("A8:hand A-2:hand", [first_hand, :correction(:nondealer_hand)]) == [0, 0, 6, 0, 0]
}

test "no deal begins in the middle of a divided move" {
  moves = game_of("A8:hand_6_crib_2").moves
  expect Deal.of(0, moves, [second_hand, crib]) is not none
  expect Deal.of(0, moves[1..], [crib]) is none
}
