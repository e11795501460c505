import ./shorthand { game_of }

const play = Role.score(:play)

test "the deals take turns, and leave out the slips" {
  reading: List<List<Role>> = [[play, :score(:nondealer_hand)], [play, :score(:crib)]]
  sheet = Sheet.of(game_of("A1 A8 A-8 B8 A2 B4"), 0, reading) else panic("it keeps the rules")
  expect sheet.deals.map(deal => deal.tally.dealer) == [0, 1]
  expect sheet.deals.map(deal => deal.moves.map(move => move.line)) == [[2, 5], [6, 7]]
  expect sheet.slips.map(slip => (slip.move.line, slip.undo.line)) == [(3, 4)]
}

test "a reading has to use each move once, and have no empty deal" {
  game = game_of("A1 B2")
  expect Sheet.of(game, 0, [[play], [play]]) is not none
  expect Sheet.of(game, 0, [[play]]) is none
  expect Sheet.of(game, 0, [[play], [play, play]]) is none
  expect Sheet.of(game, 0, [[play], [], [play]]) is none
}

test "no deal follows one that ends with 121" {
  reading: List<List<Role>> = [[:unexplained], [play, :unexplained]]
  expect Sheet.of(game_of("A120 B1 A-5"), 0, reading) is not none
  expect Sheet.of(game_of("A121 B1 A-5"), 0, reading) is none
}

test "another reading of some deals has to fit between the rest" {
  sheet = Sheet.of(game_of("A1 B1 A1 B1 A1"), 0, [[play], [play, play, play], [play]])
    else panic("it keeps the rules")
  expect sheet.reread(1, 2, 1, [[play], [play], [play]])?.size == 3
  expect sheet.reread(1, 2, 0, [[play], [play, play]]) is none
  expect sheet.reread(1, 2, 1, [[play], [play, play]]) is none
  expect sheet.reread(1, 2, 1, [[play, play]]) is none

  // Either player may have dealt first, or last.
  expect sheet.reread(0, 2, 1, [[play, play, play, play]])?.size == 1
  expect sheet.reread(1, 3, 1, [[play, play, play, play]])?.size == 1
}

test "another reading may not begin a deal after 121" {
  sheet = Sheet.of(game_of("A120 A1 B1 A-5"), 0, [[:unexplained], [play, play, :unexplained]])
    else panic("it keeps the rules")
  expect sheet.reread(1, 2, 1, [[play], [play, :unexplained]]) is none
}
