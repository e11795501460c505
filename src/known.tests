test "a cell is blank or has marks, whatever its capitals and spaces" {
  expect parse(each("", " ", ";"), each(0, 2)) == Known {}
  expect parse(each("game over", " Game \u{a0} OVER ", "game over;game over;"), 2)
    == Known { is_game_over: true }
}

test "a move may have several marks" {
  expect parse(" play ;  ann DEALT", 2) == Known { scores: [:play], dealers: ["ann"] }
  expect parse("Hand dealt;crib;Hand", -2) == Known { scores: [:crib, :hand], dealers: ["hand"] }
}

test "a name may have several words" {
  expect parse(each("Mary Zoë concedes", "MARY  ZOË Concedes; mary zoë concedes"), -2)
    == Known { conceder: key("Mary Zoë") }
  expect parse("Ann concedes; Bob concedes", 2) fails :both_concede
}

test "anything else is a mistake, and so is a mark on a move of 0" {
  expect parse(
    each("over", "concedes", "dealt", "play hand", "gameover", "game over now", "game over; x"),
    2,
  ) fails :unknown_mark
  expect parse("game over", 0) fails :mark_on_zero
}
