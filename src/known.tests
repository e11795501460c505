test "a cell is blank or has marks, whatever its capitals and spaces" {
  expect parse(each("", " ", ";"), each(0, 2)) == Known {}
  expect parse(each("game over", " Game \u{a0} OVER ", "game over;game over;"), 2)
    == Known { is_game_over: true }
}

test "a move may have several marks" {
  expect parse(" play ;  ann DEALT", 2) == Known { scores: [:play], dealers: ["ann"] }
  expect parse("Hand dealt;crib;Hand", -2) == Known { scores: [:crib, :hand], dealers: ["hand"] }
}

test "a forward move may be divided among two or three scores" {
  expect parse(each("hand 12 crib 7", "HAND  12 Crib 7; hand 12 crib 7"), 19).parts == [0, 12, 7]
  expect parse("play 1 hand 2 crib 3", 6).parts == [1, 2, 3]
  expect parse("play 1 crib 120", 121).parts == [1, 0, 120]
}

test "a divided move's parts come in order, are at least 1 and add up to it" {
  mark = each(
    "hand 19",
    "hand 12",
    "crib 7 hand 12",
    "hand 12 hand 7",
    "hand 12 crib 8",
    "hand 12 crib 6",
    "play 0 hand 12 crib 7",
    "hand 20 crib -1",
    "hand 9223372036854775807 crib 20",
    "hand 12 crib 7; hand 10 crib 9",
  )
  expect parse(mark, 19) fails :bad_parts
  expect parse(each("hand 2 crib 2", "hand -2 crib -2"), -4) fails :bad_parts
  expect parse(each("hand 12 crib", "hand 12 box 7", "hand 12 crib x"), 19) fails :unknown_mark
}

test "a name may have several words" {
  expect parse(each("Mary Zoë concedes", "MARY  ZOË Concedes; mary zoë concedes"), -2)
    == Known { conceder: key("Mary Zoë") }
  expect parse("Ann concedes; Bob concedes", 2) fails :both_concede
}

test "an unknown mark is a mistake, and so is a mark on a move of 0" {
  expect parse(
    each("over", "concedes", "dealt", "play hand", "gameover", "game over now", "game over; x"),
    2,
  ) fails :unknown_mark
  expect parse("game over", 0) fails :mark_on_zero
}
