import ./shorthand { describe, games_of, rows_of }

test describe {
  ""                     => ""

  // A game ends at 121 exactly, and the next begins after a break.
  "A119 B9 A1 60s B2"    => "A119 B9 A1 B2"
  "A119 B9 A2 60s B2 A1" => "A119 B9 A2 A won | B2 A1"

  // The first to get there wins, however far the other then pegs.
  "A119 B119 A2 B24"     => "A119 B119 A2 A won (B24)"

  // A game is left unfinished when the board is idle for an hour, or the players change.
  "A2 B1 59m A2 1h B2"   => "A2 B1 A2 | B2"
  "A2 B1 A8 5m C2 D1"    => "A2 B1 A8 | C2 D1"
  "A2 B1 A8 5m A2 A1 C2" => "A2 B1 A8 | A2 A1 C2"
  "A2 B1 a8 b2"          => "A2 B1 A8 B2"
}

test "game over ends a game with that move" {
  expect describe("A2 B1:game_over A2 B1:game_over") == "A2 B1 | A2 B1"
  expect describe("A119 B9 A2:game_over 2s B12") == "A119 B9 A2 A won | B12"

  // What follows can't pull a win back, and a third player doesn't take the move away.
  expect describe("A119 B9 A4:game_over A-3") == "A119 B9 A4 A won [A-3]"
  expect describe("A119 B9 A4 3m B2:game_over A-3") == "A119 B9 A4 A won | B2 [A-3]"
  expect describe("A2 B1 5m A2:game_over C2") == "A2 B1 A2 | C2"
}

test "game over keeps counting out with the won game, within two minutes and 20 moves" {
  expect describe("A119 B9 A2 119s B2 A1:game_over B8") == "A119 B9 A2 A won (B2) (A1) | B8"
  expect describe("A119 B9 A2 2m B2 A1:game_over B8") == "A119 B9 A2 A won | B2 A1 | B8"
  expect describe("A119 B9 A2 60s B2 A1 C2:game_over") == "A119 B9 A2 A won | B2 A1 | C2"

  // A backward move isn't held to either limit.
  nineteen = "60s {"B1 A1 ".repeat(9)} B1"
  counted_out = "A119 B9 A2 A won {"(B1) (A1) ".repeat(9)}(B1) (A1)"
  expect describe("A119 B9 A2 {nineteen} A1:game_over B2") == "{counted_out} | B2"
  expect describe("A119 B9 A2 {nineteen} A1 5m B-1:game_over B2") == "{counted_out} (B-1) | B2"
  expect describe("A119 B9 A2 {nineteen} A1 B1:game_over").starts_with("A119 B9 A2 A won | B1 A1")
}

test "the pegs may go home straight after game over, or with it" {
  moves = each(
    "B2:game_over A-121 B-11",
    "B2 A-121:game_over B-11",
    "B2 A-121 B-11:game_over",
    "5m B2:game_over A-121 B-11",
  )
  expect describe("A119 B9 A2 {moves} A2") == "A119 B9 A2 A won (B2) [A-121] [B-11] | A2"
  expect describe("A30 B9:game_over 2h A-30 B-9 A2") == "A30 B9 [A-30] [B-9] | A2"

  // A later reset doesn't reach back past the mark.
  expect describe("A119 B9 A2 5m B2:game_over A1 A-122 B-11")
    == "A119 B9 A2 A won | B2 | A1 A-122 B-11"
}

test "a concession ends a game, on either player's move or as the pegs go home" {
  expect describe("A9 B1:b_concedes A2") == "A9 B1 B conceded | A2"
  expect describe("A9 B1:A_concedes;game_over A2") == "A9 B1 A conceded | A2"

  moves = each("B9:B_concedes A-30 B-9", "B9 A-30:B_concedes B-9", "B9 A-30 B-9:B_concedes")
  expect describe("A30 {moves} A2") == "A30 B9 B conceded [A-30] [B-9] | A2"

  // A peg that was pulled back in time hasn't won.
  expect describe("A119 B9 A4 A-3:B_concedes") == "A119 B9 A4 A-3 B conceded"
}

test "a concession draws nothing into the game before, and nor does a mark after it" {
  expect describe("A119 B9 A2 60s B2 A1:A_concedes B2{each("", ":game_over")}")
    == "A119 B9 A2 A won | B2 A1 A conceded | B2"

  // With no concession, the runner-up is that all of it was counting out.
  last_in_question =
    ["", ":A_concedes"].map(mark => { games_of("A119 B9 A2 30s B2 A1{mark}")[0].choice?.last_line })

  expect last_in_question == [6, 5]
}

test "only one of a game's players can concede it, and only if nobody has won" {
  (shorthand, line, problem) = each(
    ("A2 B1:C_concedes C2", 3, log.Problem.not_in_game),
    ("A2:B_concedes B1", 2, :not_in_game),
    ("A-30 B-9:B_concedes A2 B1", 3, :not_in_game),
    ("A30 B9:B_concedes A-30:A_concedes B-9", 4, :both_concede),
    ("A119 B9 A2:B_concedes", 4, :concedes_won_game),
    ("A119 B9 A4:B_concedes A-3", 4, :concedes_won_game),
    ("A119 B9 A2 B12:A_concedes", 5, :concedes_won_game),
    ("A119 B9 A2 A-121 B-9:B_concedes", 6, :concedes_won_game),
  )
  expect (describe(shorthand) catch e { "{e}" }) == "{BadLine { line, problem }}"
}

test "a divided move is scored as far as the part that wins, and all in one game" {
  expect describe("A2 B19:hand_12_crib_7") == "A2 B12 B7"
  expect describe("A119 B9 A4:hand_2_crib_2 B1 A8") == "A119 B9 A2 A won (A2) (B1) (A8)"
  expect describe("A119 B9 A9:play_2_hand_4_crib_3 2m B2") == "A119 B9 A2 A won (A4) (A3) | B2"
  expect describe("A119 B9 A3:hand_1_crib_2") == "A119 B9 A1 A2 A won"
  expect describe("A119 B9 A4:hand_2_crib_2 A-3") == "A119 B9 A2 A2 A-3"
  expect describe("A2 B1 5m A4:play_2_hand_2 C2") == "A2 B1 | A2 A2 C2"

  // After the win, only what it puts back is divided.
  expect describe("A119 B9 A2 B9:hand_6_crib_3") == "A119 B9 A2 A won (B9)"
  expect describe("A119 B9 A2 B-8 B9:hand_6_crib_3") == "A119 B9 A2 B-8 B6 B2 A won (B1)"
  expect describe("A119 B9 A2 B-4 B9:hand_6_crib_3") == "A119 B9 A2 B-4 B4 A won (B5)"
}

type Player = a | b | c
type Pause = brief | long | overnight

test "every hole is in one game, for the player who pegged it" (
  moves: List<(Player, log.Points, Pause)>,
) {
  rows = rows_of(
    moves
      .map(((player, points, pause)) => {
        wait = match pause {
          :brief => 2s
          :long => 60s
          :overnight => 20h
        }

        "{wait} {player.name}{points}"
      })
      .join(" ")
  )

  var found = List<(Size, Text, Int)>()
  board = split(rows)
  for game in board.games {
    expect game.players.size <= 2 and not game.moves.is_empty()
    for move in game.moves + game.unscored {
      found.push((move.line, game.name(move.seat), move.points))
    }

    for row in game.home { found.push((row.line, row.player, row.points)) }
  }

  // With no game to list them under, the board has the moves by themselves.
  expect board.home.is_empty() or board.games.is_empty()
  if rows.all(row => row.points < 0) {
    expect board.home == rows
    expect found.is_empty()
    return
  }

  for row in rows {
    parts = found.filter(part => part.0 == row.line)
    expect parts.all(part => part.1 == row.player) and parts.sum(part => part.2) == row.points
  }
}
