import random
import ./pegging
import ./shorthand { describe, games_of, rows_of }

test describe {
  ""                                 => ""

  // A game ends at 121 exactly, and the next begins after a break.
  "A119 B9 A1 60s B2"                => "A119 B9 A1 B2"
  "A119 B9 A2 60s B2 A1"             => "A119 B9 A2 A won | B2 A1"

  // Small scores after a middling pause open a rematch, and a large one is a count.
  "A119 B9 A2 29s B2 30s A1"         => "A119 B9 A2 A won | B2 A1"
  "A119 B9 A2 29s B12 30s A1 B2 A8"  => "A119 B9 A2 A won (B12) | A1 B2 A8"
  "A119 B9 A2 2s A2 30s B2 A1 B8 A6" => "A119 B9 A2 A won (A2) | B2 A1 B8 A6"
  "A119 B9 A2 25s B2 21s A1"         => "A119 B9 A2 A won | B2 A1"

  // What follows a win closely is counting out, and nothing is after two minutes.
  "A119 B9 A2 B2 A1 B8 A6"           => "A119 B9 A2 A won (B2) (A1) (B8) (A6)"
  "A119 B9 A2 119s B24"              => "A119 B9 A2 A won (B24)"
  "A119 B9 A2 2m B24"                => "A119 B9 A2 A won | B24"

  // The first to get there wins, however far the other then pegs.
  "A119 B119 A2 B24"                 => "A119 B119 A2 A won (B24)"

  // A game is left unfinished when the board is idle for an hour, or the players change.
  "A2 B1 59m A2 1h B2"               => "A2 B1 A2 | B2"
  "A2 B1 A8 5m C2 D1"                => "A2 B1 A8 | C2 D1"
  "A2 B1 A8 5m A2 A1 C2"             => "A2 B1 A8 | A2 A1 C2"
  "A2 B1 a8 b2"                      => "A2 B1 A8 B2"

  // New players neither take the winning move away, nor the correction that undoes it.
  "A119 B9 60s A2 25s C2 D1"         => "A119 B9 A2 A won | C2 D1"
  "A119 B9 60s A2 20s A2 C1"         => "A119 B9 A2 A won | A2 C1"
  "A119 B9 A4 60s A-3 C2"            => "A119 B9 A4 A-3 | C2"
}

test "game over ends a game with that move" {
  expect describe("A2 B1:game_over A2 B1:game_over") == "A2 B1 | A2 B1"
  expect describe("A119 B9 A2:game_over 2s B12") == "A119 B9 A2 A won | B12"

  // What follows can't pull a win back, and a third player doesn't take the move away.
  expect describe("A119 B9 A4:game_over A-3") == "A119 B9 A4 A won [A-3]"
  expect describe("A119 B9 A4 3m B2:game_over A-3") == "A119 B9 A4 A won | B2 [A-3]"
  expect describe("A2 B1 5m A2:game_over C2") == "A2 B1 A2 | C2"
}

test "game over keeps counting out with the won game, within two minutes and 20 moves" {
  expect describe("A119 B9 A2 119s B2 A1:game_over B8") == "A119 B9 A2 A won (B2) (A1) | B8"
  expect describe("A119 B9 A2 2m B2 A1:game_over B8") == "A119 B9 A2 A won | B2 A1 | B8"
  expect describe("A119 B9 A2 60s B2 A1 C2:game_over") == "A119 B9 A2 A won | B2 A1 | C2"

  // A backward move isn't held to either limit.
  nineteen = "60s {"B1 A1 ".repeat(9)} B1"
  counted_out = "A119 B9 A2 A won {"(B1) (A1) ".repeat(9)}(B1) (A1)"
  expect describe("A119 B9 A2 {nineteen} A1:game_over B2") == "{counted_out} | B2"
  expect describe("A119 B9 A2 {nineteen} A1 5m B-1:game_over B2") == "{counted_out} (B-1) | B2"
  expect describe("A119 B9 A2 {nineteen} A1 B1:game_over").starts_with("A119 B9 A2 A won | B1 A1")
}

test "the pegs may go home straight after game over, or with it" {
  moves = each(
    "B2:game_over A-121 B-11",
    "B2 A-121:game_over B-11",
    "B2 A-121 B-11:game_over",
    "5m B2:game_over A-121 B-11",
  )
  expect describe("A119 B9 A2 {moves} A2") == "A119 B9 A2 A won (B2) [A-121] [B-11] | A2"
  expect describe("A30 B9:game_over 2h A-30 B-9 A2") == "A30 B9 [A-30] [B-9] | A2"

  // A later reset doesn't reach back past the mark.
  expect describe("A119 B9 A2 5m B2:game_over A1 A-122 B-11")
    == "A119 B9 A2 A won | B2 | A1 A-122 B-11"
}

test "a concession ends a game, on either player's move or as the pegs go home" {
  expect describe("A9 B1:b_concedes A2") == "A9 B1 B conceded | A2"
  expect describe("A9 B1:A_concedes;game_over A2") == "A9 B1 A conceded | A2"

  moves = each("B9:B_concedes A-30 B-9", "B9 A-30:B_concedes B-9", "B9 A-30 B-9:B_concedes")
  expect describe("A30 {moves} A2") == "A30 B9 B conceded [A-30] [B-9] | A2"

  // A peg that was pulled back in time hasn't won.
  expect describe("A119 B9 A4 A-3:B_concedes") == "A119 B9 A4 A-3 B conceded"
}

test "a concession draws nothing into the game before, and nor does a mark after it" {
  expect describe("A119 B9 A2 60s B2 A1:A_concedes B2{each("", ":game_over")}")
    == "A119 B9 A2 A won | B2 A1 A conceded | B2"

  // With no concession, the runner-up is that all of it was counting out.
  last_in_question =
    ["", ":A_concedes"].map(mark => { games_of("A119 B9 A2 30s B2 A1{mark}")[0].choice?.last_line })

  expect last_in_question == [6, 5]
}

test "only one of a game's players can concede it, and only if nobody has won" {
  (shorthand, line, problem) = each(
    ("A2 B1:C_concedes C2", 3, log.Problem.not_in_game),
    ("A2:B_concedes B1", 2, :not_in_game),
    ("A-30 B-9:B_concedes A2 B1", 3, :not_in_game),
    ("A30 B9:B_concedes A-30:A_concedes B-9", 4, :both_concede),
    ("A119 B9 A2:B_concedes", 4, :concedes_won_game),
    ("A119 B9 A4:B_concedes A-3", 4, :concedes_won_game),
    ("A119 B9 A2 B12:A_concedes", 5, :concedes_won_game),
    ("A119 B9 A2 A-121 B-9:B_concedes", 6, :concedes_won_game),
  )
  expect (describe(shorthand) catch e { "{e}" }) == "{BadLine { line, problem }}"
}

test "a divided move is scored as far as the part that wins, and all in one game" {
  expect describe("A2 B19:hand_12_crib_7") == "A2 B12 B7"
  expect describe("A119 B9 A4:hand_2_crib_2 B1 A8") == "A119 B9 A2 A won (A2) (B1) (A8)"
  expect describe("A119 B9 A9:play_2_hand_4_crib_3 2m B2") == "A119 B9 A2 A won (A4) (A3) | B2"
  expect describe("A119 B9 A3:hand_1_crib_2") == "A119 B9 A1 A2 A won"
  expect describe("A119 B9 A4:hand_2_crib_2 A-3") == "A119 B9 A2 A2 A-3"
  expect describe("A2 B1 5m A4:play_2_hand_2 C2") == "A2 B1 | A2 A2 C2"

  // After the win, only what it puts back is divided.
  expect describe("A119 B9 A2 B9:hand_6_crib_3") == "A119 B9 A2 A won (B9)"
  expect describe("A119 B9 A2 B-8 B9:hand_6_crib_3") == "A119 B9 A2 B-8 B6 B2 A won (B1)"
  expect describe("A119 B9 A2 B-4 B9:hand_6_crib_3") == "A119 B9 A2 B-4 B4 A won (B5)"
}

test "counts that are pegged slowly after a win aren't a head start in the next game" {
  counting_out = each("31s B12 B4", "25s B12 21s B4")
  expect describe("A119 B9 A2 {counting_out} {each("60s", "3m")} B2 A1 B8")
    == "A119 B9 A2 A won (B12) (B4) | B2 A1 B8"
  expect describe("A119 B9 A2 {counting_out} 20s C2 B1 C8")
    == "A119 B9 A2 A won (B12) (B4) | C2 B1 C8"
}

type Player = a | b | c
type Pause = brief | long | overnight

test "every hole is in one game, for the player who pegged it" (
  moves: List<(Player, log.Points, Pause)>,
) {
  rows = rows_of(
    moves
      .map(((player, points, pause)) => {
        wait = match pause {
          :brief => 2s
          :long => 60s
          :overnight => 20h
        }

        "{wait} {player.name}{points}"
      })
      .join(" ")
  )

  var found = List<(Size, Text, Int)>()
  board = split(rows)
  for game in board.games {
    expect game.players.size <= 2 and not game.moves.is_empty()
    for move in game.moves + game.unscored {
      found.push((move.line, game.name(move.seat), move.points))
    }

    for row in game.home { found.push((row.line, row.player, row.points)) }
  }

  // With no game to list them under, the board has the moves by themselves.
  expect board.home.is_empty() or board.games.is_empty()
  if rows.all(row => row.points < 0) {
    expect board.home == rows
    expect found.is_empty()
    return
  }

  for row in rows {
    parts = found.filter(part => part.0 == row.line)
    expect parts.all(part => part.1 == row.player) and parts.sum(part => part.2) == row.points
  }
}

test "games of real cards that follow each other closely are told apart" {
  played = List.filled_by(150, seed => pegging.play_game(seed, pegging.Habits {}))
  found = games_of(played.map(game => game.shorthand).join(" "))
  expect found.map(game => game.moves.size + game.unscored.size)
    == played.map(game => rows_of(game.shorthand).size)
}

test "a rematch begins where it really did, at any pace, whether or not the players count out" {
  habits = pegging.Habits { percent_pace: each(40, 100, 250), counts_out: each(false, true) }
  played = List.filled_by(201, seed => pegging.play_game(seed, habits).shorthand)
  var misplaced = 0
  for at in 1..played.size {
    starts = games_of("{played[at - 1]} {played[at]}").map(game => game.moves[0].line)
    if starts != [2, 2 + rows_of(played[at - 1]).size] { misplaced += 1 }
  }

  // What's counted out after a win early in the play can look just like a new game's first deal.
  expect misplaced <= if habits.counts_out { 6 } else { 1 }
}

test "most rematches that begin on the wrong line are in doubt, and few others are" {
  habits = pegging.Habits { counts_out: true }
  played = List.filled_by(1001, seed => pegging.play_game(seed, habits).shorthand)
  var wrong = 0, wrong_in_doubt = 0, right_in_doubt = 0
  for at in 1..played.size {
    found = games_of("{played[at - 1]} {played[at]}")
    is_in_doubt = found[0].choice is some(choice) and choice.is_doubtful(0.9)
    if found[1].moves[0].line != 2 + rows_of(played[at - 1]).size {
      wrong += 1
      if is_in_doubt { wrong_in_doubt += 1 }
    } else if is_in_doubt {
      right_in_doubt += 1
    }
  }

  expect wrong >= 5 and wrong_in_doubt >= wrong - 1 and right_in_doubt <= 150
}

test "moves that would be a game with nobody stay with the old one, and aren't in doubt" {
  pause = each("30s", "35s", "45s", "119s")
  (next, expected) = each(
    ("", ""),
    ("60s C2 D1", " | C2 D1"),
    ("1h A2 B1", " | A2 B1"),
    ("2h A-7", " [A-7]"),
    ("60s C-30 D-9 C2 D1", " [C-30] [D-9] | C2 D1"),
    ("3m B4", " | B4"),
  )
  won = "A119 B9 A4 {pause} B2 B1 {next}"
  expect describe(won) == "A119 B9 A4 A won (B2) (B1){expected}"
  expect games_of(won)[0].choice is none
}

test "the rule on a game with nobody only moves a guess" {
  won = "A119 B9 A4 A won"
  expect describe("A119 B9 A4 2m B2 60s C2 D1") == "{won} | B2 | C2 D1"
  expect describe("A119 B9 A4:game_over 60s B2") == "{won} | B2"
  expect describe("A119 B9 A4 60s B2:B_concedes") == "{won} | B2 B conceded"
  expect describe("A119 B9 A4 60s {"B1 ".repeat(21)}") == "{won} {"(B1) ".repeat(20)}| B1"

  // Somebody else may peg much later, or be a third player.
  expect describe("A119 B9 A4 60s B2 5m A1") == "{won} | B2 A1"
  expect describe("A119 B9 A4 60s B2 60s C2 B1") == "{won} | B2 C2 B1"
  expect describe("A119 B9 A4 60s B2 61s A2 C1 A8") == "{won} (B2) | A2 C1 A8"

  // A correction isn't pegging, whichever way it's made.
  expect describe("A119 B9 A4 60s B2 A-1") == "A119 B9 A4 A-1 A won (B2)"
  expect describe("A119 B9 A4 60s B2 A-4 A3") == "A119 B9 A4 A-4 A3 A won (B2)"
  expect describe("A2 B1 A8 61s B12 60s C-10 D-13 C2 D1") == "A2 B1 A8 B12 [C-10] [D-13] | C2 D1"
}

// Returns the lines that may belong to the first game or to the next.
fn disputed(shorthand: Str) -> Text {
  games_of(shorthand)[0].choice.map(choice => "{choice.first_line}-{choice.last_line}") else ""
}

test disputed {
  "A2 B1 A8 30s B6 30s B4 60s C2 B1"     => "6-6"
  "A2 B1 A8 60s B6 30s B4 30s C2 B1"     => "5-6"
  "A2 0s B1 0s C2 0s B1"                 => "3-3"

  // There's no other move that could have begun the game.
  "A2 B4 A8 60s B-1 60s C2 B1"           => ""
  "A2 B1 A8 59s B6 60s C2 D1"            => ""

  // A reset, a mark or an idle hour leaves no doubt.
  "A2 B1 A8 59s B6 60s C-10 C2 B1"       => ""
  "A2 B1 A28 59s B6 A-30 B-7 60s C2 B1"  => ""
  "A2 B1 A8 59s B6:game_over 60s C2 B1"  => ""
  "A2 B1 A8 59s B6:A_concedes 60s C2 B1" => ""
  "A2 B1 A8 59m B6 1h C2 B1"             => ""

  // Nor does a guess after a win that doesn't stand.
  "A119 B9 A4 A2 B1 A-6"                 => ""
}

// Returns a won or unfinished game, and then short runs of moves by any of five players. No pause
// is as long as two minutes, and there are under 20 moves, so only a reset forces a cut.
fn changing_players(edit rng: random.Rng) -> Text {
  var words: List<Text> = [["A119 B9 A4", "A2 B1 A8"][rng.below(2)]]
  for _ in 0..1 + rng.below(5) {
    player = ["A", "A", "B", "B", "C", "C", "D", "E"][rng.below(8)]
    for _ in 0..1 + rng.below(3) {
      pause = ["0s", "5s", "10s", "30s", "45s", "60s", "119s"][rng.below(7)]
      words.push("{pause} {player}{[-2, 1, 2, 2, 2, 4, 12][rng.below(7)]}")
    }
  }

  words.join(" ")
}

test "a guessed cut never gives one of the old players a game with nobody" (seed: u32) {
  var rng = random.new(seed)
  for _ in 0..50 {
    log_text = changing_players(edit rng)
    found = games_of(log_text)
    for at in 1..found.size {
      (before, game) = (found[at - 1], found[at])
      if before.home.is_empty() and before.players.has(game.players[0]) {
        has_opponent = (game.moves + game.unscored).any(move => move.seat == 1 and move.points > 0)
        expect "{log_text}: {has_opponent}" == "{log_text}: true"
      }
    }
  }
}
