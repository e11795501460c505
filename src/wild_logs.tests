// Draws logs of any moves and marks at all, and audits what's printed for them against the rules.
import random
import server/scenarios
import ./command { audit_or_refusal }
import ./doubts { Certainty }
import ./pegging { Habits }
import ./shorthand

// Returns a log of any moves at all. Most logs begin near 121, and some have a third player.
pub fn wild_log(seed: Int) -> Text {
  var rng = random.new(seed), words: List<Text> = [["A2", "A100 B105", "A112 B108"][rng.below(3)]]
  for _ in 0..rng.below(16) {
    pause = if rng.chance(0.01) {
      "2h"
    } else {
      ["2s", "4s", "10s", "12s", "20s", "60s"][rng.below(6)]
    }

    player = if rng.chance(0.03) { "C" } else { ["A", "B"][rng.below(2)] }
    points = if rng.chance(0.1) {
      rng.below(45) - 12
    } else {
      [-2, 1, 1, 2, 2, 2, 4, 4, 6, 8][rng.below(10)]
    }

    words.push("{pause} {player}{points}")
    if points < 0 and rng.chance(0.5) { words.push("3s {player}{1 + rng.below(8)}") }
  }

  words.join(" ")
}

// Adds any marks at all to some of a log's moves.
pub fn with_wild_marks(log_text: Str, seed: Int, share: F64) -> Text {
  var rng = random.new(seed)
  log_text.words()
    .map(word => {
      points = word[1..].to_int() else 0
      if points == 0 or not rng.chance(share) { return "{word}" }
      player = ["A", "B"][rng.below(2)]
      mark = match rng.below(12) {
        0 => "game_over"
        1 => "{player}_concedes"
        2 | 3 if points > 1 => "{["play_1_hand", "hand_1_crib"][rng.below(2)]}_{points - 1}"
        4 | 5 => "{player}_dealt"
        else => ["play", "hand", "crib"][rng.below(3)]
      }

      "{word}:{mark}"
    })
    .join(" ")
}

// Returns the moves that take the pegs back to 0 after these, with a pause before each. A log can't
// have one of more than 200 holes.
pub fn reset_after(log_text: Str, order: [Str], pause: Str) -> List<Text> {
  rows = shorthand.rows_of(log_text)
  order.filter_map(name => {
    holes = rows.filter(row => row.player == name).sum(row => row.points)
    if holes == 0 or holes > 200 { none } else { "{pause} {name}{-holes}" }
  })
}

pub table ResetPause | text: Str {
  brief              | "2s"
  middling           | "45s"
  long               | "5m"
  overnight          | "20h"
}

test "what's printed for any log keeps the rules" (seed: u32, certainty: Certainty) with scenarios {
  logs = List.filled_by(4, part => wild_log(4 * Int(seed) + part))
  expect audit_or_refusal(logs.join(" 2h "), certainty)
}

test "what's printed for any logs with a reset after each keeps the rules" (seed: u32)
    with scenarios {
  logs = List.filled_by(4, part => wild_log(4 * Int(seed) + part))
  with_resets = logs.flat_map(moves => [moves] + reset_after(moves, ["A", "B"], "20s"))
  expect audit_or_refusal(with_resets.join(" "))
}

test "what's printed for an evening of real cards keeps the rules" with scenarios {
  habits = each(
    Habits {},
    Habits { installments: 0.9, mistakes: 0.2, blunder: :miscount(19) },
    Habits { percent_pace: 0, blunder: :wrong_peg },
  )
  games_played = List.filled_by(10, seed => pegging.play_game(seed, habits).shorthand)

  // The move of 0 is ignored, but the pause before it keeps the games apart.
  expect audit_or_refusal(games_played.join(" 5m A0 "))
}

test "what's printed for a close finish with corrections keeps the rules" (seed: u32)
    with scenarios {
  var rng = random.new(seed), words = List<Text>()
  for _ in 0..4 {
    var last = [2, 4, 8][rng.below(3)]
    words.push("2h A114 B112 {["60s", "10s"][rng.below(2)]} A{9 - last} B4 A{last}")
    for _ in 0..1 + rng.below(3) {
      words.push(["B2", "B12", "B-4 B12", "B-1", "A2", ""][rng.below(6)])
      words.push("A-{if rng.chance(0.7) { last } else { 1 + rng.below(9) }}")
      last = 1 + rng.below(8)
      words.push("{["2s", "10s", "29s"][rng.below(3)]} A{last}")
    }
  }

  _ = audit_or_refusal(with_wild_marks(words.join(" "), seed, [0.0, 0.05][rng.below(2)]))
}

test "no mark is overruled or gets past the rules" (seed: u32) with scenarios {
  _ = audit_or_refusal(with_wild_marks(wild_log(seed), seed, 0.25))
}

test "most logs and whole games with random marks are accepted, and keep the rules" with scenarios {
  set_time_limit(120s)
  logs = List.filled_by(60, seed => with_wild_marks(wild_log(seed), seed, 0.25))
  expect logs.count(log_text => audit_or_refusal(log_text)) >= 30
  games_played = List.filled_by(6, seed => {
    with_wild_marks(pegging.play_game(seed, Habits { counts_out: true }).shorthand, seed, 0.1)
  })

  expect games_played.count(log_text => audit_or_refusal(log_text)) >= 4
}
