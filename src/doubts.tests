import ./deal { Role }
import ./pegging { Blunder, Habits }
import ./reconstruct { reconstruct }
import ./shorthand { game_of }

// Returns the doubts about three deals, of which the first and last are plain and dealt by A.
fn doubts_about(middle: Str, certainty: Certainty = 90) -> List<Doubt> {
  plain = "B2 A2 A1 B7 A9 A4"
  reconstruct(game_of("{plain} 60s {middle} 60s {plain}"), certainty).doubts
}

// Returns the dealer's hand and crib in each reading of one deal, in order of the hand.
fn hands_and_cribs(doubt: Doubt) -> List<(Int, Int)> {
  (doubt.rivals + [doubt.chosen])
    .map(version => (version.deals[0].tally.dealer_hand, version.deals[0].tally.crib))
    .sorted()
}

test "a plain deal raises no doubt" { expect doubts_about("A2 B2 B1 A8 B12 B4").is_empty() }

test "a hand that's corrected before the crib raises no doubt" {
  expect doubts_about("A2 B2 B1 A8 B11 8s B-2 B8").is_empty()
}

test "a middling pause may come before an installment or a crib" {
  [doubt] = doubts_about("A2 B2 B1 A8 B4 3s B2") else panic("expected one doubt")
  expect doubt.first_deal == 1 and hands_and_cribs(doubt) == [(4, 2), (6, 0)]
  expect doubt.chosen.chance >= doubt.rivals[0].chance
  expect doubts_about("A2 B2 B1 A8 B4 3s B2", certainty: 40).is_empty()
}

test "a correction after the crib may be for the hand" {
  [doubt] = doubts_about("A2 B2 B1 A8 B10 B2 4s B-2") else panic("expected one doubt")
  expect hands_and_cribs(doubt) == [(8, 2), (10, 0)]
}

test "a correction may be for a hand that came in installments, or before a slow crib" {
  [doubt] = doubts_about("A2 B2 B1 A8 {each("B8 1s B1 B2", "B9 31s B2")} 4s B-2")
    else panic("expected one doubt")
  expect hands_and_cribs(doubt).has((7, 2)) and hands_and_cribs(doubt).has((9, 0))
}

test "a 19 that may be an installment, or may have been corrected, is in doubt" {
  [doubt] = doubts_about("A2 B2 B1 A8 B19 B4 4s B-2") else panic("expected one doubt")
  expect hands_and_cribs(doubt).has((17, 4)) and hands_and_cribs(doubt).has((0, 2))
  expect not doubts_about("A2 B2 B1 A8 B19 3s B2").is_empty()
}

test "the runner-up is listed, and up to two more that have a 5% chance" {
  (log, listed) = each(("B8 60s B4 60s B2 A8", 1), ("A1 B8 B1 A4 B2", 2), ("A4 B8 B8 B2 B8", 3))
  [doubt] = reconstruct(game_of(log), certainty: 99).doubts else panic("expected one doubt")
  expect doubt.rivals.size == listed
  expect doubt.rivals[1..].all(rival => rival.chance >= 0.05)
}

test "deals that all depend on who dealt first are one stretch" {
  found = reconstruct(game_of("A1 B1 A8 60s A1 B1 A8 60s A1 B1"))
  [doubt] = found.doubts else panic("expected one doubt")
  expect found.sheet.deals.size > 1 and doubt.chosen.deals == found.sheet.deals
  expect doubt.rivals[0].deals[0].tally.dealer != doubt.chosen.deals[0].tally.dealer
}

test "another reading never has somebody deal twice in a row" {
  // In each of these, one of the likeliest readings has the same dealer as a deal beside it.
  log = each(
    "A4 B4 B2 A1 B8 3s B2 60s A2 B1 B2",
    "B4 3s B1 A1 A4 3s A2 60s B1 B2 A2",
    "A1 3s A1 60s B8 B8 60s A1 3s A2 B2",
  )
  found = reconstruct(game_of(log), certainty: 60)
  expect not found.doubts.is_empty()
  for doubt in found.doubts {
    expect not doubt.rivals.is_empty()
    end = doubt.first_deal + doubt.chosen.deals.size
    for rival in doubt.rivals {
      deals = found.sheet.deals[..doubt.first_deal] + rival.deals + found.sheet.deals[end..]
      expect deals.chunks_by(deal => deal.tally.dealer).size == deals.size
    }
  }
}

test "with real cards, few deals are doubted, and hardly any other is wrong" {
  // Installments and corrections really are ambiguous, so more of them should raise more doubts.
  (habits, most_percent_doubted) = each(
    (Habits {}, 15),
    (Habits { percent_pace: 40 }, 25),
    (Habits { installments: 0.9, mistakes: 0.1 }, 35),
  )
  var all = 0, doubted = 0, wrong_and_undoubted = 0
  for seed in 0..30 {
    truth = pegging.play_game(seed, habits)
    found = reconstruct(game_of(truth.shorthand))
    for at, real in truth.deals {
      all += 1
      if found.doubts.any(doubt => doubt.covers(at)) {
        doubted += 1
      } else if pegging.deal_on(found.sheet, at) != real {
        wrong_and_undoubted += 1
      }
    }
  }

  expect 100 * doubted <= most_percent_doubted * all
  expect 100 * wrong_and_undoubted <= all
}

// Of 60 games that each have one blunder, how many show it in each way.
data Outcomes { under_other: Int = 0, not_at_all: Int = 0 }

fn how_shown(habits: Habits) -> Outcomes {
  var shown = Outcomes {}
  for seed in 0..60 {
    truth = pegging.play_game(seed, habits)
    at = truth.blundered_deal else panic("every game has a large count")
    found = reconstruct(game_of(truth.shorthand))
    if found.sheet.deals.get(at) is some(deal) and deal.tally.unexplained != [0, 0] {
      shown.under_other += 1
    } else if not found.doubts.any(doubt => doubt.covers(at)) {
      shown.not_at_all += 1
    }
  }

  shown
}

test "a count that's left at 19 or 30 is seldom passed off as a legal one" {
  set_time_limit(120s)
  blunder = Blunder.miscount(each(19, 30))
  habits = each(
    Habits { blunder, installments: 0.0 },
    Habits { blunder, installments: 1.0 },
    Habits { blunder, installments: 0.0, percent_pace: 0 },
  )
  shown = how_shown(habits)
  expect shown.under_other >= 50 and shown.not_at_all <= 2
}

test "a count that's left on the wrong peg is usually in doubt" {
  // The rest look just like a fair deal with an empty hand.
  expect how_shown(Habits { blunder: :wrong_peg }).not_at_all <= 15
}

// The ways to put a count right, when it was pegged as 2 too many, or on the wrong peg.
type Mending = difference | back_and_forward | forward_and_back | off_wrong_peg | onto_right_peg

// Returns the move that was wrong, and then the moves that put it right.
fn Mending.moves(self, owner: Str, other: Str, points: Int) -> (Text, Text) {
  wrong = points + 2
  match self {
    :difference => ("{owner}{wrong}", "{owner}-2")
    :back_and_forward => ("{owner}{wrong}", "{owner}-{wrong} 2s {owner}{points}")
    :forward_and_back => ("{owner}{wrong}", "{owner}{points} 2s {owner}-{wrong}")
    :off_wrong_peg => ("{other}{points}", "{other}-{points} 2s {owner}{points}")
    :onto_right_peg => ("{other}{points}", "{owner}{points} 2s {other}-{points}")
  }
}

// Whether the middle deal's real scores are on the sheet, or else among the readings listed for it.
fn shows_counts(middle: Str, counts: [Int]) -> Bool {
  plain = "B2 A2 A1 B7 A9 A4"
  found = reconstruct(game_of("{plain} 60s A2 B1 {middle} 60s {plain}"), certainty: 99)
  listed = found.doubts.flat_map(doubt => doubt.rivals).flat_map(rival => rival.deals)
  (found.sheet.deals + listed).any(deal => {
    tally = deal.tally
    tally.play == [1, 2] and [tally.nondealer_hand, tally.dealer_hand, tally.crib] == counts
  })
}

test "however and whenever in its deal a count is put right, what really happened is shown" {
  counts = each([8, 6, 4], [4, 12, 2], [14, 7, 8], [6, 2, 5])
  mending = each(Mending.all)
  for wrong in 0..3 {
    for noticed in wrong..3 {
      // Going forward first after the crib looks like more of the crib, and then a correction to
      // it.
      if mending == :forward_and_back and (wrong, noticed) == (1, 2) { continue }

      (owner, other) = if wrong == 0 { ("A", "B") } else { ("B", "A") }
      (mistake, mend) = mending.moves(owner, other, counts[wrong])
      var words: List<Text> = ["A{counts[0]}", "B{counts[1]}", "B{counts[2]}"]
      words[wrong] = mistake
      words[noticed] += " 4s {mend}"
      expect shows_counts(words.join(" "), counts)
    }
  }
}

test "a hand that's put right after the crib is shown, however the two were pegged" {
  (hand, crib) = (each(7, 8, 12), each(2, 4))
  last_installment = each(0, 1, 2, 4)
  first = hand + crib - last_installment
  expect shows_counts(
    "A8 B{first} 1s B{last_installment} {each("10s", "20s", "35s")} B{crib} 4s B-{crib}",
    [8, hand, crib],
  )
}

test "a correction that's made at once is never read as a count out of its turn" {
  (hand, crib, excess) = (each(3, 6, 9, 14), each(4, 7, 14), each(1, 2, 3))
  middle = "A2 B2 B1 A8 B{hand + excess} 5s B-{excess} {each("5s", "10s", "20s")} B{crib}"
  for doubt in doubts_about(middle, certainty: 99) {
    for version in [doubt.chosen] + doubt.rivals.filter(rival => rival.chance >= 0.01) {
      expect version.deals.all(deal => (deal.tally.dealer_hand, deal.tally.crib) != (crib, hand))
        or hand == crib
    }
  }
}

// Returns the marks that say all that a reading does about one of its moves.
fn marks_for(role: Role, dealer: Str) -> Text {
  match role {
    :score(stage) | :correction(stage) =>
      "{stage.name.cut_last('_').1 else stage.name};{dealer}_dealt"
    :unexplained => "{dealer}_dealt"
  }
}

test "any listed reading can be put on the sheet by marks, and is then in no doubt" {
  set_time_limit(120s)
  var settled = 0
  for seed in 0..12 {
    words = pegging.play_game(seed, Habits {}).shorthand.words().map(word => "{word}")
    found = reconstruct(game_of(words.join(" ")))
    doubt = found.doubts.first() else continue
    wanted = doubt.rivals[0].deals
    end = doubt.first_deal + doubt.chosen.deals.size
    deals = found.sheet.deals[..doubt.first_deal] + wanted + found.sheet.deals[end..]

    // Each move follows its pause, and the first is on line 2.
    var marked = words
    for deal in deals {
      for at, move in deal.moves {
        dealer = found.sheet.game.name(deal.tally.dealer)
        marked[2 * move.line - 3] += ":{marks_for(deal.roles[at], dealer)}"
      }
    }

    again = reconstruct(game_of(marked.join(" ")), certainty: 99)
    expect again.sheet.deals.map(deal => deal.tally) == deals.map(deal => deal.tally)
    expect again.doubts.is_empty()
    settled += 1
  }

  expect settled >= 4
}
