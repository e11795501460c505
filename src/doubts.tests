import ./pegging { Habits }
import ./reconstruct { reconstruct }
import ./shorthand { game_of }

// Returns the doubts about three deals, of which the first and last are plain and dealt by A.
fn doubts_about(middle: Str, certainty: Certainty = 90) -> List<Doubt> {
  plain = "B2 A2 A1 B7 A9 A4"
  reconstruct(game_of("{plain} 60s {middle} 60s {plain}"), certainty).doubts
}

// Returns the dealer's hand and crib in each reading of one deal, in order of the hand.
fn hands_and_cribs(doubt: Doubt) -> List<(Int, Int)> {
  (doubt.rivals + [doubt.chosen])
    .map(version => (version.deals[0].tally.dealer_hand, version.deals[0].tally.crib))
    .sorted()
}

test "a plain deal raises no doubt" { expect doubts_about("A2 B2 B1 A8 B12 B4").is_empty() }

test "a middling pause may come before an installment or a crib" {
  [doubt] = doubts_about("A2 B2 B1 A8 B4 3s B2") else panic("expected one doubt")
  expect doubt.first_deal == 1 and hands_and_cribs(doubt) == [(4, 2), (6, 0)]
  expect doubt.chosen.chance >= doubt.rivals[0].chance
  expect doubts_about("A2 B2 B1 A8 B4 3s B2", certainty: 40).is_empty()
}

test "a correction after the crib may be for the hand" {
  [doubt] = doubts_about("A2 B2 B1 A8 B10 B2 4s B-2") else panic("expected one doubt")
  expect hands_and_cribs(doubt) == [(8, 2), (10, 0)]
}

test "deals that all depend on who dealt first are one stretch" {
  found = reconstruct(game_of("A1 B1 A8 60s A1 B1 A8 60s A1 B1"))
  [doubt] = found.doubts else panic("expected one doubt")
  expect found.sheet.deals.size > 1 and doubt.chosen.deals == found.sheet.deals
  expect doubt.rivals[0].deals[0].tally.dealer != doubt.chosen.deals[0].tally.dealer
}

test "another reading never has somebody deal twice in a row" {
  // In each of these, one of the likeliest readings has the same dealer as a deal beside it.
  log = each(
    "A4 B4 B2 A1 B8 3s B2 60s A2 B1 B2",
    "B4 3s B1 A1 A4 3s A2 60s B1 B2 A2",
    "A1 3s A1 60s B8 B8 60s A1 3s A2 B2",
  )
  found = reconstruct(game_of(log), certainty: 60)
  expect not found.doubts.is_empty()
  for doubt in found.doubts {
    expect not doubt.rivals.is_empty()
    end = doubt.first_deal + doubt.chosen.deals.size
    for rival in doubt.rivals {
      deals = found.sheet.deals[..doubt.first_deal] + rival.deals + found.sheet.deals[end..]
      expect deals.chunks_by(deal => deal.tally.dealer).size == deals.size
    }
  }
}

test "with real cards, few deals are doubted, and hardly any other is wrong" {
  // Installments and corrections really are ambiguous, so more of them should raise more doubts.
  (habits, most_percent_doubted) = each(
    (Habits {}, 15),
    (Habits { percent_pace: 40 }, 25),
    (Habits { installments: 0.9, mistakes: 0.1 }, 35),
  )
  var all = 0, doubted = 0, wrong_and_undoubted = 0
  for seed in 0..30 {
    truth = pegging.play_game(seed, habits)
    found = reconstruct(game_of(truth.shorthand))
    for at, real in truth.deals {
      all += 1
      if found.doubts.any(doubt => doubt.covers(at)) {
        doubted += 1
      } else if pegging.deal_on(found.sheet, at) != real {
        wrong_and_undoubted += 1
      }
    }
  }

  expect 100 * doubted <= most_percent_doubted * all
  expect 100 * wrong_and_undoubted <= all
}
