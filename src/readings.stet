// Chains candidate deals into readings, and says how probable each is.
import ./deal { Role }
import ./odds { no_chance }
import ./pegs { Seat, opponent }
import ./search { Candidate, Found }
import ./trails { Trail, Trails }

// Consecutive deals, and the chance that they're right.
pub data Reading { deals: List<Candidate>, chance: F64 }

// All the ways to read one game.
pub type Readings {
  found: Found,

  // For each position and seat, the odds of the rest of the game if that seat deals next there.
  odds_after: List<[F64; 2]>,
  pub readonly total_odds: F64,
}

pub fn Readings.of(take found: Found) -> Readings {
  var odds_after = List.filled(found.odds_before.size - 1, [no_chance, no_chance])
  odds_after.push([0.0, 0.0])
  for _, candidate in reverse found.candidates {
    dealer = candidate.tally.dealer
    rest = candidate.odds + odds_after[candidate.end][opponent(dealer)]
    odds_after[candidate.start][dealer] = odds.add(odds_after[candidate.start][dealer], rest)
  }

  total_odds = odds.add(odds_after[0][0], odds_after[0][1])
  Readings { found, odds_after, total_odds }
}

pub fn Readings.roles(self, candidate: Candidate) -> List<Role> {
  trails.items(@found.roles, candidate.roles)
}

// Returns the chance that this candidate's dealer begins some deal where it begins.
pub fn Readings.chance_of_start(self, candidate: Candidate) -> F64 {
  (at, dealer) = (candidate.start, candidate.tally.dealer)
  (@found.odds_before[at][dealer] + @odds_after[at][dealer] - @total_odds).exp()
}

// Works out the chance of one or more consecutive deals.
pub fn Readings.reading_of(self, deals: [Candidate]) -> Reading {
  (first, last) = (deals[0], deals[deals.size - 1])
  through = @found.odds_before[first.start][first.tally.dealer]
    + deals.sum(deal => deal.odds)
    + @odds_after[last.end][opponent(last.tally.dealer)]
  Reading { deals, chance: (through - @total_odds).exp() }
}

// Returns the likeliest reading of the whole game.
pub fn Readings.best(self) -> Reading {
  @likeliest(0, @odds_after.size - 1, 1).first() else panic("the search reaches the last move")
}

// Returns up to `count` readings of the same moves as `chosen`, the likeliest first. Each keeps the
// turn of the deal on either side, if there's one there.
pub fn Readings.likeliest_in_place_of(self, chosen: Reading, count: Size) -> List<Reading> {
  (first, last) = (chosen.deals[0], chosen.deals[chosen.deals.size - 1])
  first_dealer: Seat? = if first.start > 0 { first.tally.dealer } else { none }
  next_dealer: Seat? = if last.end < @odds_after.size - 1 {
    opponent(last.tally.dealer)
  } else {
    none
  }

  @likeliest(first.start, last.end, count, first_dealer, next_dealer)
}

data Chain { odds: F64, deals: Trail }

// Returns up to `count` readings of the moves from `start` up to `end`, the likeliest first.
// If they're given, `first_dealer` deals at `start` and `next_dealer` at `end`.
pub fn Readings.likeliest(
  self,
  start: Size,
  end: Size,
  count: Size,
  first_dealer: Seat? = none,
  next_dealer: Seat? = none,
) -> List<Reading> {
  // For each position after `start` and each next dealer, the best chains that get there.
  var chains = List.filled(end - start + 1, [List<Chain>(), List<Chain>()])
  for dealer in 0..2 {
    if first_dealer == opponent(dealer) { continue }
    chains[0][dealer].push(Chain { odds: @found.odds_before[start][dealer], deals: trails.empty })
  }

  var links = Trails<Size>()
  first = @found.candidates.partition_point(candidate => candidate.end <= start)
  last = @found.candidates.partition_point(candidate => candidate.end <= end)
  for at in first..last {
    candidate = @found.candidates[at]
    if candidate.start < start { continue }

    dealer = candidate.tally.dealer
    for chain in copy chains[candidate.start - start][dealer] {
      edit rivals = chains[candidate.end - start][opponent(dealer)]
      longer = chain.odds + candidate.odds
      rank = rivals.partition_point(rival => rival.odds >= longer)
      if rank >= count { break }
      rivals.insert(rank, Chain { odds: longer, deals: links.extend(chain.deals, at) })
      rivals.truncate(count)
    }
  }

  var finished = List<Chain>()
  for dealer, arrivals in chains[end - start] {
    if next_dealer == opponent(dealer) { continue }
    for chain in arrivals {
      finished.push(Chain { ..chain, odds: chain.odds + @odds_after[end][dealer] })
    }
  }

  finished.retain(chain => chain.odds > no_chance)
  finished.sort_by(chain => -chain.odds)
  finished.first_items(count).map(chain => Reading {
    deals: trails.items(links, chain.deals).map(at => @found.candidates[at]),
    chance: (chain.odds - @total_odds).exp(),
  })
}
