// Finds the stretches of a game that have several plausible readings.
import ./deal { Deal }
import ./pegs { Move }
import ./readings { Reading, Readings }

// How probable a stretch's reading has to be, in percent, to go unremarked.
pub type Certainty = Int where 1 <= it <= 99

// The runner-up is always listed, and the next ones if they have this much of a chance.
const plausible = 0.05
const most_rivals = 3

pub data Version { deals: List<Deal>, chance: F64 }

// `first_deal` is a position on the sheet, and `chosen` is what the sheet says from there on.
pub data Doubt { first_deal: Size, chosen: Version, rivals: List<Version> }

pub fn Doubt.covers(self, deal: Size) -> Bool {
  @first_deal <= deal < @first_deal + @chosen.deals.size
}

pub fn find(moves: [Move], all: Readings, best: Reading, certainty: Certainty) -> List<Doubt> {
  // A stretch only ends at a break that's firmer than `needed`, so that most of its doubt is about
  // its own moves, and can be shown as other readings of them.
  needed = F64(certainty) / 100.0
  firm = 1.0 - (1.0 - needed) / 4.0

  var doubts = List<Doubt>(), first_deal = 0
  for at in 0..best.deals.size {
    if best.deals.get(at + 1) is some(next) and all.chance_of_start(next) < firm { continue }

    stretch = all.reading_of(best.deals[first_deal..=at])
    if stretch.chance < needed {
      others = rivals(all, stretch).map(rival => version_of(moves, all, rival))
      doubts.push(Doubt { first_deal, chosen: version_of(moves, all, stretch), rivals: others })
    }

    first_deal = at + 1
  }

  doubts
}

fn rivals(all: Readings, chosen: Reading) -> List<Reading> {
  (start, end) = (chosen.deals[0].start, chosen.deals[chosen.deals.size - 1].end)
  var others = all.likeliest(start, end, most_rivals + 1)
  others.retain(other => other.deals != chosen.deals)
  others.truncate(others.count(other => other.chance >= plausible).clamp(1, most_rivals))
  others
}

fn version_of(moves: [Move], all: Readings, reading: Reading) -> Version {
  deals = reading.deals.map(candidate => {
    Deal.of(candidate.tally.dealer, moves[candidate.start..candidate.end], all.roles(candidate))
      else panic("the search only proposes what the rules allow")
  })

  Version { deals, chance: reading.chance }
}
