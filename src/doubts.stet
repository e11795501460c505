// Finds the stretches of a game that have several plausible readings.
import ./deal { Deal }
import ./readings { Reading, Readings }
import ./sheet { Sheet }

// How probable a stretch's reading has to be, in percent, to go unremarked.
pub type Certainty = Int where 1 <= it <= 99

// The runner-up is always listed, and the next ones if they have this much of a chance.
const plausible = 0.05
const most_rivals = 3

pub data Version { deals: List<Deal>, chance: F64 }

// `first_deal` is a position on the sheet, and `chosen` is what the sheet says from there on.
pub data Doubt { first_deal: Size, chosen: Version, rivals: List<Version> }

pub fn Doubt.covers(self, deal: Size) -> Bool {
  @first_deal <= deal < @first_deal + @chosen.deals.size
}

// Whether the first reading is the sheet's own, and each other one could take its place there.
pub spec fn Doubt.fits(self, sheet: Sheet) -> Bool {
  end = @first_deal + @chosen.deals.size
  end <= sheet.deals.size
    and @chosen.deals == sheet.deals[@first_deal..end]
    and every rival in @rivals { sheet.could_have(@first_deal, end, rival.deals) }
}

// `best` is the reading that the sheet was made from.
pub fn find(sheet: Sheet, all: Readings, best: Reading, certainty: Certainty) -> List<Doubt> {
  claim every doubt in result { doubt.fits(sheet) }

  // A stretch only ends at a break that's firmer than `needed`, so that most of its doubt is about
  // its own moves, and can be shown as other readings of them.
  needed = F64(certainty) / 100.0
  firm = 1.0 - (1.0 - needed) / 4.0

  var doubts = List<Doubt>(), first_deal = 0
  for at in 0..best.deals.size {
    if best.deals.get(at + 1) is some(next) and all.chance_of_start(next) < firm { continue }

    stretch = all.reading_of(best.deals[first_deal..=at])
    if stretch.chance < needed { doubts.push(doubt_about(sheet, first_deal, all, stretch)) }
    first_deal = at + 1
  }

  doubts
}

fn doubt_about(sheet: Sheet, first_deal: Size, all: Readings, stretch: Reading) -> Doubt {
  claim result.fits(sheet)

  end = first_deal + stretch.deals.size
  chosen = Version { deals: sheet.deals[first_deal..end], chance: stretch.chance }
  var others = List<Version>()
  for rival in rivals(all, stretch) {
    roles = rival.deals.map(candidate => all.roles(candidate))
    deals = sheet.reread(first_deal, end, rival.deals[0].tally.dealer, roles)
      else panic("the search only proposes what the rules allow")
    others.push(Version { deals, chance: rival.chance })
  }

  Doubt { first_deal, chosen, rivals: others }
}

fn rivals(all: Readings, chosen: Reading) -> List<Reading> {
  var others = all.likeliest_in_place_of(chosen, most_rivals + 1)
  others.retain(other => other.deals != chosen.deals)
  others.truncate(others.count(other => other.chance >= plausible).clamp(1, most_rivals))
  others
}
