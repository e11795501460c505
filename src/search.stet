// Finds the deals that a game's moves might hold, in one sweep from the first move to the last.
// It carries a beam of unfinished deals. At each move, those that could end there become
// candidates, a new deal may begin, and then each takes the move in every role that's allowed.
import ./deal { Role, Stage, Tally, possible_starts }
import ./lookahead { Lookahead, no_marks }
import ./odds { Clue, Ending, Guess, no_chance }
import ./pegs { Move, Seat, opponent }
import ./timing { Pace }
import ./trails { Trail, Trails }

// The beam keeps at most `width` unfinished deals, whose odds are within `depth` of the best.
// It always keeps the best one that has legal counts, so that the game can be finished.
pub data Beam { width: Size = 200, depth: F64 = 20.0 }

// One way to read the moves from `start` up to `end` as a deal.
pub data Candidate { start: Size, end: Size, tally: Tally, roles: Trail, odds: F64 }

pub data Found {
  candidates: List<Candidate>,  // In order of their ends.
  roles: Trails<Role>,

  // For each position and seat, the odds of all the readings in which that seat deals next there.
  odds_before: List<[F64; 2]>,
}

data Draft { start: Size, guess: Guess, roles: Trail }

const all_roles: List<Role> = Stage.all.map(stage => Role.score(stage))
  + Stage.all.map(stage => Role.correction(stage))
  + [Role.unexplained]

// Some chain of the candidates covers all of the moves, if they have no marks or `ahead` is exact.
// `ending` is how the last deal ended.
pub fn find_deals(
  moves: [Move],
  pace: Pace,
  ending: Ending,
  beam: Beam = Beam {},
  ahead: Lookahead = no_marks,
) -> Found {
  var found = Found { candidates: [], roles: Trails<Role>(), odds_before: [[0.0, 0.0]] }
  var drafts = List<Draft>()
  starts = possible_starts(moves)
  for at, clue in odds.clues(moves, pace) {
    if starts[at] {
      for dealer in 0..2 {
        if found.odds_before[at][dealer] == no_chance { continue }
        drafts.push(Draft { start: at, guess: Guess.new(dealer), roles: trails.empty })
      }
    }

    drafts = found.advance(drafts, at, clue, beam, ahead)
    found.finish(drafts, at + 1, if at + 1 == moves.size { ending } else { :all_counted }, beam)
  }

  found
}

// A draft that has taken one more move, and hasn't yet earned its place in the beam.
data Option { draft: Draft, role: Role, promise: F64, is_legal: Bool }

// Returns the most promising ways to go on from these drafts with the move at `at`.
fn Found.advance(
  edit self,
  drafts: [Draft],
  at: Size,
  clue: Clue,
  beam: Beam,
  ahead: Lookahead,
) -> List<Draft> {
  // A later mark may favor any dealer and stage, so then each has a beam of its own.
  var groups = List.filled(2 * Stage.all.size, List<Option>())
  for draft in drafts {
    before = @odds_before[draft.start][draft.guess.tally.dealer]
    for role in all_roles {
      if not draft.guess.tally.allows(clue.move, role) { continue }
      guess = draft.guess.then(clue, role)
      tally = guess.tally
      if not ahead.allows(at + 1, tally) { continue }
      group = if ahead.has_mark_after(at) { 2 * Int(tally.stage) + tally.dealer } else { 0 }
      groups[group].push(Option {
        draft: Draft { ..draft, guess },
        role,
        promise: before + guess.promise(),
        is_legal: tally.has_legal_counts(),
      })
    }
  }

  var kept = List<Draft>()
  for edit options in groups {
    beam.narrow(edit options)
    for option in options {
      kept.push(Draft { ..option.draft, roles: @roles.extend(option.draft.roles, option.role) })
    }
  }

  kept
}

fn Beam.narrow(self, edit options: List<Option>) {
  // A draft with an illegal count promises much, but comes to nothing unless it's corrected. So the
  // legal ones are only measured against each other, or the last one left would pass for certain.
  // With no marks there always is one, since the last one can leave this move unexplained.
  var best = no_chance, best_legal = no_chance
  for option in options {
    best = max(best, option.promise)
    if option.is_legal { best_legal = max(best_legal, option.promise) }
  }

  for edit option in options {
    option.promise -= if option.is_legal { best_legal } else { best }
  }

  options.retain(option => option.promise >= -@depth)
  options.sort_by(option => (-option.promise, not option.is_legal))
  options.truncate(@width)
}

// Records the drafts that could end here as candidates. Those that give the same moves the same
// scores are one candidate, which has their odds together and the roles of the likeliest.
fn Found.finish(edit self, drafts: [Draft], end: Size, ending: Ending, beam: Beam) {
  var endings = List<Candidate>()
  for draft in drafts {
    Draft { start, guess, roles } = draft
    if not guess.tally.has_legal_counts() { continue }
    endings.push(Candidate {
      start,
      end,
      tally: guess.tally,
      roles,
      odds: guess.final_odds(ending),
    })
  }

  endings.sort_by(candidate => -candidate.odds)
  var merged = List<Candidate>(), odds_here = [no_chance, no_chance]
  for candidate in endings {
    edit total = odds_here[opponent(candidate.tally.dealer)]
    total = odds.add(total, @odds_through(candidate))
    if edit merged.first_where(
      other => other.start == candidate.start and other.tally.has_same_scores(candidate.tally)
    ) is some(same) {
      same.odds = odds.add(same.odds, candidate.odds)
    } else {
      merged.push(candidate)
    }
  }

  merged.retain(candidate => {
    @odds_through(candidate) >= odds_here[opponent(candidate.tally.dealer)] - beam.depth
  })

  @candidates.append(merged)
  @odds_before.push(odds_here)
}

pub fn Found.reaches_end(self) -> Bool {
  @odds_before[@odds_before.size - 1].any(total => total > no_chance)
}

// Returns the odds of all the readings of the game so far that end with this deal.
pub fn Found.odds_through(self, candidate: Candidate) -> F64 {
  @odds_before[candidate.start][candidate.tally.dealer] + candidate.odds
}
