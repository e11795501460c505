// Weighs which move after a win begins the next game. Players often finish counting first, and some
// take longer over a count than others take to deal, so no fixed pause can tell.
// Each move's chance is measured against its chance as any move at all, so that cuts which look at
// different moves can be compared.
import ./counting_out { follows_sure_break, most_counted_out }
import ./cuts { Choice, Cut }
import ./log { Row, pause_before }
import ./lone_games
import ./race { Race }
import ./timing { Pace, share_of_new_deals }
import ./walks { Walk, longest_pause }

// These are estimates of how people peg.
const counts_out = 0.3   // The chance that anything is pegged after a win.
const counts_on = 0.65   // The chance that each such move is followed by another.
const shortest_deal = 3  // A deal seldom has fewer moves.

// A row at which the next game may begin. That's the end of the log if there's no next game.
data Start { at: Size, weight: F64 }

// Returns where the next game likeliest begins, when this one is won and the next move is forward.
// `race` has the moves that have been walked.
pub fn guess_start(won: Walk, race: Race) -> Cut {
  claim won.at <= result.at <= won.at + most_counted_out and result.reset == 0

  window = Window.after(won, race)
  (starts, likeliest) = window.weigh(timing.rough_pace(race.moves))

  // These starts all give the same cut, so they share its chance, and aren't its rivals.
  (first, last) = lone_games.same_cut(won.rows, starts.map(start => start.at), likeliest)
  cut = starts[last].at

  // A move that concedes the next game can't belong to this one.
  later = starts[last + 1..].filter(start => not has_concession(won.rows[cut..start.at]))
  rival = runner_up(starts[..first] + later) else return Cut { at: cut }
  disputed = if rival < cut { won.rows[rival..starts[likeliest].at] } else { won.rows[cut..rival] }
  chance = total_weight(starts[first..=last]) / total_weight(starts[..=last] + later)
  Cut { at: cut, choice: Choice.of(disputed, :chance(chance)) }
}

fn has_concession(rows: [Row]) -> Bool { rows.any(row => row.known.conceder is not none) }

// Returns the row of the likeliest of these, if any has a chance at all.
fn runner_up(others: [Start]) -> Size? {
  start = try others.max_by(other => other.weight)
  if start.weight > 0.0 { start.at } else { none }
}

fn total_weight(starts: [Start]) -> F64 { starts.sum(start => start.weight) }

// The stretch after a win in which the next game has to begin.
data Window {
  rows: [Row],           // The log, as far as it bears on the guess.
  openings: List<Size>,  // The rows that could be a game's first, in order.
  latest: Size,          // The won game ends here at the latest.
}

// It closes at a sure break, at a third player's move, or when no more can be counting out. A reset
// or a mark doesn't close it, since those may be the rematch's own.
fn Window.after(won: Walk, so_far: Race) -> Window {
  claim won.at <= result.latest <= won.at + most_counted_out
  claim every at in result.openings { at >= won.at }

  // A game begins with a forward move, but not with one that returns a peg to 121 in this game.
  rows = won.rows
  var walk = won, race = so_far, openings = List<Size>()
  while walk.at < won.at + most_counted_out
      and walk.has_own_move()
      and not follows_sure_break(walk) {
    move = walk.move()
    if move.points > 0 and not race.is_repeg_to_121(move) { openings.push(walk.at) }
    race.push(move)
    walk.step()
  }

  // A third player who sends a peg home breaks off the play as surely as the log's end does.
  sends_peg_home = walk.meets_third_player() and rows[walk.at].points < 0
  in_view = if sends_peg_home { rows[..walk.at] } else { rows }
  if walk.at == in_view.size or rows[walk.at].points > 0 { openings.push(walk.at) }

  // An idle hour ends the won game sooner, even before a move that couldn't open the next.
  var latest = won.at
  while latest < walk.at and pause_before(rows, latest) < longest_pause { latest += 1 }
  Window { rows: in_view, openings, latest }
}

// Returns the starts in order, and the position among them of the likeliest opening. The last start
// is at `latest`, and stands for all the openings from there on.
fn Window.weigh(self, pace: Pace) -> (List<Start>, Size) {
  claim result.1 < result.0.size
  claim every start in result.0 {
    start.at == @latest or (start.at < @latest and @openings.has(start.at))
  }

  var weighed = List<Start>(), counted_out = 1.0
  for at in @openings {
    goes_on = if weighed.is_empty() { counts_out } else { counts_on }
    weighed.push(Start { at, weight: counted_out * (1.0 - goes_on) * as_new_game(@rows, at, pace) })
    if at < @rows.size { counted_out *= goes_on * as_mid_deal(@rows, at, pace) }
  }

  likeliest = weighed.find_max_by(start => start.weight) else panic("the first move is an opening")
  in_time = weighed.filter(start => start.at < @latest)
  last = Start { at: @latest, weight: total_weight(weighed[in_time.size..]) }
  (in_time + [last], min(likeliest, in_time.size))
}

// Weighs the moves from `start` on as the first of a game. The log's end is a perfect break.
fn as_new_game(rows: [Row], start: Size, pace: Pace) -> F64 {
  if start == rows.size { return 1.0 / share_of_new_deals }

  var chance = opening_ratio(rows, start, pace)
  for at in start..min(start + shortest_deal, rows.size) { chance *= as_mid_deal(rows, at, pace) }
  chance
}

// Weighs a move as one that doesn't begin a deal.
fn as_mid_deal(rows: [Row], at: Size, pace: Pace) -> F64 {
  1.0 / (1.0 - share_of_new_deals + share_of_new_deals * opening_ratio(rows, at, pace))
}

// Returns how many times likelier a move is as the first of a game than in the middle of a deal.
fn opening_ratio(rows: [Row], at: Size, pace: Pace) -> F64 {
  size_ratio(rows[at].points) * pace.break_ratio(pause_before(rows, at))
}

// A game opens with the play, whose scores are small.
table size_ratio(points: Int) -> F64 {
  1..=3 => 1.5
  4..=6 => 0.25
  7..=8 => 0.05
  else  => 0.015
}
