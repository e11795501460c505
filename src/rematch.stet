// Weighs which move after a win begins the next game. Players often finish counting first, and some
// take longer over a count than others take to deal, so no fixed pause can tell.
// Each move's chance is measured against its chance as any move at all, so that cuts which look at
// different moves can be compared.
import ./counting_out { follows_sure_break, most_counted_out }
import ./cuts { Choice, Cut }
import ./log { Row, pause_before }
import ./lone_games
import ./race { Race }
import ./timing { Pace, share_of_new_deals }
import ./walks { Walk, longest_pause }

// These are estimates of how people peg.
const counts_out = 0.3   // The chance that anything is pegged after a win.
const counts_on = 0.65   // The chance that each such move is followed by another.
const shortest_deal = 3  // A deal seldom has fewer moves.

// Returns where the next game likeliest begins, when this one is won and the next move is forward.
// That's no later than a sure break or a third player's move.
pub fn guess_start(won: Walk, so_far: Race) -> Cut {
  claim result.at <= won.at + most_counted_out

  // A game begins with a forward move, but not with one that returns a peg to 121 in this game.
  rows = won.rows
  var walk = won, race = so_far, starts = List<Size>()
  while walk.at < won.at + most_counted_out
      and walk.has_own_move()
      and not follows_sure_break(walk) {
    move = walk.move()
    if move.points > 0 and not race.is_repeg_to_121(move) { starts.push(walk.at) }
    race.push(move)
    walk.step()
  }

  var latest = won.at
  while latest < walk.at and pause_before(rows, latest) < longest_pause { latest += 1 }

  // A third player who sends a peg home breaks off the play as surely as the log's end does.
  is_reset = walk.meets_third_player() and rows[walk.at].points < 0
  in_view = if is_reset { rows[..walk.at] } else { rows }
  if walk.at == in_view.size or rows[walk.at].points > 0 { starts.push(walk.at) }
  pace = timing.rough_pace(so_far.moves)
  likeliest_start(in_view, starts, latest, pace, at => lone_games.is_lone_game(rows[at..]))
}

// Returns the likeliest of `starts`, which are in order from the first forward move after the win.
// An idle board ends the game at `latest` anyway, so the starts after that all come to it.
// `is_lone` says whether a start would begin a game in which only one player pegs.
pub fn likeliest_start(
  rows: [Row],
  starts: [Size],
  latest: Size,
  pace: Pace,
  is_lone: fn(Size) -> Bool,
) -> Cut {
  require starts.size > 0 and 0 < starts[0] <= latest <= rows.size
  require starts.is_sorted()
  claim starts[0] <= result.at <= latest

  first = starts[0]
  var best = first, best_chance = 0.0, counted_out = 1.0
  var chances = List.filled(latest - first + 1, 0.0)
  for at in starts {
    goes_on = if at == first { counts_out } else { counts_on }
    chance = counted_out * (1.0 - goes_on) * as_new_game(rows, at, pace)
    chances[min(at, latest) - first] += chance
    if chance > best_chance { (best, best_chance) = (min(at, latest), chance) }
    if at < rows.size { counted_out *= goes_on * as_mid_deal(rows, at, pace) }
  }

  // A lone game's moves stay with this one, so all the starts from `low` to `cut` come to the same.
  low = starts.last_where(at => at < best and not is_lone(at)).map(at => at + 1) else first
  cut = starts.first_where(at => best <= at < latest and not is_lone(at)) else latest

  // A move that concedes the next game can't belong to this one.
  if rows[cut..latest].find_where(row => row.known.conceder is not none) is some(conceded) {
    chances.truncate(cut - first + conceded + 1)
  }

  var rival: Size? = none, rival_chance = 0.0
  for offset, chance in chances {
    at = first + offset
    if not (low <= at <= cut) and chance > rival_chance { (rival, rival_chance) = (at, chance) }
  }

  runner_up = rival else return Cut { at: cut }
  disputed = if runner_up < best { rows[runner_up..best] } else { rows[cut..runner_up] }
  chance = chances[low - first..=cut - first].sum() / chances.sum()
  Cut { at: cut, choice: Choice.of(disputed, :chance(chance)) }
}

// Weighs the moves from `start` on as the first of a game. The log's end is a perfect break.
fn as_new_game(rows: [Row], start: Size, pace: Pace) -> F64 {
  if start == rows.size { return 1.0 / share_of_new_deals }

  var chance = opening_ratio(rows, start, pace)
  for at in start..min(start + shortest_deal, rows.size) { chance *= as_mid_deal(rows, at, pace) }
  chance
}

// Weighs a move as one that doesn't begin a deal.
fn as_mid_deal(rows: [Row], at: Size, pace: Pace) -> F64 {
  1.0 / (1.0 - share_of_new_deals + share_of_new_deals * opening_ratio(rows, at, pace))
}

// Returns how many times likelier a move is as the first of a game than in the middle of a deal.
fn opening_ratio(rows: [Row], at: Size, pace: Pace) -> F64 {
  size_ratio(rows[at].points) * pace.break_ratio(pause_before(rows, at))
}

// A game opens with the play, whose scores are small.
table size_ratio(points: Int) -> F64 {
  1..=3 => 1.5
  4..=6 => 0.25
  7..=8 => 0.05
  else  => 0.015
}
