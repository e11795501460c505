// Steps through a game's rows, and says where the log itself stops that game. Every rule that looks
// ahead does so with a copy of a Walk, so they all stop in the same places.
import ./log { Points, Row, pause_before }
import ./pegs { Move, Seat, net }
import ./repegs
import ./resets { Reset, sent_home }

// A game that's left for this long has been abandoned.
pub const longest_pause = 1h

// Why a game can't go on to the next row. If there are several reasons, it's the first of these.
pub type Stop = log_ends | reset(Reset) | end_mark | idle_hour | third_player

// A place in the game that begins with the first of `rows`.
pub type Walk {
  pub readonly rows: [Row],
  pub readonly at: Size = 0,             // The position of the next row.
  pub readonly pegs: [Int; 2] = [0, 0],  // Each peg's net movement so far.
  opponent: Size? = none,                // The position of the second player's first row so far.
  next_seat: Seat?,                      // It's none at the log's end, and before a third player.
}
  claim @at <= @rows.size and has_scores(@rows, @at, @pegs)
  claim @opponent == @rows[..@at].find_where(row => row.name_key != @rows[0].name_key)
  claim @next_seat == seat_at(@rows, @at, @opponent)

  // It never passes a third player.
  claim every earlier in 0..@at { is_in_first_pair(@rows, earlier) }

pub fn Walk.new(rows: [Row]) -> Walk { Walk { rows, next_seat: seat_at(rows, 0, none) } }

fn seat_at(rows: [Row], at: Size, opponent: Size?) -> Seat? {
  key = (try rows.get(at)).name_key
  if key == rows[0].name_key { return 0 }
  if key == rows[opponent else at].name_key { 1 } else { none }
}

// Returns none if the next row may be part of the game.
pub fn Walk.stop(self) -> Stop? {
  claim (result is none) == (@at < @rows.size and goes_on(@rows, @at))

  if @at == @rows.size { return :log_ends }
  if resets.next(self) is some(reset) { return :reset(reset) }
  if @at == 0 { return none }
  if @rows[@at - 1].known.ends_game() { return :end_mark }
  if pause_before(@rows, @at) >= longest_pause { return :idle_hour }
  if @meets_third_player() { :third_player } else { none }
}

// Whether the next row is by neither of the game's two players.
pub fn Walk.meets_third_player(self) -> Bool {
  claim result == is_third_player(@rows, @at)
  claim if @at < @rows.size { result == not is_in_first_pair(@rows, @at) }

  @at < @rows.size and @next_seat is none
}

// Whether there's a next row, and it's by one of the game's two players.
pub fn Walk.has_own_move(self) -> Bool { @next_seat is not none }

// Returns the next row's move.
pub fn Walk.move(self) -> Move {
  move_of(@rows[@at], @next_seat else panic("it's by one of the game's players"))
}

// Returns how many of its points only make up for what its player took off on the row before.
pub fn Walk.pegged_again(self) -> Points { repegs.pegged_again(move_at(@rows, @at - 1), @move()) }

pub fn Walk.step(edit self) {
  proved require @has_own_move()
  claim @rows == old @rows and @at == old @at + 1

  move = @move()
  @pegs[move.seat] += move.points
  if move.seat == 1 and @opponent is none { @opponent = @at }
  @at += 1
  @next_seat = seat_at(@rows, @at, @opponent)
}

// Returns the moves of a game that has the first `size` rows.
pub fn moves_of(rows: [Row], size: Size) -> List<Move> {
  require size <= rows.size
  claim result == first_moves(rows, size)

  var moves = List<Move>()
  for at in 0..size { moves.push(move_at(rows, at)) }

  moves
}

// The row has to be by one of the game's two players.
pub fn move_at(rows: [Row], at: Size) -> Move {
  move_of(rows[at], if rows[at].name_key == rows[0].name_key { 0 } else { 1 })
}

fn move_of(row: Row, seat: Seat) -> Move {
  Move { seat, points: row.points, line: row.line, time: row.time }
}

// Returns the first `size` rows as the moves of one game.
pub spec fn first_moves(rows: [Row], size: Int) -> [Move] {
  claim if 0 <= size <= rows.size { result.size == size }

  if size <= 0 or size > rows.size { return [] }
  row = rows[size - 1]
  seat: Seat = if rows[size - 1].name_key == rows[0].name_key { 0 } else { 1 }
  first_moves(rows, size - 1) + [Move { seat, points: row.points, line: row.line, time: row.time }]
}

pub spec fn has_scores(rows: [Row], size: Int, scores: [Int; 2]) -> Bool {
  scores[0] == net(first_moves(rows, size), 0) and scores[1] == net(first_moves(rows, size), 1)
}

// Whether a row is by one of the same two players, and doesn't send a peg home or come after an
// idle hour or a mark that ends the game.
pub spec fn goes_on(rows: [Row], at: Int) -> Bool {
  sent_home(rows, at) == 0
    and not is_third_player(rows, at)
    and not follows_pause(rows, at, 1h)
    and not follows_end_mark(rows, at)
}

pub spec fn follows_pause(rows: [Row], at: Int, length: Duration) -> Bool {
  0 < at < rows.size and rows[at].time.at - rows[at - 1].time.at >= length
}

pub spec fn follows_end_mark(rows: [Row], at: Int) -> Bool {
  0 < at <= rows.size
    and (rows[at - 1].known.is_game_over or rows[at - 1].known.conceder is not none)
}

pub spec fn is_in_first_pair(rows: [Row], at: Int) -> Bool {
  if not (0 <= at < rows.size) { return false }
  rows[at].name_key == rows[0].name_key
    or (rows.find_where(row => row.name_key != rows[0].name_key) is some(second)
      and rows[at].name_key == rows[second].name_key)
}

pub spec fn is_third_player(rows: [Row], at: Int) -> Bool {
  0 <= at < rows.size and rows[at].name_key != rows[0].name_key and any earlier in 0..at {
    rows[earlier].name_key != rows[0].name_key and rows[earlier].name_key != rows[at].name_key
  }
}
