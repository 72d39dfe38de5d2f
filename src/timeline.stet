// Joins a simulation's spans into the rows of a timeline. A span also ends when a job is released
// and has to wait, which changes nothing that a row shows.
import ./simulation { Miss, Span, Turn }

// The ticks from `start` up to `end`. Migrations happen at `start`, and misses at `end`.
pub data Row { start: Int, end: Int, turns: List<Turn>, misses: List<Miss> }

// Makes the rows for the ticks from `first_tick` on.
pub type Rows { first_tick: Int, open: Row? = none }

pub fn Rows.new(first_tick: Int) -> Rows { Rows { first_tick } }

// Takes the next span, and returns the row before it if that's now complete.
pub fn Rows.add(edit self, take span: Span) -> Row? {
  if span.end <= @first_tick { return none }
  if edit @open is some(row) and row.misses.is_empty() and is_alike(row.turns, span.turns) {
    row.end = span.end
    row.misses = span.misses
    return none
  }

  var next = Row { start: span.start, end: span.end, turns: span.turns, misses: span.misses }
  if next.start < @first_tick {
    next.start = @first_tick
    for edit turn in next.turns { turn.moved_from = none }
  }

  replace(edit @open, next)
}

// Returns the last row.
pub fn Rows.finish(take self) -> Row? { @open }

fn is_alike(earlier: [Turn], later: [Turn]) -> Bool {
  if earlier.size != later.size { return false }
  for i, turn in earlier {
    if later[i] != Turn { ..turn, moved_from: none } { return false }
  }

  true
}
