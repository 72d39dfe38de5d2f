// Joins a simulation's spans into the rows of a timeline. A span also ends when a job is released
// and has to wait, which changes nothing that a row shows.
part proofs/timeline_lemmas

import ./proofs/schedule { end_of, misses_in }
import ./simulation { Miss, Span, Turn }

// The ticks from `start` up to `end`. Migrations happen at `start`, and misses at `end`.
pub data Row { start: Int, end: Int, turns: List<Turn>, misses: List<Miss> }

// Whether the rows have all that the spans do from `first_tick` on, and nothing else.
pub spec fn shows(rows: [Row], spans: [Span], first_tick: Int) -> Bool {
  opaque

  covers(rows, first_tick, max(first_tick, end_of(spans)))
    and (every span in spans { span.end <= end_of(spans) })
    and (every row in rows, span in spans { agrees(row, span) })
    and (every row in rows, miss in row.misses { miss.tick == row.end })
    and rows.flat_map(row => row.misses) == misses_in(spans).filter(miss => miss.tick > first_tick)
}

// Whether each of these ticks is in just one row, in order.
pub spec fn covers(rows: [Row], from: Int, until: Int) -> Bool {
  (rows.first()?.start else until) == from
    and (rows.last()?.end else from) == until
    and (every row in rows { from <= row.start < row.end <= until })
    and every i in 1..rows.size { rows[i - 1].end == rows[i].start }
}

// Whether a row and a span say the same of each tick that's in both.
pub spec fn agrees(row: Row, span: Span) -> Bool {
  every tick in max(row.start, span.start)..min(row.end, span.end) {
    turns_shown_at(row.turns, row.start, tick) == turns_shown_at(span.turns, span.start, tick)
  }
}

// A migration only happens in the first tick of a row or a span.
pub spec fn turns_shown_at(turns: [Turn], start: Int, tick: Int) -> [Turn] {
  if tick == start { turns } else { without_moves(turns) }
}

pub spec fn without_moves(turns: [Turn]) -> [Turn] {
  turns.map(turn => Turn { ..turn, moved_from: none })
}

// Makes the rows for the ticks from `first_tick` on. Only claims can read `spans` and `closed`,
// which are all that `add` has taken and returned.
pub type Rows {
  pub readonly first_tick: Int,
  open: Row? = none,
  pub readonly spans: ProofOnly<List<Span>> = proof_only([]),
  pub readonly closed: ProofOnly<List<Row>> = proof_only([]),
}
  claim shows(@closed + at_most_one(@open), @spans, @first_tick)
  claim @open is not none or @closed.is_empty()

pub spec fn comes_next(spans: [Span], span: Span) -> Bool {
  end_of(spans) == span.start < span.end and every miss in span.misses { miss.tick == span.end }
}

pub spec fn at_most_one(row: Row?) -> [Row] {
  if row is some(one) { [one] } else { [] }
}

pub fn Rows.new(first_tick: Size) -> Rows {
  claim result.first_tick == first_tick and result.spans.is_empty() and result.closed.is_empty()

  Rows { first_tick }
}

// Takes the next span, and returns the row before it if that's now complete.
pub fn Rows.add(edit self, take span: Span) -> Row? {
  proved require comes_next(@spans, span)

  claim @first_tick == old @first_tick and @spans == old @spans + [old span]
  claim @closed == old @closed + at_most_one(result)

  spec rows = @closed + at_most_one(@open)
  @spans = proof_only(@spans + [span])
  if span.end <= @first_tick {
    proof skipping_shows(rows, old @spans, @first_tick, span)
    return none
  }

  if edit @open is some(row) and row.misses.is_empty() and is_alike(row.turns, span.turns) {
    proof joining_shows(@closed, row, old @spans, @first_tick, span)
    row.end = span.end
    row.misses = span.misses
    return none
  }

  var next = Row { start: span.start, end: span.end, turns: span.turns, misses: span.misses }
  if next.start < @first_tick {
    next.start = @first_tick
    for edit turn in next.turns { turn.moved_from = none }
    prove next.turns == without_moves((old span).turns)
  }

  proof opening_shows(rows, next, old @spans, @first_tick, old span)
  @closed = proof_only(@closed + at_most_one(@open))
  replace(edit @open, next)
}

// Returns the last row.
pub fn Rows.finish(take self) -> Row? {
  claim shows(@closed + at_most_one(result), @spans, @first_tick)

  @open
}

fn is_alike(earlier: [Turn], later: [Turn]) -> Bool {
  claim result == (later == without_moves(earlier))

  if earlier.size != later.size { return false }
  for i, turn in earlier {
    if later[i] != Turn { ..turn, moved_from: none } { return false }
  }

  true
}
