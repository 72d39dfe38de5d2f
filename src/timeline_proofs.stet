// A lemma for each thing that `Rows.add` may do with a span.
part of timeline

proof fn skipping_shows(rows: [Row], spans: [Span], first_tick: Int, span: Span) {
  require shows(rows, spans, first_tick) and comes_next(spans, span) and span.end <= first_tick

  claim shows(rows, spans + [span], first_tick)

  prove rows.is_empty()
  prove span.misses.filter(miss => miss.tick > first_tick).is_empty()
  prove misses_in(spans + [span]) == misses_in(spans) + span.misses
}

proof fn joining_shows(closed: [Row], row: Row, spans: [Span], first_tick: Int, span: Span) {
  require shows(closed + [row], spans, first_tick) and comes_next(spans, span)
  require row.misses.is_empty() and span.turns == without_moves(row.turns)

  claim shows(
    closed + [Row { ..row, end: span.end, misses: span.misses }],
    spans + [span],
    first_tick,
  )

  longer = Row { ..row, end: span.end, misses: span.misses }
  prove first_tick <= row.start < row.end == span.start
  prove covers(closed + [longer], first_tick, span.end)
  prove without_moves(span.turns) == span.turns
  prove agrees(longer, span)
  prove every earlier in spans { agrees(row, earlier) and agrees(longer, earlier) }
  prove every earlier in closed { earlier.end <= span.start and agrees(earlier, span) }
  prove every a in closed + [longer], b in spans + [span] { agrees(a, b) }
  prove span.misses.filter(miss => miss.tick > first_tick) == span.misses
  prove misses_in(spans + [span]) == misses_in(spans) + span.misses
  prove (closed + [longer]).flat_map(each => each.misses)
    == (closed + [row]).flat_map(each => each.misses) + span.misses
}

proof fn opening_shows(rows: [Row], row: Row, spans: [Span], first_tick: Int, span: Span) {
  require shows(rows, spans, first_tick) and comes_next(spans, span)
  require max(first_tick, span.start) == row.start < row.end == span.end
  require row.turns == turns_at(span.turns, span.start, row.start) and row.misses == span.misses

  claim shows(rows + [row], spans + [span], first_tick)

  prove covers(rows + [row], first_tick, span.end)
  prove without_moves(without_moves(span.turns)) == without_moves(span.turns)
  prove agrees(row, span)
  prove every earlier in spans { agrees(row, earlier) }
  prove every earlier in rows { earlier.end <= span.start and agrees(earlier, span) }
  prove every a in rows + [row], b in spans + [span] { agrees(a, b) }
  prove span.misses.filter(miss => miss.tick > first_tick) == span.misses
  prove misses_in(spans + [span]) == misses_in(spans) + span.misses
}
