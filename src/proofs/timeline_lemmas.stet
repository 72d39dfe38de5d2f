// A lemma for each thing that `Rows.add` may do with a span.
part of timeline

proof fn skipping_shows(rows: [Row], spans: [Span], first_tick: Int, span: Span) {
  require shows(rows, spans, first_tick) and comes_next(spans, span) and span.end <= first_tick

  claim shows(rows, spans + [span], first_tick)
}

proof fn joining_shows(closed: [Row], row: Row, spans: [Span], first_tick: Int, span: Span) {
  require shows(closed + [row], spans, first_tick) and comes_next(spans, span)
  require row.misses.is_empty() and span.turns == without_moves(row.turns)

  claim shows(
    closed + [Row { ..row, end: span.end, misses: span.misses }],
    spans + [span],
    first_tick,
  )

  longer = Row { ..row, end: span.end, misses: span.misses }
  prove span.misses.filter(miss => miss.tick > first_tick) == span.misses
  prove (closed + [longer]).flat_map(each => each.misses)
    == (closed + [row]).flat_map(each => each.misses) + span.misses
}

proof fn opening_shows(rows: [Row], row: Row, spans: [Span], first_tick: Int, span: Span) {
  require shows(rows, spans, first_tick) and comes_next(spans, span)
  require max(first_tick, span.start) == row.start < row.end == span.end
  require row.turns == turns_shown_at(span.turns, span.start, row.start)
    and row.misses == span.misses

  claim shows(rows + [row], spans + [span], first_tick)
}
