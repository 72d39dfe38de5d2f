import ./model { SmallRun }
import ./simulation { Setup, Simulation }

fn rows_of(setup: Setup, first_tick: Int) -> List<Row> {
  var rows = Rows(first_tick), all = List<Row>()
  for span in Simulation(setup) {
    if rows.add(span) is some(row) { all.push(row) }
  }

  if rows.finish() is some(row) { all.push(row) }
  all
}

// Goes through the model's ticks, and begins a row after each miss or change.
fn rows_of_model(setup: Setup, first_tick: Int) -> List<Row> {
  history = model.history_of(setup)
  var rows = List<Row>()
  for tick in first_tick..setup.ticks {
    turns = history.ticks[tick]
    if tick == first_tick
        or history.misses.any(miss => miss.tick == tick)
        or shown(history.ticks[tick - 1]) != shown(turns) {
      rows.push(Row { start: tick, end: tick, turns, misses: [] })
    }

    edit row = rows[rows.size - 1]
    row.end += 1
    row.misses = history.misses.filter(miss => miss.tick == tick + 1)
  }

  rows
}

fn shown(turns: [Turn]) -> List<(Int, Int, Int, Bool)> {
  turns.map(turn => (turn.id.task, turn.id.job, turn.processor, turn.is_paying))
}

test "the rows are the model's, from any tick on" (run: SmallRun, skip: u8) {
  setup = run.setup()
  first_tick = Int(skip) % setup.ticks
  expect rows_of(setup, first_tick) == rows_of_model(setup, first_tick)
}

test "so are those of sets whose jobs often migrate" {
  for i, setup in model.busy_runs() {
    expect rows_of(setup, i % 40) == rows_of_model(setup, i % 40)
  }
}
