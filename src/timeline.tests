import ./model { SmallRun }
import ./simulation { Setup, Simulation }

fn rows_of(setup: Setup, first_tick: Int) -> List<Row> {
  var rows = Rows(first_tick), all = List<Row>()
  for span in Simulation(setup) {
    if rows.add(span) is some(row) { all.push(row) }
  }

  if rows.finish() is some(row) { all.push(row) }
  all
}

test "the rows are the model's, from any tick on" (run: SmallRun, skip: u8) {
  setup = run.setup()
  first_tick = Int(skip) % setup.ticks
  expect rows_of(setup, first_tick) == model.rows_of(setup, first_tick)
}

test "a timeline's rows are the model's where jobs often migrate" {
  for i, setup in model.busy_runs() {
    expect rows_of(setup, i % 40) == model.rows_of(setup, i % 40)
  }
}
