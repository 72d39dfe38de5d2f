import ./model { SmallRun }

test "a summary has the model's totals" (run: SmallRun) {
  expect summarize(run.setup()) == model.summary_of(run.setup())
}

test "so has that of a set whose jobs often migrate" {
  for setup in model.busy_runs() { expect summarize(setup) == model.summary_of(setup) }
}
