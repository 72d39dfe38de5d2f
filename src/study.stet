// What a study finds: a verdict for each processor count in its range.
import json { Json }
import sql { Row }
import ./dispatch { ProcessorCount }
import ./progress { MigrationCost }
import ./proofs/density
import ./proofs/free_migrations
import ./run_size
import ./simulation { Setup }
import ./task_set { RunTicks, Tasks }
import ./verdict { Verdict }

pub data Study is Json, Row {
  id: Int,
  task_set_id: Int,
  migration_cost: MigrationCost,
  min_processors: ProcessorCount,
  max_processors: ProcessorCount,
  max_ticks: RunTicks,
}

pub data StudyRow {
  processors: ProcessorCount,
  verdict: Verdict,
  ticks: Int,
  repeats_from: Int?,
  within_bound: Bool,
}

pub StudyRow is Json {
  is_saved = true
  writes_null = true
}

// Each count is judged by itself, since one more processor can cause a miss.
pub fn Study.rows(self, tasks: Tasks) -> List<StudyRow> {
  claim if succeeds {
    result.size == max(@max_processors - @min_processors + 1, 0) and every i, row in result {
      row.processors == @min_processors + i and @is_true(tasks, row)
    }
  }

  var rows = List<StudyRow>()
  for processors in @min_processors..=@max_processors { rows.push(@row(tasks, processors)) }

  rows
}

spec fn Study.is_true(self, tasks: Tasks, row: StudyRow) -> Bool {
  setup = Setup {
    tasks,
    processors: row.processors,
    migration_cost: @migration_cost,
    ticks: @max_ticks,
  }

  bound_applies = row.within_bound and free_migrations.is_free(setup)
  verdict.is_true_of(setup, row.verdict, row.ticks)
    and row.within_bound == density.meets_bound(tasks, row.processors)
    and (if row.verdict is :undecided { not bound_applies })
    and if row.verdict is :schedulable and row.repeats_from is none { bound_applies }
}

fn Study.row(self, tasks: Tasks, processors: ProcessorCount) -> StudyRow {
  claim if succeeds { result.processors == processors and @is_true(tasks, result) }

  wanted = Setup { tasks, processors, migration_cost: @migration_cost, ticks: @max_ticks }
  outcome = verdict.judge(Setup { ..wanted, ticks: run_size.longest_accepted(wanted) })
  StudyRow {
    processors,
    verdict: outcome.verdict,
    ticks: outcome.ticks,
    repeats_from: outcome.repeats_from,
    within_bound: task_set.is_within_bound(tasks, processors),
  }
}

pub fn fewest_processors(rows: [StudyRow]) -> ProcessorCount? {
  claim result is none
    or any row in rows { row.verdict is :schedulable and result == row.processors }
  claim every row in rows {
    if row.verdict is :schedulable { result is some(fewest) and fewest <= row.processors }
  }

  rows.filter(row => row.verdict is :schedulable).map(row => row.processors).min()
}
