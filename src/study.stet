// What a study finds: a verdict for each processor count in its range.
import json { Json }
import sql { Row }
import ./dispatch { ProcessorCount }
import ./progress { MigrationCost }
import ./runs
import ./simulation { Setup }
import ./task_set { RunTicks, Tasks }
import ./verdict { Verdict }

pub data Study is Json, Row {
  id: Int,
  task_set_id: Int,
  migration_cost: MigrationCost,
  min_processors: ProcessorCount,
  max_processors: ProcessorCount,
  max_ticks: RunTicks,
}

pub data StudyRow {
  processors: ProcessorCount,
  verdict: Verdict,
  ticks: Int,
  repeats_from: Int?,
  within_bound: Bool,
}

pub StudyRow is Json {
  is_saved = true
  writes_null = true
}

// Each count is judged by itself, since one more processor can cause a miss.
pub fn Study.rows(self, tasks: Tasks) -> List<StudyRow> {
  var rows = List<StudyRow>()
  for processors in @min_processors..=@max_processors {
    wanted = Setup {
      tasks: copy tasks,
      processors,
      migration_cost: @migration_cost,
      ticks: @max_ticks,
    }

    outcome = verdict.judge(Setup { ..wanted, ticks: runs.longest_accepted(wanted) })
    rows.push(StudyRow {
      processors,
      verdict: outcome.verdict,
      ticks: outcome.ticks,
      repeats_from: outcome.repeats_from,
      within_bound: task_set.is_within_bound(tasks, processors),
    })
  }

  rows
}

pub fn fewest_processors(rows: [StudyRow]) -> ProcessorCount? {
  rows.filter(row => row.verdict is :schedulable).map(row => row.processors).min()
}
