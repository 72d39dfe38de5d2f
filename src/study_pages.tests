type First = Int where 1 <= it <= 4
type Verdicts = List<Verdict> where 1 <= it.size <= 8

test "the fewest processors has no note exactly if each lower count was shown to fail" (
  first: First,
  verdicts: Verdicts,
) {
  rows = List.filled_by(verdicts.size, i => StudyRow {
    processors: first + i,
    verdict: verdicts[i],
    ticks: 1,
    repeats_from: none,
    within_bound: false,
  })

  var is_any_untried = false, is_any_undecided = false
  for count in 1..(study.fewest_processors(rows) else 1) {
    match rows.first_where(row => row.processors == count)?.verdict {
      none => is_any_untried = true
      some(:misses | :overloaded) => {}
      else => is_any_undecided = true
    }
  }

  shown = result_table(rows).text()
  expect shown.contains("Fewer may be enough") == (is_any_untried or is_any_undecided)
  expect shown.contains("counts below {first} weren't tried") == is_any_untried
  expect shown.contains("a lower count is undecided") == is_any_undecided
}
