// The Goossens–Funk–Baruah bound, as a term for claims. Densities are fractions, so they're counted
// here in a unit that makes each of them whole. None of this is built into the program.
import ../task_set { Task }

// The densities' sum can be up to m - (m - 1) * any one of them, and so the largest.
pub spec fn meets_bound(tasks: [Task], m: Int) -> Bool {
  one = unit(tasks)
  every task in tasks { total(tasks, one) + (m - 1) * density(task, one) <= m * one }
}

// A task's density is its execution time over this.
pub spec fn time_allowed(task: Task) -> Int { min(task.period, task.deadline) }

pub spec fn density(task: Task, one: Int) -> Int {
  task.execution_time * (one / time_allowed(task))
}

pub spec fn total(tasks: [Task], one: Int) -> Int { tasks.sum(task => density(task, one)) }

// What a density of 1 is counted as.
pub spec fn unit(tasks: [Task]) -> Int {
  claim result >= 1

  last = tasks.last() else return 1
  unit(tasks[..tasks.size - 1]) * time_allowed(last)
}

pub spec fn is_whole(task: Task, one: Int) -> Bool {
  one / time_allowed(task) * time_allowed(task) == one
}

pub spec fn is_at_most(a: Task, b: Task) -> Bool {
  a.execution_time * time_allowed(b) <= b.execution_time * time_allowed(a)
}

// ## No density is rounded

pub proof fn all_are_whole(tasks: [Task]) {
  claim every task in tasks { is_whole(task, unit(tasks)) }

  if tasks.last() is some(last) {
    earlier = tasks[..tasks.size - 1]
    all_are_whole(earlier)
  }
}

proof fn divides(task: Task, factor: Int) {
  require factor >= 0

  claim factor * time_allowed(task) / time_allowed(task) == factor
}

proof fn scales(task: Task, one: Int, factor: Int) {
  require is_whole(task, one) and one >= 1 and factor >= 1

  claim is_whole(task, one * factor) and density(task, one * factor) == factor * density(task, one)

  divides(task, one / time_allowed(task) * factor)
}

// ## Working it out with fractions

pub proof fn adds_one(tasks: [Task], task: Task) {
  spec one = unit(tasks)
  claim unit(tasks + [task]) == one * time_allowed(task)
  claim total(tasks + [task], one * time_allowed(task))
    == total(tasks, one) * time_allowed(task) + one * task.execution_time

  all_are_whole(tasks)
  divides(task, one)
  prove every other in tasks {
    density(other, one * time_allowed(task)) == time_allowed(task) * density(other, one)
  } by {
    scales(other, one, time_allowed(task))
  }

  sum_scaled(
    tasks,
    time_allowed(task),
    t => density(t, one),
    t => density(t, one * time_allowed(task)),
  )
}

proof fn keeps_order(a: Task, b: Task, one: Int) {
  require is_whole(a, one) and is_whole(b, one) and one >= 1 and is_at_most(a, b)

  claim density(a, one) <= density(b, one)

  both = time_allowed(a) * time_allowed(b)
  prove density(a, one) * both == a.execution_time * time_allowed(b) * one
  prove density(b, one) * both == b.execution_time * time_allowed(a) * one
}

pub proof fn densest_decides(tasks: [Task], m: Int, densest: Task) {
  require m >= 1 and tasks.has(densest) and every task in tasks { is_at_most(task, densest) }

  spec one = unit(tasks)
  claim meets_bound(tasks, m)
    == (total(tasks, one) * time_allowed(densest) + one * ((m - 1) * densest.execution_time)
      <= one * time_allowed(densest) * m)

  all_are_whole(tasks)
  prove every task in tasks {
    (m - 1) * density(task, one) <= (m - 1) * density(densest, one)
  } by {
    keeps_order(task, densest, one)
  }

  prove meets_bound(tasks, m) == (total(tasks, one) + (m - 1) * density(densest, one) <= m * one)
  prove density(densest, one) * time_allowed(densest) == one * densest.execution_time
}
