// Chooses which jobs run, and on which processors. A task is known here by its index in the list,
// which has the same order as its id.
import ./progress { Processor, Progress, due, max_processors }

pub type ProcessorCount = Int where 1 <= it <= max_processors

pub spec fn outranks(tasks: [Progress], a: Int, b: Int) -> Bool {
  deadline_a = due(tasks[a].task, tasks[a].job)
  deadline_b = due(tasks[b].task, tasks[b].job)
  deadline_a < deadline_b or (deadline_a == deadline_b and a < b)
}

// Whether a task's job is given the processor that it last ran on.
pub spec fn stays(tasks: [Progress], assigned: [Processor?], index: Int) -> Bool {
  assigned[index] is not none and assigned[index] == tasks[index].last_processor
}

// Of two jobs that last ran on a processor, one that's still running has the first right to it.
pub spec fn has_prior_right(tasks: [Progress], a: Int, b: Int) -> Bool {
  if tasks[a].is_running == tasks[b].is_running {
    outranks(tasks, a, b)
  } else {
    tasks[a].is_running
  }
}

// A job only moves if its last processor stays with a job that has a prior right to it.
pub spec fn moves_only_if_taken(tasks: [Progress], assigned: [Processor?]) -> Bool {
  assigned.size == tasks.size and every i, given in assigned {
    if given is some(processor) and tasks[i].last_processor is some(last) and last != processor {
      any h, held in assigned {
        held == last and stays(tasks, assigned, h) and has_prior_right(tasks, h, i)
      }
    }
  }
}

// A job that doesn't stay gets the lowest processor that's left by those that do or that outrank
// it.
pub spec fn fills_from_lowest(tasks: [Progress], assigned: [Processor?]) -> Bool {
  assigned.size == tasks.size and every i, given in assigned {
    if given is some(processor) and not stays(tasks, assigned, i) {
      every lower in 1..processor {
        any h, held in assigned {
          held == lower and (stays(tasks, assigned, h) or outranks(tasks, h, i))
        }
      }
    }
  }
}

pub spec fn have_run_within(tasks: [Progress], processors: Int) -> Bool {
  every task in tasks { (task.last_processor else 0) <= processors }
}

// Returns the processor for each task's oldest job, or none if that doesn't run.
pub fn assign(tasks: [Progress], processors: ProcessorCount) -> List<Processor?> {
  proved require have_run_within(tasks, processors)

  claim never panics
  claim result.size == tasks.size and result.count(given => given is not none) <= processors

  // Only a ready job runs, on a processor that exists and that it has to itself.
  claim every i, given in result {
    if given is some(processor) { tasks[i].is_ready() and 1 <= processor <= processors }
  }

  claim every a in 0..tasks.size, b in 0..a { result[a] is none or result[a] != result[b] }

  // A ready job only waits if every processor has a job that outranks it.
  claim every waiting in 0..tasks.size {
    if tasks[waiting].is_ready() and result[waiting] is none {
      result.count(given => given is not none) == processors
        and every i, given in result { given is none or outranks(tasks, i, waiting) }
    }
  }

  claim moves_only_if_taken(tasks, result) and fills_from_lowest(tasks, result)

  place(tasks, earliest_ready(tasks, processors), processors)
}

spec fn is_ranked(tasks: [Progress], chosen: [Size]) -> Bool {
  (every index in chosen { index < tasks.size })
    and every a in 0..chosen.size, b in 0..a { outranks(tasks, chosen[b], chosen[a]) }
}

// Returns up to `count` of the ready tasks, beginning with the earliest deadline.
fn earliest_ready(tasks: [Progress], count: ProcessorCount) -> List<Size> {
  claim result.size <= count
  claim every index in result { index < tasks.size and tasks[index].is_ready() }
  claim is_ranked(tasks, result)
  claim every waiting in 0..tasks.size {
    if tasks[waiting].is_ready() and not result.has(waiting) {
      result.size == count and every index in result { outranks(tasks, index, waiting) }
    }
  }

  var ready = List<(Int, Size)>()
  for index, task in tasks {
    invariant every (deadline, i) in ready {
      i < index and tasks[i].is_ready() and deadline == due(tasks[i].task, tasks[i].job)
    }

    invariant every a in 0..ready.size, b in 0..a { ready[a].1 != ready[b].1 }
    invariant every i in 0..index {
      if tasks[i].is_ready() {
        any entry in ready { entry.1 == i }
      }
    }

    if task.is_ready() { ready.push((task.deadline(), index)) }
  }

  ready.sort()
  ready.first_items(count).map(((_, index)) => index)
}

// Gives each of the chosen tasks a processor, and moves no job that can stay where it last ran.
fn place(tasks: [Progress], chosen: [Size], processors: ProcessorCount) -> List<Processor?> {
  proved require is_ranked(tasks, chosen) and chosen.size <= processors
  proved require have_run_within(tasks, processors)

  claim result.size == tasks.size and result.count(given => given is not none) == chosen.size
  claim every i, given in result { (given is not none) == chosen.has(i) }
  claim every given in result {
    if given is some(processor) { processor <= processors }
  }

  claim every a in 0..tasks.size, b in 0..a { result[a] is none or result[a] != result[b] }
  claim moves_only_if_taken(tasks, result) and fills_from_lowest(tasks, result)

  var seating = Seating(tasks.size, processors)

  // A running job has the first right to its processor, and then one that's resuming.
  seating.give_back(tasks, chosen, is_running: true)
  seating.give_back(tasks, chosen, is_running: false)
  seating.give_lowest(tasks, chosen)
  proof one_processor_each(seating.assigned, chosen)
  seating.assigned
}

// Each task's processor so far, and each processor's task.
type Seating { assigned: List<Processor?>, holders: List<Size?> }
  claim every index, given in @assigned {
    if given is some(processor) {
      processor <= @holders.size and @holders[processor - 1] == index
    }
  }

  claim every at, holder in @holders {
    if holder is some(index) { index < @assigned.size and @assigned[index] == at + 1 }
  }

  claim @holders.count(holder => holder is not none) == @assigned.count(given => given is not none)

fn Seating.new(tasks: Size, processors: ProcessorCount) -> Seating {
  Seating { assigned: List.filled(tasks, none), holders: List.filled(processors, none) }
}

fn Seating.is_free(self, processor: Processor) -> Bool { @holders[processor - 1] is none }

fn Seating.give(edit self, index: Size, processor: Processor) {
  proved require @is_free(processor) and @assigned[index] is none

  @assigned[index] = processor
  @holders[processor - 1] = index
}

// Gives the chosen jobs that are running, or those that aren't, their last processors if they're
// free.
fn Seating.give_back(edit self, tasks: [Progress], chosen: [Size], is_running: Bool) {
  proved require is_ranked(tasks, chosen) and @is_for(tasks.size, chosen, @holders.size)
  proved require @has_only_stayed(tasks)
  proved require every i, given in @assigned {
    given is none or tasks[i].is_running and not is_running
  }

  claim @is_for(tasks.size, chosen, (old @holders).size) and @has_only_stayed(tasks)
  claim @extends(old self)
  claim every i, given in @assigned {
    given == (old @assigned)[i] or tasks[i].is_running == is_running
  }

  claim every index in chosen {
    tasks[index].is_running != is_running or @is_settled(tasks, index)
  }

  for at, index in chosen {
    invariant @is_for(tasks.size, chosen, (old @holders).size) and @has_only_stayed(tasks)
    invariant every i, given in @assigned {
      given == (old @assigned)[i] or (tasks[i].is_running == is_running and chosen[..at].has(i))
    }

    invariant every done in chosen[..at] {
      tasks[done].is_running != is_running or @is_settled(tasks, done)
    }

    if tasks[index].is_running != is_running { continue }
    if tasks[index].last_processor is some(last) and @is_free(last) { @give(index, last) }
  }
}

// Gives each of the other chosen jobs the lowest processor that's free.
fn Seating.give_lowest(edit self, tasks: [Progress], chosen: [Size]) {
  proved require is_ranked(tasks, chosen) and @is_for(tasks.size, chosen, @holders.size)
  proved require @has_only_stayed(tasks) and chosen.size <= @holders.size <= max_processors

  claim never panics
  claim @is_for(tasks.size, chosen, (old @holders).size) and @extends(old self)
  claim every index in chosen { @assigned[index] is not none }
  claim fills_from_lowest(tasks, @assigned)

  var lowest: Processor = 1
  for at, index in chosen {
    invariant @is_for(tasks.size, chosen, (old @holders).size) and @extends(old self)
    invariant every done in chosen[..at] { @assigned[done] is not none }
    invariant every i, given in @assigned { given == (old @assigned)[i] or chosen[..at].has(i) }
    invariant lowest == 1 or lowest <= @holders.size
    invariant every p in 0..lowest - 1 { @holders[p] is not none }
    invariant every i, given in @assigned {
      if given is some(processor) and not stays(tasks, @assigned, i) {
        every p in 0..processor - 1 {
          @holders[p] is some(h) and (stays(tasks, @assigned, h) or outranks(tasks, h, i))
        }
      }
    }

    if @assigned[index] is not none { continue }
    proof no_more_than_chosen(@assigned.with_item_at(index, lowest), chosen)
    prove @holders.count(holder => holder is not none) < @holders.size
    while not @is_free(lowest) {
      invariant lowest <= @holders.size and every p in 0..lowest - 1 { @holders[p] is not none }

      lowest += 1
    }

    @give(index, lowest)
  }

  // Without this step, the last claim needs a long search.
  prove every i, given in @assigned {
    if given is some(processor) and not stays(tasks, @assigned, i) {
      every lower in 1..processor {
        @holders[lower - 1] is some(h)
          and @assigned[h] == lower
          and (stays(tasks, @assigned, h) or outranks(tasks, h, i))
      }
    }
  }
}

spec fn Seating.extends(self, earlier: Seating) -> Bool {
  @assigned.size == earlier.assigned.size
    and @holders.size == earlier.holders.size
    and (every i, given in earlier.assigned { given is none or @assigned[i] == given })
    and every p, holder in earlier.holders { holder is none or @holders[p] == holder }
}

spec fn Seating.has_only_stayed(self, tasks: [Progress]) -> Bool {
  @assigned.size == tasks.size
    and every i, given in @assigned { given is none or given == tasks[i].last_processor }
}

// Whether a job has its last processor, or has lost it to one with a prior right.
spec fn Seating.is_settled(self, tasks: [Progress], index: Int) -> Bool {
  last = tasks[index].last_processor else return true
  last <= @holders.size
    and @holders[last - 1] is some(h)
    and (h == index or has_prior_right(tasks, h, index))
}

spec fn Seating.is_for(self, tasks: Int, chosen: [Size], processors: Int) -> Bool {
  @assigned.size == tasks
    and @holders.size == processors
    and every index, given in @assigned { given is none or chosen.has(index) }
}

proof fn one_processor_each(assigned: [Processor?], chosen: [Size]) {
  require every index in chosen { index < assigned.size }
  require every a in 0..chosen.size, b in 0..a { chosen[a] != chosen[b] }
  require every index, given in assigned { (given is not none) == chosen.has(index) }

  claim assigned.count(given => given is not none) == chosen.size

  if chosen.last() is some(last) {
    one_processor_each(assigned.with_item_at(last, none), chosen[..chosen.size - 1])
  }
}

proof fn no_more_than_chosen(assigned: [Processor?], chosen: [Size]) {
  require every index in chosen { index < assigned.size }
  require every index, given in assigned { given is none or chosen.has(index) }

  claim assigned.count(given => given is not none) <= chosen.size

  if chosen.last() is some(last) {
    no_more_than_chosen(assigned.with_item_at(last, none), chosen[..chosen.size - 1])
  }
}
