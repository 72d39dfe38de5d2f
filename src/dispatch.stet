// Chooses which jobs run, and on which processors. A task is known here by its index in the list,
// which has the same order as its id.
import ./progress { Processor, Progress, due, max_processors }

pub type ProcessorCount = Int where 1 <= it <= max_processors

pub spec fn outranks(tasks: [Progress], a: Int, b: Int) -> Bool {
  deadline_a = due(tasks[a].task, tasks[a].job)
  deadline_b = due(tasks[b].task, tasks[b].job)
  deadline_a < deadline_b or (deadline_a == deadline_b and a < b)
}

// Returns the processor for each task's oldest job, or none if that doesn't run.
pub fn assign(tasks: [Progress], processors: ProcessorCount) -> List<Processor?> {
  claim result.size == tasks.size and result.count(given => given is not none) <= processors

  // Only a ready job runs, on a processor that exists and that it has to itself.
  claim every i, given in result {
    if given is some(processor) { tasks[i].is_ready() and 1 <= processor <= processors }
  }

  claim every a in 0..tasks.size, b in 0..a { result[a] is none or result[a] != result[b] }

  // A ready job only waits if every processor has a job that outranks it.
  claim every waiting in 0..tasks.size {
    if tasks[waiting].is_ready() and result[waiting] is none {
      result.count(given => given is not none) == processors
        and every i, given in result { given is none or outranks(tasks, i, waiting) }
    }
  }

  place(tasks, earliest_ready(tasks, processors), processors)
}

// Returns up to `count` of the ready tasks, beginning with the earliest deadline.
fn earliest_ready(tasks: [Progress], count: ProcessorCount) -> List<Size> {
  claim result.size <= count
  claim every index in result { index < tasks.size and tasks[index].is_ready() }
  claim every a in 0..result.size, b in 0..a { result[a] != result[b] }
  claim every waiting in 0..tasks.size {
    if tasks[waiting].is_ready() and not result.has(waiting) {
      result.size == count and every index in result { outranks(tasks, index, waiting) }
    }
  }

  var ready = List<(Int, Size)>()
  for index, task in tasks {
    invariant every (deadline, i) in ready {
      i < index and tasks[i].is_ready() and deadline == due(tasks[i].task, tasks[i].job)
    }

    invariant every a in 0..ready.size, b in 0..a { ready[a].1 != ready[b].1 }
    invariant every i in 0..index {
      if tasks[i].is_ready() {
        any entry in ready { entry.1 == i }
      }
    }

    if task.is_ready() { ready.push((task.deadline(), index)) }
  }

  ready.sort()
  ready.first_items(count).map(((_, index)) => index)
}

// Gives each of the chosen tasks a processor, and moves no job that can stay where it last ran.
fn place(tasks: [Progress], chosen: [Size], processors: ProcessorCount) -> List<Processor?> {
  proved require every a in 0..chosen.size, b in 0..a { chosen[a] != chosen[b] }

  claim result.size == tasks.size and result.count(given => given is not none) == chosen.size
  claim every i, given in result { (given is not none) == chosen.has(i) }
  claim every given in result {
    if given is some(processor) { processor <= processors }
  }

  claim every a in 0..tasks.size, b in 0..a { result[a] is none or result[a] != result[b] }

  var seating = Seating(tasks.size, processors)

  // A running job has the first right to its processor, and then one that's resuming.
  for is_running in [true, false] {
    invariant seating.is_for(tasks.size, chosen, processors)

    for index in chosen {
      if tasks[index].is_running != is_running { continue }
      if tasks[index].last_processor is some(last) and seating.is_free(last) {
        seating.give(index, last)
      }
    }
  }

  var lowest: Processor = 1
  for index in chosen {
    if seating.assigned[index] is not none { continue }
    while not seating.is_free(lowest) { lowest += 1 }
    seating.give(index, lowest)
  }

  proof one_processor_each(seating.assigned, chosen)
  seating.assigned
}

// Each task's processor so far, and each processor's task.
type Seating { assigned: List<Processor?>, holders: List<Size?> }
  claim every index, given in @assigned {
    if given is some(processor) {
      processor <= @holders.size and @holders[processor - 1] == index
    }
  }

fn Seating.new(tasks: Size, processors: ProcessorCount) -> Seating {
  Seating { assigned: List.filled(tasks, none), holders: List.filled(processors, none) }
}

fn Seating.is_free(self, processor: Processor) -> Bool { @holders[processor - 1] is none }

fn Seating.give(edit self, index: Size, processor: Processor) {
  proved require @is_free(processor)

  @assigned[index] = processor
  @holders[processor - 1] = index
}

spec fn Seating.is_for(self, tasks: Int, chosen: [Size], processors: Int) -> Bool {
  @assigned.size == tasks
    and @holders.size == processors
    and every index, given in @assigned { given is none or chosen.has(index) }
}

proof fn one_processor_each(assigned: [Processor?], chosen: [Size]) {
  require every index in chosen { index < assigned.size }
  require every a in 0..chosen.size, b in 0..a { chosen[a] != chosen[b] }
  require every index, given in assigned { (given is not none) == chosen.has(index) }

  claim assigned.count(given => given is not none) == chosen.size

  if chosen.last() is some(last) {
    one_processor_each(assigned.with_item_at(last, none), chosen[..chosen.size - 1])
  }
}
