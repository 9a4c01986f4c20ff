// Finds the least that has to be cut from a network of tasks for it to end on time. Scheduling
// calls that "crashing". One cut may shorten several chains of tasks, so no greedy order of cuts
// will do, and this solves it as a minimum-cost flow, by successive longest paths.

// A task runs between two numbered events, and can be cut from its longest to its shortest.
pub data Task { from: Int, to: Int, shortest: Int, longest: Int }

// A second that's cut counts for only one chain, so any further chain finds the task cut already.
fn Task.length(self, chains: Int) -> Int {
  if chains == 0 { @longest } else { @shortest }
}

// The tasks are in order, and lead from event 0 to the event `last`. With all of them at their
// shortest, that has to come by `deadline`. The answer is none if it would be more than `most`.
pub fn least_cut(tasks: [Task], last: Size, deadline: Int, most: Int) -> Int? {
  var chains = List.filled(tasks.size, 0), cut = 0
  while cut <= most {
    (length, via) = longest_chain(tasks, chains, last)
    if length <= deadline { return cut }
    cut += length - deadline

    var event = last
    while event != 0 {
      task = tasks[via[event]]
      is_forward = task.to == event
      chains[via[event]] += if is_forward { 1 } else { -1 }
      event = if is_forward { task.from } else { task.to }
    }
  }

  none
}

// `chains` says how many earlier chains go through each task. The next may go backward through such
// a task, which reroutes one of them. Returns its length, and the task that leads to each event.
fn longest_chain(tasks: [Task], chains: [Int], last: Size) -> (Int, List<Int>) {
  var times = List.filled(last + 1, -1), via = List.filled(last + 1, 0)
  times[0] = 0
  loop {
    for i, task in tasks {
      time = times[task.from] + task.length(chains[i])
      if time > times[task.to] { (times[task.to], via[task.to]) = (time, i) }
    }

    var is_settled = true
    for i, task in reverse tasks {
      if chains[i] == 0 { continue }
      time = times[task.to] - task.length(chains[i] - 1)
      if time > times[task.from] {
        (times[task.from], via[task.from], is_settled) = (time, i, false)
      }
    }

    if is_settled { return (times[last], via) }
  }
}
