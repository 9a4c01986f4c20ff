import random

fn end(tasks: [Task], lengths: [Int], last: Size) -> Int {
  var times = List.filled(last + 1, 0)
  for i, task in tasks {
    times[task.to] = max(times[task.to], times[task.from] + lengths[i])
  }

  times[last]
}

// Cutting the middle task saves the first second, but the two outer ones save two without it.
test "a cut to a network that helps at first may not be needed in the end" {
  tasks = [
    Task { from: 0, to: 1, shortest: 1, longest: 3 },
    Task { from: 1, to: 2, shortest: 1, longest: 3 },
    Task { from: 0, to: 2, shortest: 5, longest: 5 },
    Task { from: 2, to: 3, shortest: 1, longest: 3 },
    Task { from: 1, to: 3, shortest: 5, longest: 5 },
  ]
  expect [9, 8, 7, 6].filter_map(deadline => least_cut(tasks, 3, deadline, 9)) == [0, 1, 2, 4]
}

test "no way of cutting a small network is less than the one that's found" (seed: u64) {
  var rng = random.new(seed), tasks = List<Task>(), combinations = 1
  for to in 1..=7 {
    (shortest, slack, fixed) = (rng.below(3), rng.below(3), rng.below(9))
    tasks.push(Task { from: to - 1, to, shortest, longest: shortest + slack })
    tasks.push(Task { from: max(to - 2 - rng.below(2), 0), to, shortest: fixed, longest: fixed })
    combinations *= slack + 1
  }

  var least = Map<Int, Int>()
  for number in 0..combinations {
    var lengths = List<Int>(), rest = number
    for task in tasks {
      ways = task.longest - task.shortest + 1
      lengths.push(task.shortest + rest % ways)
      rest /= ways
    }

    cut = tasks.sum(task => task.longest) - lengths.sum()
    deadline = end(tasks, lengths, 7)
    least[deadline] = min(least.get(deadline) else cut, cut)
  }

  for deadline, cut in least {
    expect least_cut(tasks, 7, deadline, cut + rng.below(3)) == cut
    expect least_cut(tasks, 7, deadline, cut - 1) is none
  }
}
