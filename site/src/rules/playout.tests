import ./examples { report }
import ./timeline { Item }

// The third tape starts loading at 60, and is ready at 92, which is 12 seconds after it's due.
fn crowded() -> Timeline {
  stories = [report(1, 10, 50, 4), report(2, 0, 15, 10), report(3, 5, 40, 32), report(4, 8, 10, 4)]
  Timeline(stories.map(story => Item(story)), 2, 180)
}

test "the shots cover the programme, and a phase with no length isn't one" {
  expect shots(crowded()).map(shot => "{shot.story.id} {shot.phase.name} {shot.from}-{shot.to}")
    == [
      "1 talk 0-10", "1 tape 10-60", "2 tape 60-75", "3 talk 75-80", "3 wait 80-92",
      "3 tape 92-132",
      "4 talk 132-140", "4 tape 140-150",
    ]
}

fn jobs(channel: Int, seconds: [Int]) -> List<Text> {
  seconds.map(second => match job_at(crowded(), channel, second) {
    some(job) => "{job.activity.name} {job.story.id} {job.from}-{job.to}"
    none => "empty"
  })
}

test "a channel loads, cues and plays each of its tapes in turn" {
  expect jobs(0, [0, 59, 60, 92, 132])
    == ["cued 1 0-10", "playing 1 10-60", "loading 3 60-92", "playing 3 92-132", "empty"]
  expect jobs(1, [78, 79, 140]) == ["loading 4 75-79", "cued 4 79-140", "playing 4 140-150"]
}
