// Short ways to write the stories and rehearsals that tests need.
import ./rehearsal { Rehearsal }
import ./running_order { Minutes, RunningOrder, Setup }
import ./story { Story }
import ./timecode { Length }
import ./timeline { Item }

pub fn spoken(id: Int, talk: Length, shortest: Length? = none, can_drop: Bool = false) -> Story {
  Story {
    id,
    kind: :presenter,
    title: "Read {id}",
    talk,
    shortest_talk: shortest else talk,
    can_drop,
  }
}

pub fn interview(id: Int, talk: Length, shortest: Length? = none) -> Story {
  Story { id, kind: :interview, title: "Live {id}", talk, shortest_talk: shortest else talk }
}

pub fn report(
  id: Int,
  intro: Length,
  tape: Length,
  load_time: Length,
  can_drop: Bool = false,
) -> Story {
  Story {
    id,
    kind: :report,
    title: "Report {id}",
    talk: intro,
    shortest_talk: intro,
    tape,
    load_time,
    can_drop,
  }
}

pub fn fixed(story: Story, before_hour: Length) -> Story {
  Story { ..story, can_drop: false, fixed_before_hour: before_hour }
}

pub fn titled(title: Str, story: Story) -> Story { Story { ..story, title } }

// A rehearsal on its first second, whose opening talk has been extended by this many seconds.
pub fn overrun(stories: [Story], seconds: Size, minutes: Minutes = 5) -> Rehearsal {
  var rehearsal = Rehearsal(RunningOrder(Setup { minutes }, stories))
  rehearsal.extend(seconds)
  rehearsal
}

// The longest that a plan may make this story's talk.
pub fn most_talk(was: Item) -> Int {
  can_stretch = was.story.can_shrink() and was.story.kind != :report
  max(was.talk, if can_stretch { 2 * was.story.talk } else { was.story.talk })
}

// Generated stories are only seconds long, so that ties and late tapes are common.
pub type Few = Int where 0 <= it <= 9

pub data Sketch { talk: Few, slack: Few, tape: Few, load_time: Few, can_drop: Bool }

pub fn from_sketches(sketches: [Sketch]) -> List<Story> {
  List.filled_by(min(sketches.size, 14), i => {
    Sketch { talk, slack, tape, load_time, can_drop } = sketches[i]
    if tape == 0 {
      return spoken(i, talk + slack + 1, shortest: talk + 1, can_drop: can_drop)
    }

    Story {
      ..report(i, talk + slack, tape, load_time * 3, can_drop: can_drop),
      shortest_talk: talk,
    }
  })
}
