// Short ways to write the stories that tests need.
import ./story { Story }
import ./timecode { Length }

pub fn spoken(id: Int, talk: Length, shortest: Length? = none, can_drop: Bool = false) -> Story {
  Story {
    id,
    kind: :presenter,
    title: "Read {id}",
    talk,
    shortest_talk: shortest else talk,
    can_drop,
  }
}

pub fn interview(id: Int, talk: Length, shortest: Length? = none) -> Story {
  Story { id, kind: :interview, title: "Live {id}", talk, shortest_talk: shortest else talk }
}

pub fn report(
  id: Int,
  intro: Length,
  tape: Length,
  load_time: Length,
  can_drop: Bool = false,
) -> Story {
  Story {
    id,
    kind: :report,
    title: "Report {id}",
    talk: intro,
    shortest_talk: intro,
    tape,
    load_time,
    can_drop,
  }
}
