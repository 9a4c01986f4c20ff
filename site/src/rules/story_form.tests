import ./sample

test "a story that's opened and saved is unchanged" {
  for story in sample.order().stories {
    expect StoryForm.from_story(story, Setup {}).to_story(story.id, Setup {}) == story
  }
}

test "only a report can do without talk" {
  form = StoryForm { kind: :report, title: "Clip", talk: "0" }
  expect form.to_story(1, Setup {}).length() == 90
  expect StoryForm { ..form, kind: :presenter }.to_story(1, Setup {}) fails Mistake {
    field: :talk,
    ..,
  }

  expect StoryForm { ..form, tape: "0:00" }.to_story(1, Setup {}) fails Mistake { field: :tape, .. }
}

test "a read can't shrink to nothing, or to its own length" {
  form = StoryForm {
    kind: :presenter,
    title: "Read",
    talk: "30",
    can_shrink: true,
    shortest_talk: each("", "0", "30", "31"),
  }

  expect form.to_story(1, Setup {}) fails Mistake { field: :shortest_talk, .. }
}

test "a fixed start reads back as it's shown, unless it's outside the programme" {
  setup = Setup { hour: each(0, 1, 18, 23), minutes: each(1, 60) }
  for second in -2..=setup.length() + 2 {
    form = StoryForm {
      kind: :presenter,
      title: "Read",
      talk: "0:30",
      fixed_start: setup.clock(second),
    }

    if 0 < second < setup.length() {
      story = form.to_story(1, setup)
      expect story.fixed_before_hour == setup.length() - second
      expect StoryForm.from_story(story, setup) == form
    } else {
      expect form.to_story(1, setup) fails Mistake { field: :fixed_start, .. }
    }
  }
}
