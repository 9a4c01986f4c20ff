import ./sample

test "a story that's opened and saved is unchanged" {
  for story in sample.order().stories {
    expect StoryForm.from_story(story).to_story(story.id) == story
  }
}

test "only a report can do without talk" {
  form = StoryForm { kind: :report, title: "Clip", talk: "0" }
  expect form.to_story(1).length() == 90
  expect StoryForm { ..form, kind: :presenter }.to_story(1) fails Mistake { field: :talk, .. }
  expect StoryForm { ..form, tape: "0:00" }.to_story(1) fails Mistake { field: :tape, .. }
}

test "a read can't shrink to nothing, or to its own length" {
  form = StoryForm {
    kind: :presenter,
    title: "Read",
    talk: "30",
    can_shrink: true,
    shortest_talk: each("", "0", "30", "31"),
  }

  expect form.to_story(1) fails Mistake { field: :shortest_talk, .. }
}
