// A story as it's typed into the editor, which may not make sense yet.
import ./story { Kind, Picture, Story }
import ./timecode { Length }

pub data StoryForm {
  kind: Kind,
  title: Text = "",
  caption: Text = "",
  picture: Picture = :globe,
  talk: Text,
  can_shrink: Bool = false,
  shortest_talk: Text = "",
  tape: Text = "1:30",
  load_time: Text = "0:30",
  can_drop: Bool = false,
}

pub type Field = title | talk | shortest_talk | tape | load_time
pub data Mistake { field: Field, message: Text }

pub fn StoryForm.new(kind: Kind) -> StoryForm { StoryForm { kind, talk: usual_talk(kind) } }

table usual_talk(kind: Kind) -> Str {
  :presenter => "0:30"
  :report    => "0:15"
  :interview => "2:00"
}

pub fn StoryForm.from_story(story: Story) -> StoryForm {
  Story { kind, title, caption, picture, can_drop, .. } = story
  var form = StoryForm {
    kind,
    title,
    caption,
    picture,
    can_drop,
    talk: timecode.length(story.talk),
  }

  if story.can_shrink() {
    form.can_shrink = true
    form.shortest_talk = timecode.length(story.shortest_talk)
  }

  if kind == :report {
    form.tape = timecode.length(story.tape)
    form.load_time = timecode.length(story.load_time)
  }

  form
}

// A field that doesn't apply to this story is ignored, whatever was left in it.
pub fn StoryForm.to_story(self, id: Int) -> Story {
  if @title.is_blank() {
    fail Mistake { field: :title, message: "Give the story a title." }
  }

  is_report = @kind == :report

  // A report may go without an introduction.
  least_talk = if is_report { 0 } else { 1 }
  talk = read_length(:talk, @talk, least_talk)
  Story {
    id,
    kind: @kind,
    title: @title.trim(),
    caption: @caption.trim(),
    picture: @picture,
    talk,
    tape: if is_report { read_length(:tape, @tape, 1) } else { 0 },
    load_time: if is_report { read_length(:load_time, @load_time, 0) } else { 0 },
    shortest_talk: if @can_shrink { read_shortest(@shortest_talk, least_talk, talk) } else { talk },
    can_drop: @can_drop,
  }
}

fn read_length(field: Field, typed: Str, least: Int) -> Length {
  if timecode.parse_length(typed) is some(length) and length >= least { return length }
  fail Mistake { field, message: "Enter a length from {timecode.length(least)} to 60:00." }
}

fn read_shortest(typed: Str, least: Int, talk: Length) -> Length {
  shortest = read_length(:shortest_talk, typed, least)
  if shortest < talk { return shortest }
  fail Mistake { field: :shortest_talk, message: "Enter less than {timecode.length(talk)}." }
}
