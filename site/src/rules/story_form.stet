// A story as it's typed into the editor, which may not make sense yet.
import ./running_order { Setup }
import ./story { Kind, Picture, Story }
import ./timecode { Length }

pub data StoryForm {
  kind: Kind,
  title: Text = "",
  caption: Text = "",
  picture: Picture = :globe,
  talk: Text,
  can_shrink: Bool = false,
  shortest_talk: Text = "",
  tape: Text = "1:30",
  load_time: Text = "0:30",
  can_drop: Bool = false,
  fixed_start: Text = "",
}

pub type Field = title | talk | shortest_talk | tape | load_time | fixed_start
pub data Mistake { field: Field, message: Text }

pub fn StoryForm.new(kind: Kind) -> StoryForm { StoryForm { kind, talk: usual_talk(kind) } }

table usual_talk(kind: Kind) -> Str {
  :presenter => "0:30"
  :report    => "0:15"
  :interview => "2:00"
}

pub fn StoryForm.from_story(story: Story, setup: Setup) -> StoryForm {
  Story { kind, title, caption, picture, can_drop, .. } = story
  var form = StoryForm {
    kind,
    title,
    caption,
    picture,
    can_drop,
    talk: timecode.length(story.talk),
  }

  if story.can_shrink() {
    form.can_shrink = true
    form.shortest_talk = timecode.length(story.shortest_talk)
  }

  if kind == :report {
    form.tape = timecode.length(story.tape)
    form.load_time = timecode.length(story.load_time)
  }

  if story.fixed_before_hour is some(seconds) {
    form.fixed_start = setup.clock(setup.length() - seconds)
  }

  form
}

// A field that doesn't apply to this story is ignored, whatever was left in it.
pub fn StoryForm.to_story(self, id: Int, setup: Setup) -> Story {
  // A fixed start that's saved is inside the programme.
  claim if succeeds and result.fixed_before_hour is some(seconds) {
    0 < seconds < 60 * setup.minutes
  }

  if @title.is_blank() {
    fail Mistake { field: :title, message: "Give the story a title." }
  }

  is_report = @kind == :report

  // A report may go without an introduction.
  least_talk = if is_report { 0 } else { 1 }
  talk = read_length(:talk, @talk, least_talk)
  Story {
    id,
    kind: @kind,
    title: @title.trim(),
    caption: @caption.trim(),
    picture: @picture,
    talk,
    tape: if is_report { read_length(:tape, @tape, 1) } else { 0 },
    load_time: if is_report { read_length(:load_time, @load_time, 0) } else { 0 },
    shortest_talk: if @can_shrink { read_shortest(@shortest_talk, least_talk, talk) } else { talk },
    can_drop: @can_drop,
    fixed_before_hour: @read_fixed_start(setup),
  }
}

fn StoryForm.read_fixed_start(self, setup: Setup) -> Length? {
  if @fixed_start.is_blank() { return none }
  time = timecode.parse_time_of_day(@fixed_start) else fail Mistake {
    field: :fixed_start,
    message: "Enter a time on the gallery clock, such as {setup.clock(setup.length() / 2)}.",
  }

  seconds = setup.before_hour(time)
  if not (0 < seconds < setup.length()) {
    fail Mistake {
      field: :fixed_start,
      message: "Enter a time after {setup.clock(0)} and before {setup.top_of_hour()}.",
    }
  }

  if @can_drop {
    fail Mistake {
      field: :fixed_start,
      message: "A story that can be dropped can't have a fixed start.",
    }
  }

  seconds
}

fn read_length(field: Field, typed: Str, least: Int) -> Length {
  if timecode.parse_length(typed) is some(length) and length >= least { return length }
  fail Mistake { field, message: "Enter a length from {timecode.length(least)} to 60:00." }
}

fn read_shortest(typed: Str, least: Int, talk: Length) -> Length {
  shortest = read_length(:shortest_talk, typed, least)
  if shortest < talk { return shortest }
  fail Mistake { field: :shortest_talk, message: "Enter less than {timecode.length(talk)}." }
}
