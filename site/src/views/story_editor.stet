// The dialog in which a story is written or changed.
import widgets/dialog
import widgets/toasts
import ../rules/story { Kind, Picture, Story }
import ../rules/story_form { Field, Mistake, StoryForm }
import ../state/desk
import ./scenery { Scenery }

// A new story gets its id when it's saved, since another tab may add one in the meantime.
data Opened { story: Story?, form: StoryForm }

var opened: Opened? = none

pub fn open(story: Story) {
  @opened = Opened { story, form: StoryForm.from_story(story, desk.order.setup) }
}

pub fn open_new(kind: Kind) { @opened = Opened { story: none, form: StoryForm(kind) } }

pub view StoryEditor() {
  if @opened is some(opened) {
    title = if opened.story is none { "New story" } else { "Edit story" }

    // A stray click outside this kind of dialog doesn't throw away what has been typed.
    <dialog.AlertDialog class="editor" aria-label={title} on.close={@opened = none}>
      <h2>{title}</h2>
      <Form original={opened.story} initial={opened.form}/>
    </dialog.AlertDialog>
  }
}

view Form(original: Story?, initial: StoryForm) {
  var form = initial
  var mistake: Mistake? = none
  live is_report = @form.kind == :report

  fn save() {
    story = @form.to_story(original?.id else desk.order.unused_id(), desk.order.setup) catch found {
      @mistake = found
      Window.focus("field-{found.field.name}")
      return
    }

    id = desk.save(story, original)
    if id != story.id {
      toasts.show(
        "Another tab changed the running order, so {story.title} was added at the end.",
        kind: :warning,
        duration: 0s,
      )
    }

    @opened = none
    Window.scroll_into_view("story-{id}")
  }

  <form on.submit={save()} on.input={@mistake = none}>
    <Entry field={:title} label="Title" text={edit @form.title} mistake={@mistake}/>
    <label>"Caption" <input value={edit @form.caption}/></label>
    <Choices kind={edit @form.kind} picture={edit @form.picture}/>
    <div class="fields">
      <Entry
        field={:talk}
        label={if @is_report { "Introduction" } else { "Length" }}
        text={edit @form.talk}
        mistake={@mistake}
      />
      if @is_report {
        <Entry field={:tape} label="Tape" text={edit @form.tape} mistake={@mistake}/>
        <Entry
          field={:load_time}
          label="Time to load"
          text={edit @form.load_time}
          mistake={@mistake}
        />
      }
    </div>
    <label>
      <input type="checkbox" checked={edit @form.can_drop}/>
      if @is_report { "It can be dropped, with its introduction" } else { "It can be dropped" }
    </label>
    <div>
      <label>
        <input type="checkbox" aria-describedby="stretch-note" checked={edit @form.can_shrink}/>
        if @is_report { "Its introduction can shrink" } else { "It can shrink" }
      </label>
      <small id="stretch-note" class="muted">
        if not @is_report { "This also lets a plan stretch it to twice its length." }
      </small>
    </div>
    if @form.can_shrink {
      <div class="fields">
        <Entry
          field={:shortest_talk}
          label="To no less than"
          text={edit @form.shortest_talk}
          mistake={@mistake}
        />
      </div>
    }
    <Entry
      field={:fixed_start}
      label="Must start at"
      text={edit @form.fixed_start}
      mistake={@mistake}
      placeholder="Any time, or hh:mm:ss on the gallery clock"
    />
    <footer>
      <button type="button" on.click={@opened = none}>"Cancel"</button>
      <button class="primary">"Save"</button>
    </footer>
  </form>
}

view Choices(edit kind: Kind, edit picture: Picture) {
  <div class="fields">
    <label>
      "Kind"
      <select value={edit @kind}>
        for choice in Kind.all { <option value={choice.name}>{choice.label}</option> }
      </select>
    </label>
    <label>
      "Picture"
      <select value={edit @picture}>
        for choice in Picture.all { <option value={choice.name}>{choice.label}</option> }
      </select>
    </label>
    <svg viewBox="0 0 320 180" aria-hidden="true"><Scenery picture={@picture}/></svg>
  </div>
}

view Entry(field: Field, label: Str, edit text: Text, mistake: Mistake?, ...input) {
  <div>
    <label>
      {label}
      <input
        id="field-{field.name}"
        autocomplete="off"
        aria-invalid={mistake?.field == field}
        aria-describedby="mistake-{field.name}"
        value={edit @text}
        ...
      />
    </label>
    if mistake is some(found) and found.field == field {
      <small id="mistake-{field.name}" class="danger" role="alert">{found.message}</small>
    }
  </div>
}
