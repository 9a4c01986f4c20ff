// What a monitor shows for each kind of shot.
import ../rules/playout { Shot }
import ../rules/story { Picture, Story }
import ./scenery { Scenery }

table Face  | skin: Literal | hair: Literal | jacket: Literal | has_long_hair: Bool {
  anchor    | "#c98d64"     | "#261a1c"     | "#d9404c"       | true
  in_green  | "#e2ab80"     | "#8a4420"     | "#2f7d6d"       | false
  in_navy   | "#f0c4a4"     | "#c5c8ce"     | "#26365c"       | false
  in_purple | "#a8714c"     | "#1d1a20"     | "#6a4c9c"       | false
  in_yellow | "#80513a"     | "#15110f"     | "#f2b52e"       | true
}

// A story always has the same guest, who is anyone but the anchor.
fn guest_of(story: Story) -> Face { Face.all[1 + story.id.floor_mod(Face.all.size - 1)] }

pub view ShotPicture(shot: Shot) {
  live story = shot.story

  if shot.phase == :hold {
    <Card title="Please stand by" detail="The programme continues shortly" has_bars/>
  } else if shot.phase == :wait {
    <Card title="Please stand by" detail="The tape is still loading" has_bars/>
  } else {
    <svg viewBox="0 0 320 180" aria-hidden="true">
      if shot.phase == :tape {
        <Scenery picture={@story.picture}/>
      } else if @story.kind == :interview {
        <Scenery picture={@story.picture}/>
        <Person face={guest_of(@story)} x={70}/>
      } else {
        <Studio picture={@story.picture}/>
      }
    </svg>
    if @story.kind == :interview { <span class="live-bug">"Live"</span> }
    <div class="lower-third">
      <strong>{@story.title}</strong>
      if not @story.caption.is_empty() { <span>{@story.caption}</span> }
    </div>
  }
}

// A full-screen caption, over colour bars or the programme's titles.
pub view Card(title: Str, detail: Str, has_bars: Bool = false) {
  if not has_bars {
    <svg viewBox="0 0 320 180" aria-hidden="true"><Scenery picture={:globe}/></svg>
  }
  <div class="caption-card" class.bars={has_bars}>
    <p><strong>{title}</strong><span>{detail}</span></p>
  </div>
}

view Studio(picture: Picture) {
  <rect width="320" height="180" fill="#0f2250"/>
  <path d="M0 70h320" stroke="#17306b" stroke-width="140" stroke-dasharray="30 10"/>
  <path d="M0 122q160 16 320 0" fill="none" stroke="#e2434e" stroke-width="3"/>
  <rect x="158" y="20" width="148" height="85" rx="2" fill="#dfe8ff"/>
  <svg x="160" y="22" width="144" height="81" viewBox="0 0 320 180">
    <Scenery picture={picture}/>
  </svg>
  <Person face={:anchor} x={86}/>
  <path d="M0 160q160-22 320 0v20H0z" fill="#c5d2ec"/>
}

view Person(face: Face, x: Int) {
  <g transform="translate({x} 64)">
    if face.has_long_hair {
      <path d="M-25 32V-4a25 27 0 0 1 50 0v36z" fill={face.hair}/>
    }
    <path d="M-50 120l4-66q2-14 34-22h24q32 8 34 22l4 66z" fill={face.jacket}/>
    <path d="M-13 32L0 76l13-44z" fill="#f7f4ee"/>
    <path d="M-7 16v17L0 44l7-11V16z" fill={face.skin}/>
    <ellipse rx="19" ry="24" fill={face.skin}/>
    <path d="M-20 2q-5-31 20-30t20 30q-2-14-12-17q-12 9-24 6z" fill={face.hair}/>
    <path d="M-7 0v1M7 0v1" stroke="#1c1618" stroke-width="4" stroke-linecap="round"/>
    <path class="talk" d="M-6 12h12a6 5 0 0 1-12 0" fill="#5e1f26"/>
  </g>
}
