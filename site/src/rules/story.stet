// A story is one entry in a running order.
import json { Json }
import ./timecode { Length }

pub table Kind | label: Str       | tag: Str {
  presenter    | "Presenter read" | "Read"
  report       | "Taped report"   | "Tape"
  interview    | "Live segment"   | "Live"
}

pub Kind is Json

// The drawing that stands in for a story's pictures on the monitors.
pub table Picture | label: Str {
  globe           | "Globe"
  city            | "City"
  parliament      | "Parliament"
  coast           | "Coast"
  countryside     | "Countryside"
  markets         | "Markets"
  space           | "Space"
  stadium         | "Stadium"
  weather         | "Weather map"
}

pub Picture is Json

// Every story begins with someone talking, and only talk can be shortened or overrun. A report's
// talk is its introduction, which its tape follows. They're one story, so nothing can drop or move
// one without the other.
pub data Story {
  key id: Int,
  kind: Kind,
  title: Text,
  caption: Text = "",
  picture: Picture = :globe,
  talk: Length,
  // This equals `talk` if the story can't shrink.
  shortest_talk: Length,
  tape: Length = 0,
  // How long a channel takes to load the tape.
  load_time: Length = 0,
  can_drop: Bool = false,
  // If its start is fixed, this is how long before the hour that is.
  fixed_before_hour: Length? = none,
}
  where shortest_talk <= talk
    and (fixed_before_hour is none or not can_drop)
    and if kind == :report { tape > 0 } else { shortest_talk > 0 and tape == 0 }

pub Story is Json

pub fn Story.length(self) -> Int { @talk + @tape }

pub fn Story.can_shrink(self) -> Bool { @shortest_talk < @talk }
