// The class that colours a time over or under.
pub fn tone(over: Int) -> Literal {
  if over > 0 { "over" } else if over < 0 { "under" } else { "on-time" }
}
