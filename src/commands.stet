// What the player can type.
import ./children { Child }
import ./plain { Heading, Spot }

pub type Role = hider(Child) | watcher

// A heading to step in, or none to stay put.
pub data Stride { heading: Heading? }

// Returns none if that's off the plain.
pub fn Stride.from(self, spot: Spot) -> Spot? {
  heading = @heading else return spot
  plain.spot_at(spot.east + heading.eastward, spot.north + heading.northward)
}

pub fn parse_role(words: [Text]) -> Role? {
  [word] = words else return none
  if word == "watch" { return :watcher }
  :hider(try Child.from_name(word))
}

fn parse_heading(word: Str) -> Heading? {
  Heading.all.first_where(heading => word == heading.letters or word == heading.name)
}

pub fn parse_stride(words: [Text]) -> Stride? {
  [word] = words else return none
  Stride { heading: if word == "stay" { none } else { try parse_heading(word) } }
}
