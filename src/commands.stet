// What the player can type.
import ./children { Child }
import ./plain { Heading, Spot }
import ./round { Refusal }

pub type Role = seeker | hider(Child) | watcher

// A heading to step in, or none to stay put.
pub data Stride { heading: Heading? }

pub fn Stride.from(self, spot: Spot) -> Spot {
  heading = @heading else return spot
  plain.spot_at(spot.east + heading.eastward, spot.north + heading.northward)
    else fail Refusal.off_the_plain
}

// What a hider asks to do with their go.
pub type Command = step(Stride) | free(Child)

pub fn parse_role(words: [Text]) -> Role? {
  [word] = words else return none
  if word == "seeker" { return :seeker }
  if word == "watch" { return :watcher }
  :hider(try Child.from_name(word))
}

fn parse_heading(word: Str) -> Heading? {
  Heading.all.first_where(heading => word == heading.letters or word == heading.name)
}

pub fn parse_stride(words: [Text]) -> Stride? {
  [word] = words else return none
  Stride { heading: if word == "stay" { none } else { try parse_heading(word) } }
}

// Reads a step, or a rescue such as "free ben".
pub fn parse_command(words: [Text]) -> Command? {
  match words {
    ["free", name] => :free(try Child.from_name(name))
    else => :step(try parse_stride(words))
  }
}

// Reads a step and then a look, as in "ne left" or "stay nw". With no look the seeker keeps
// `facing`, and "left" or "right" alone takes no step.
pub fn parse_search(words: [Text], facing: Heading) -> (Stride, Heading)? {
  match words {
    [look] if look is "left" | "right" => (Stride { heading: none }, try parse_look(look, facing))
    [_] => (try parse_stride(words), facing)
    [_, look] => (try parse_stride(words[..1]), try parse_look(look, facing))
    else => none
  }
}

fn parse_look(word: Str, facing: Heading) -> Heading? {
  match word {
    "left" => facing.turned(-1)
    "right" => facing.turned(1)
    "ahead" => facing
    else => parse_heading(word)
  }
}
