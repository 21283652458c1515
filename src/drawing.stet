// The plain as lines of text, with north at the top.
import ./children { Child, Hider }
import ./plain { Spot, half_height, half_width }
import ./round { looks }
import ./sight { Pose, hides }
import ./verdicts { is_covered }

pub data Picture {
  eye: Spot,
  looks: List<Pose>,  // The ways that the seeker is facing, or may be about to.
  hiders: List<Hider>,
  measure: Child,  // Cover is drawn where it would hide this child.
  player: Child? = none,
}

// Everything that's there, with the cover that the smallest free child has.
pub fn overview(seeker: Pose, hiders: [Hider]) -> Picture {
  measure = hiders.first_where(hider => not hider.is_caught)?.child else Child.ada
  Picture { eye: seeker.spot, looks: [seeker], hiders, measure }
}

// What a human seeker is shown.
pub fn seeker_view(seeker: Pose, hiders: [Hider]) -> Picture {
  claim every hider in result.hiders { hider.is_caught }

  Picture { ..overview(seeker, hiders), hiders: hiders.filter(hider => hider.is_caught) }
}

// What a human hider is shown before their step: every look that may come, and their own cover.
pub fn hider_view(seeker: Pose, hiders: [Hider], player: Child) -> Picture {
  Picture { eye: seeker.spot, looks: looks(seeker), hiders, measure: player, player }
}

pub fn Picture.lines(self) -> List<Text> {
  edge = "+{"-".repeat(4 * half_width + 3)}+"
  var lines: List<Text> = [edge]
  for north in reverse -half_height..half_height + 1 { lines.push("|{@row(north)}|") }
  lines + [edge]
}

// A spot is two columns wide, so that the plain looks about square.
fn Picture.row(self, north: plain.North) -> Text {
  var row = "", gap = " "
  for east in -half_width..=half_width {
    spot = Spot { east, north }
    is_player = @hiders.any(hider => hider.spot == spot and @player == hider.child)
    row.add("{if is_player { "[" } else { gap }}{@symbol(spot)}")
    gap = if is_player { "]" } else { " " }
  }

  row + gap
}

fn Picture.symbol(self, spot: Spot) -> Text {
  if spot == @eye { return "@" }
  if @hiders.first_where(hider => hider.spot == spot) is some(hider) {
    initial = hider.child.initial()
    return if hider.is_caught { initial.lower_ascii() } else { initial }
  }

  @ground(spot)
}

// The symbol for a spot where nobody stands.
fn Picture.ground(self, spot: Spot) -> Str {
  // Ground in view is marked as cover exactly where a larger child blocks the line to it.
  spec is_watched = any look in @looks { look.has_in_view(spot) }
  claim (result == "#" or result == "+")
    == (is_watched and any hider in @hiders { @is_cover_at(hider, spot) })
  claim (result == "#")
    == (is_watched and any hider in @hiders { hider.is_caught and @is_cover_at(hider, spot) })

  watching = @looks.count(look => look.has_in_view(spot))
  if watching == 0 { return " " }
  target = @measure.at(spot)
  others = @hiders.filter(hider => hider.child != @measure)
  if is_covered(@eye, others.filter(hider => hider.is_caught), target) { return "#" }
  if is_covered(@eye, others, target) { return "+" }
  if watching == 1 { "." } else { ":" }
}

spec fn Picture.is_cover_at(self, hider: Hider, spot: Spot) -> Bool {
  hider.child.girth > @measure.girth and hides(@eye, hider.figure(), @measure.at(spot))
}

// Sets `notes` to the right of the map.
pub fn Picture.beside(self, notes: [Text]) -> Text {
  var lines = @lines()
  for at, note in notes {
    if not note.is_empty() { lines[at].add("  {note}") }
  }

  lines.join("\n")
}

// What the map's symbols mean.
pub fn Picture.key(self) -> List<Text> {
  var key: List<Text> = [
    "@ seeker, A free, a caught",
    if @looks.size == 1 { ". in view" } else { ". in one look, : in more" },
    "# caught cover for {@measure.title}",
  ]
  if @hiders.any(hider => not hider.is_caught) { key.push("+ cover that can still move") }
  key
}
