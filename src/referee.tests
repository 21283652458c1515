// A referee with a ruler and a protractor, who shares no code with the game. The floats allow 1e-9
// for a graze, and on this plain no miss comes nearly that close.
import math { pi }
import ./children { Child, Hider }
import ./plain { Spot }
import ./sight { Figure, Pose }
import ./verdicts { Fate }

pub fn blocks(eye: Spot, cover: Figure, target: Figure) -> Bool {
  (x, y) = (F64(cover.spot.east - eye.east), F64(cover.spot.north - eye.north))
  (end_x, end_y) = (F64(target.spot.east - eye.east), F64(target.spot.north - eye.north))
  along = ((x * end_x + y * end_y) / (end_x * end_x + end_y * end_y)).clamp(0.0, 1.0)
  gap = ((x - along * end_x).powi(2) + (y - along * end_y).powi(2)).sqrt()
  cover.girth >= target.girth and gap <= F64(cover.girth) / 10.0 + 1e-9
}

pub fn is_in_view(seeker: Pose, spot: Spot) -> Bool {
  bearing = F64(spot.east - seeker.spot.east).atan2(F64(spot.north - seeker.spot.north))
  off_center = (bearing - F64(Int(seeker.facing)) * pi / 4.0).cos().acos()
  spot != seeker.spot and off_center < 2.0.atan() - 1e-9
}

// Those who'd hide `child` at `spot`. Only a larger child is cover, and the names run from small to
// large.
pub fn covers(eye: Spot, hiders: [Hider], child: Child, spot: Spot) -> List<Hider> {
  hiders.filter(other => {
    other.child.title > child.title
      and blocks(eye, figure(other.child, other.spot), figure(child, spot))
  })
}

fn figure(child: Child, spot: Spot) -> Figure { Figure { spot, girth: 3 + Int(child) } }

// What becomes of a free child when the seeker looks.
pub fn fate(seeker: Pose, before_steps: [Hider], hiders: [Hider], hider: Hider) -> Fate {
  if not is_in_view(seeker, hider.spot) { return :out_of_view }
  [now, before] = [hiders, before_steps].map(lineup => {
    covers(seeker.spot, lineup, hider.child, hider.spot).map(other => other.child)
  }) else panic("there are two lineups")

  if now.is_empty() { :caught(before) } else { :hidden(now) }
}

pub fn is_seen(seeker: Pose, hiders: [Hider], hider: Hider) -> Bool {
  fate(seeker, [], hiders, hider) is :caught(_)
}

pub fn can_try_to_free(rescuer: Hider, captive: Hider) -> Bool {
  (x, y) = (captive.spot.east - rescuer.spot.east, captive.spot.north - rescuer.spot.north)
  not rescuer.is_caught and captive.is_caught and x * x + y * y <= 2
}

pub fn spoils_rescue(seeker: Pose, hiders: [Hider], rescuer: Hider, captive: Hider) -> Bool {
  [rescuer, captive].any(hider => is_seen(seeker, hiders, hider))
}

// The map as it should be drawn, with the cover that `measure` would have.
pub fn map(
  eye: Spot,
  looks: [Pose],
  hiders: [Hider],
  measure: Child,
  player: Child?,
) -> List<Text> {
  var rows = List.filled(15, "|{" ".repeat(39)}|".into_bytes())
  for spot in plain.spots {
    edit row = rows[7 - spot.north]
    column = 20 + 2 * spot.east
    if hiders.first_where(hider => hider.spot == spot) is some(hider) {
      row[column] = if hider.is_caught { hider.child.name[0] } else { hider.child.title[0] }
      if player == hider.child { (row[column - 1], row[column + 1]) = ('[', ']') }
    } else {
      row[column] = if spot == eye { '@' } else { ground(eye, looks, hiders, measure, spot) }
    }
  }

  edge: List<Text> = ["+{"-".repeat(39)}+"]
  edge + rows.map(row => row.utf8_lossy()) + edge
}

fn ground(eye: Spot, looks: [Pose], hiders: [Hider], measure: Child, spot: Spot) -> u8 {
  watching = looks.count(look => is_in_view(look, spot))
  if watching == 0 { return ' ' }
  in_the_way = covers(eye, hiders, measure, spot)
  if in_the_way.is_empty() {
    return if watching == 1 { '.' } else { ':' }
  }

  if in_the_way.any(hider => hider.is_caught) { '#' } else { '+' }
}
