// A referee with a ruler and a protractor, who shares no code with the game. The floats allow 1e-9
// for a graze, and on this plain no miss comes nearly that close.
import math { pi }
import ./children { Hider }
import ./plain { Spot }
import ./sight { Figure, Pose }
import ./verdicts { Fate }

pub fn blocks(eye: Spot, cover: Figure, target: Figure) -> Bool {
  (x, y) = (F64(cover.spot.east - eye.east), F64(cover.spot.north - eye.north))
  (end_x, end_y) = (F64(target.spot.east - eye.east), F64(target.spot.north - eye.north))
  along = ((x * end_x + y * end_y) / (end_x * end_x + end_y * end_y)).clamp(0.0, 1.0)
  gap = ((x - along * end_x).powi(2) + (y - along * end_y).powi(2)).sqrt()
  cover.girth >= target.girth and gap <= F64(cover.girth) / 10.0 + 1e-9
}

pub fn is_in_view(seeker: Pose, spot: Spot) -> Bool {
  bearing = F64(spot.east - seeker.spot.east).atan2(F64(spot.north - seeker.spot.north))
  off_center = (bearing - F64(Int(seeker.facing)) * pi / 4.0).cos().acos()
  spot != seeker.spot and off_center < 2.0.atan() - 1e-9
}

// What becomes of a free child when the seeker looks.
pub fn fate(seeker: Pose, before_steps: [Hider], hiders: [Hider], child: Hider) -> Fate {
  if not is_in_view(seeker, child.spot) { return :out_of_view }
  [now, before] = [hiders, before_steps].map(lineup => {
    lineup
      .filter(other => other.child != child.child)
      .filter(other => blocks(seeker.spot, figure(other), figure(child)))
      .map(other => other.child)
  }) else panic("there are two lineups")

  if now.is_empty() { :caught(before) } else { :hidden(now) }
}

fn figure(hider: Hider) -> Figure { Figure { spot: hider.spot, girth: hider.child.girth } }
