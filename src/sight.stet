// Who can be seen from where. It's all in whole numbers, so rounding never decides a close call.
//
// A sight line runs from the seeker's spot to the middle of a child. A tie goes to the hider: a
// line that only grazes a shoulder is blocked, and the very edge of the view is outside it.
part proofs/sight

import ./plain { Heading, Offset, Spot }

// Seen from above, a child is a disc. This is its radius, in tenths of a pace.
pub type Girth = Int where 1 <= it <= 9

pub data Figure { spot: Spot, girth: Girth }

// Where the seeker stands, and which way they face.
pub data Pose { spot: Spot, facing: Heading }

// The view widens by two paces on each side for every pace ahead, which is about 127 degrees. It
// reaches across the whole plain.
pub fn Pose.has_in_view(self, target: Spot) -> Bool {
  claim result == is_in_wedge(@facing, target.east - @spot.east, target.north - @spot.north)

  ahead = @facing.offset()
  line = @spot.offset_to(target)
  ahead.cross(line).abs() < 2 * ahead.dot(line)
}

spec fn is_in_wedge(facing: Heading, east: Int, north: Int) -> Bool {
  match facing {
    :north => east.abs() < 2 * north
    :south => east.abs() < -2 * north
    :east => north.abs() < 2 * east
    :west => north.abs() < -2 * east
    :northeast => (east - north).abs() < 2 * (east + north)
    :southeast => (east + north).abs() < 2 * (east - north)
    :southwest => (east - north).abs() < -2 * (east + north)
    :northwest => (east + north).abs() < 2 * (north - east)
  }
}

// Whether `cover` blocks the sight line from `eye` to `target`.
pub fn hides(eye: Spot, cover: Figure, target: Figure) -> Bool {
  claim if cover.girth < target.girth { not result }

  cover.girth >= target.girth
    and is_in_the_way(eye.offset_to(cover.spot), cover.girth, eye.offset_to(target.spot))
}

// Whether a disc is nearer than the end of a line, and touches it. Both are measured from the eye.
fn is_in_the_way(disc: Offset, girth: Girth, line: Offset) -> Bool {
  // The disc's middle is cross / length paces from the line. Squaring avoids the root.
  aside = 10 * disc.cross(line)
  disc.dot(line) > 0
    and disc.length_squared() < line.length_squared()
    and aside * aside <= girth * girth * line.length_squared()
}

pub proof fn two_children_never_hide_each_other(eye: Spot, one: Figure, other: Figure) {
  claim not (hides(eye, one, other) and hides(eye, other, one))
}

// The squared distance from the disc's middle to the point that's `part / whole` of the way along
// the line, multiplied by `whole` squared.
spec fn gap_squared(disc: Offset, line: Offset, part: Int, whole: Int) -> Int {
  east = part * line.east - whole * disc.east
  north = part * line.north - whole * disc.north
  east * east + north * north
}

// Whether that point is on or in the disc.
spec fn touches_at(disc: Offset, girth: Int, line: Offset, part: Int, whole: Int) -> Bool {
  100 * gap_squared(disc, line, part, whole) <= girth * girth * whole * whole
}

// A line that's called blocked has a point, between its ends, that touches the cover.
pub proof fn a_blocked_line_touches_its_cover(eye: Spot, cover: Figure, target: Figure) {
  require hides(eye, cover, target)

  spec disc = eye.offset_to(cover.spot)
  spec line = eye.offset_to(target.spot)
  claim 0 < disc.dot(line) < line.length_squared()
  claim touches_at(disc, cover.girth, line, disc.dot(line), line.length_squared())

  closest_point_touches(disc, cover.girth, line)
}

// If any point of the line so much as grazes a nearer child who's big enough, the line is blocked.
pub proof fn any_touch_blocks(eye: Spot, cover: Figure, target: Figure, part: Int, whole: Int) {
  spec disc = eye.offset_to(cover.spot)
  spec line = eye.offset_to(target.spot)

  require cover.girth >= target.girth
  require 0 < disc.length_squared() < line.length_squared()
  require 0 < part <= whole and touches_at(disc, cover.girth, line, part, whole)

  claim hides(eye, cover, target)

  split_gap(disc, line, part, whole)
  touch_is_ahead(
    gap_squared(disc, line, part, whole),
    cover.girth,
    disc.length_squared(),
    line.length_squared(),
    disc.dot(line),
    part,
    whole,
  )
  touch_is_close(
    gap_squared(disc, line, part, whole),
    cover.girth,
    line.length_squared(),
    disc.cross(line),
    whole,
  )
}
