// The algebra behind the claims about sight lines.
part of sight

// The law of cosines, and Pythagoras' theorem along and across the line.
proof fn split_gap(disc: Offset, line: Offset, part: Int, whole: Int) {
  spec gap = gap_squared(disc, line, part, whole)
  spec length = line.length_squared()
  spec along = part * length - whole * disc.dot(line)
  claim gap
    == part * part * length
      - 2 * part * whole * disc.dot(line)
      + whole * whole * disc.length_squared()
  claim gap * length >= whole * whole * disc.cross(line) * disc.cross(line)

  prove gap * length == along * along + whole * whole * disc.cross(line) * disc.cross(line)
}

proof fn closest_point_touches(disc: Offset, girth: Girth, line: Offset) {
  require is_in_the_way(disc, girth, line)

  spec length = line.length_squared()
  claim touches_at(disc, girth, line, disc.dot(line), length)
}

proof fn touch_is_ahead(
  gap: Int,
  girth: Girth,
  distance: Int,
  length: Int,
  dot: Int,
  part: Int,
  whole: Int,
) {
  require distance > 0 and length > 0 and part > 0 and whole > 0
  require gap == part * part * length - 2 * part * whole * dot + whole * whole * distance
  require 100 * gap <= girth * girth * whole * whole

  claim dot > 0
}

proof fn touch_is_close(gap: Int, girth: Int, length: Int, cross: Int, whole: Int) {
  require length > 0 and whole > 0
  require gap * length >= whole * whole * cross * cross
  require 100 * gap <= girth * girth * whole * whole

  claim 100 * cross * cross <= girth * girth * length
}
