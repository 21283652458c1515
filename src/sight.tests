import ./plain { middle }

fn figure(east: Int, north: Int, girth: Girth) -> Figure {
  Figure { spot: Spot { east, north }, girth }
}

test "a child in front hides one who's no larger" {
  expect hides(middle, figure(0, 2, 5), figure(0, 6, each(4, 5)))
  expect not hides(middle, figure(0, 2, 5), figure(0, 6, 6))
}

test "a child who's behind the seeker or the target is no cover" {
  expect not hides(middle, figure(0, each(-1, 4), 9), figure(0, 3, 1))
}

test "a line that grazes a shoulder is blocked, in every direction" {
  // The line to (3, 4) passes exactly 0.6 paces from (0, 1).
  east = each(1, -1)
  north = each(1, -1)
  (cover, target) = each(((0, 1), (3, 4)), ((1, 0), (4, 3)))
  child = figure(east * target.0, north * target.1, 3)
  expect hides(middle, figure(east * cover.0, north * cover.1, 6), child)
  expect not hides(middle, figure(east * cover.0, north * cover.1, 5), child)
}

test "the edge of the view is outside it" {
  pose = Pose { spot: middle, facing: :north }
  expect pose.has_in_view(Spot { east: each(-7, 0, 7), north: 4 })
  expect not pose.has_in_view(Spot { east: each(-8, 8), north: 4 })
  expect not pose.has_in_view(Spot { east: 0, north: each(0, -4) })
}

// Measures from the cover to the closest point of the line, in floats. A graze is within 1e-9, and
// on this plain no miss comes nearly that close.
fn model_hides(eye: Spot, cover: Figure, target: Figure) -> Bool {
  (x, y) = (F64(cover.spot.east - eye.east), F64(cover.spot.north - eye.north))
  (end_x, end_y) = (F64(target.spot.east - eye.east), F64(target.spot.north - eye.north))
  along = ((x * end_x + y * end_y) / (end_x * end_x + end_y * end_y)).clamp(0.0, 1.0)
  gap = ((x - along * end_x).powi(2) + (y - along * end_y).powi(2)).sqrt()
  cover.girth >= target.girth and gap <= F64(cover.girth) / 10.0 + 1e-9
}

test "cover matches a ruler, at every spot" (eye: Spot, cover: Figure, girth: Girth) {
  if cover.spot == eye { return }
  for spot in plain.spots {
    if spot == eye or spot == cover.spot { continue }
    target = Figure { spot, girth }
    expect hides(eye, cover, target) == model_hides(eye, cover, target)
  }
}
