import ./plain { middle }
import ./referee

fn figure(east: Int, north: Int, girth: Girth) -> Figure {
  Figure { spot: Spot { east, north }, girth }
}

test "a child in front hides one who's no larger" {
  expect hides(middle, figure(0, 2, 5), figure(0, 6, each(4, 5)))
  expect not hides(middle, figure(0, 2, 5), figure(0, 6, 6))
}

test "a child who's behind the seeker or the target is no cover" {
  expect not hides(middle, figure(0, each(-1, 4), 9), figure(0, 3, 1))
}

test "a line that grazes a shoulder is blocked, in every direction" {
  // The line to (3, 4) passes exactly 0.6 paces from (0, 1).
  east = each(1, -1)
  north = each(1, -1)
  (cover, target) = each(((0, 1), (3, 4)), ((1, 0), (4, 3)))
  child = figure(east * target.0, north * target.1, 3)
  expect hides(middle, figure(east * cover.0, north * cover.1, 6), child)
  expect not hides(middle, figure(east * cover.0, north * cover.1, 5), child)
}

test "the edge of the view is outside it" {
  pose = Pose { spot: middle, facing: :north }
  expect pose.has_in_view(Spot { east: each(-7, 0, 7), north: 4 })
  expect not pose.has_in_view(Spot { east: each(-8, 8), north: 4 })
  expect not pose.has_in_view(Spot { east: 0, north: each(0, -4) })
}

test "cover matches a ruler, at every spot" (eye: Spot, cover: Figure, girth: Girth) {
  if cover.spot == eye { return }
  for spot in plain.spots {
    if spot == eye or spot == cover.spot { continue }
    target = Figure { spot, girth }
    expect hides(eye, cover, target) == referee.blocks(eye, cover, target)
  }
}

test "the view matches a protractor, at every spot" (pose: Pose) {
  for spot in plain.spots {
    expect pose.has_in_view(spot) == referee.is_in_view(pose, spot)
  }
}
