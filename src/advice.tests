import random
import ./children { Hider }
import ./commands { parse_stride }
import ./drawing { overview }
import ./plain { middle }
import ./round { looks }
import ./scenes { Places, crowd, free, placed, play_to_go, scene, spot, statue, take_goes }
import ./scores { points_from }
import ./sight { Pose, hides }

test "the advice covers each step" {
  var round = scene([free(:ada, 2, 7), free(:dev, 2, 6), statue(:gus, 0, 4)])
  play_to_go(edit round, :dev)
  expect describe_steps(round, 1) == [
    "n    -",
    "ne   +0  risk 2/3, exposes A",
    "e    +0  risk 2/3, exposes A",
    "se   +1  risk 2/3, exposes A",
    "s    +1  risk 2/3",
    "sw   +2  behind G",
    "w    +0  behind G, exposes A",
    "nw   +0  behind G, exposes A",
    "stay +0  risk 2/3",
  ]
}

test "straight ahead there's no escape, and straight behind no danger" {
  (north, expected) = each((3, "stay seen for sure"), (-3, "stay +3  out of view"))
  var round = scene([free(:ada, 0, north)])
  play_to_go(edit round, :ada)
  expect describe_steps(round, 0).last() == expected
}

// Takes the step while nobody else moves, and returns what it scores at each look that misses it.
fn scored_by_step(take round: Round, child: Child, to: Spot) -> List<Int> {
  take_goes(edit round, [(child, to)])

  var scored = List<Int>()
  for look in looks(round.seeker) {
    var after = copy round
    for verdict in after.look(look.facing).verdicts {
      if verdict.child == child and verdict.fate is not :caught(_) {
        scored.push(points_from(verdict, child))
      }
    }
  }

  scored
}

test "the points that are shown for a step are the least that it scores, if the hider stays free" (
  facing: Heading,
  places: Places,
) {
  var round = crowd(facing, placed(places))
  while round.stage is :step(at) {
    hider = round.hiders[at]
    for line in describe_steps(round, at) {
      [word, points, ..] = line.words().list() else panic("a line has a step and its advice")
      if points == "-" { continue }
      to = (parse_stride([word]) else panic("advice is for a step")).from(hider.spot)
      expect points.to_int() == scored_by_step(round, hider.child, to).min()
    }

    round.step(hider.spot)
  }
}

// The advice is longest for a child who's next to the seeker, with all the smaller ones behind
// them.
test "the advice fits beside the map in 80 columns, however many it names" (
  facing: Heading,
  side: Heading,
  seed: Int,
) {
  var rng = random.new(seed)
  for player in Child.all {
    front = player.at(spot(side.eastward, side.northward))
    behind = plain.spots.filter(place => hides(middle, front, Child.ada.at(place)))
    var round = crowd(facing, Child.all.map(child => {
      places = if child.girth < player.girth { behind } else { middle.within(2) }
      place = rng.choice(places) else panic("even Ada has a shadow")
      Hider { child, spot: if child == player { front.spot } else { place } }
    }))

    while round.stage is :step(at) {
      shown = overview(round.seeker, round.hiders).beside(describe_steps(round, at))
      for line in shown.lines() { expect line.size <= 80 }
      round.step(round.hiders[at].spot)
    }
  }
}
