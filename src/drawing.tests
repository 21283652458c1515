import ./plain { middle }
import ./referee
import ./round
import ./scenes { free, spot, statue }

test "the map has the view, the children and their cover" {
  hiders = [free(:ada, 0, 5), free(:dev, 4, 4), free(:finn, -9, -1), statue(:gus, 0, 3)]
  picture = Picture { ..overview(Pose { spot: middle, facing: :north }, hiders), player: :finn }
  expect picture.lines()[..10].join("\n") == """
    +---------------------------------------+
    | . . . . . . . # # # # # . . . + + + . |
    | . . . . . . . . # # # . . . + + + . . |
    | . . . . . . . . # A # . . . + + . . . |
    |     . . . . . . # # # . . D . . .     |
    |         . . . . . g . . . . .         |
    |             . . . . . . .             |
    |                 . . .                 |
    |                   @                   |
    |[F]                                    |
    """
}

test "only a larger child is drawn as cover" {
  (cover, measure, is_caught) = (each(Child.all), each(Child.all), each(false, true))
  hiders = [Hider { child: cover, spot: spot(0, 2), is_caught }]
  picture = Picture { ..overview(Pose { spot: middle, facing: :north }, hiders), measure }
  expected = if Int(cover) <= Int(measure) { "." } else if is_caught { "#" } else { "+" }
  expect picture.symbol(spot(0, 4)) == expected
}

test "every map matches the referee's" (
  seeker: Pose,
  places: [(Spot, Bool); 7],
  measure: Child,
  player: Child?,
  has_looked: Bool,
) {
  var hiders = List<Hider>()
  for at, (place, is_caught) in places {
    if place == seeker.spot or hiders.any(hider => hider.spot == place) { continue }
    hiders.push(Hider { child: Child.all[at], spot: place, is_caught })
  }

  looks: List<Pose> = if has_looked { [seeker] } else { round.looks(seeker) }
  expect Picture { eye: seeker.spot, looks, hiders, measure, player }.lines()
    == referee.map(seeker.spot, looks, hiders, measure, player)
}
