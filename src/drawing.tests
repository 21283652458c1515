import ./plain { middle }
import ./scenes { free, statue }

test "the map has the view, the children and their cover" {
  hiders = [free(:ada, 0, 5), free(:dev, 4, 4), free(:finn, -9, -1), statue(:gus, 0, 3)]
  picture = Picture { ..overview(Pose { spot: middle, facing: :north }, hiders), player: :finn }
  expect picture.lines()[..10].join("\n") == """
    +---------------------------------------+
    | . . . . . . . # # # # # . . . + + + . |
    | . . . . . . . . # # # . . . + + + . . |
    | . . . . . . . . # A # . . . + + . . . |
    |     . . . . . . # # # . . D . . .     |
    |         . . . . . g . . . . .         |
    |             . . . . . . .             |
    |                 . . .                 |
    |                   @                   |
    |[F]                                    |
    """
}
