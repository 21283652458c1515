import ./scenes { free, play_to_look, scene, spot, statue }

fn fates(take hiders: List<Hider>, steps: [(Child, Spot)]) -> List<Fate> {
  var round = scene(hiders)
  play_to_look(edit round, steps)
  round.look(:north).verdicts.map(verdict => verdict.fate)
}

test "a look names everyone who's in the way" {
  expect fates([free(:ada, 0, 6), free(:ben, 3, -3), free(:dev, 0, 4), statue(:gus, 0, 2)], [])
    == [:hidden([:dev, :gus]), :out_of_view, :hidden([:gus])]
}

test "a sidestep betrays the child behind" {
  expect fates([free(:ada, 1, 4), free(:gus, 0, 1)], [(:gus, spot(-1, 0))])
    == [:caught([:gus]), :out_of_view]
}

test "standing firm hides the child behind, even while being caught" {
  expect fates([free(:ada, 1, 4), free(:gus, 0, 1)], []) == [:hidden([:gus]), :caught([])]
}

test "a sidestep betrays nobody who has other cover, or who'd have been seen anyway" {
  away = [(Child.dev, spot(1, 0))]
  expect fates([free(:ada, 0, 4), free(:dev, 0, 1), statue(:gus, 0, 2)], away)[0] == :hidden([:gus])
  expect fates([free(:dev, 0, 1), free(:gus, 0, 4)], away)[1] == :caught([])
}

test "backing away from your own spot isn't betraying yourself" {
  expect fates([free(:ada, 0, 3)], [(:ada, spot(0, 4))]) == [:caught([])]
}
