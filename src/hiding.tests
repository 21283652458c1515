import ./scenes { free, scene, spot, statue }

// The step that the hider at `at` chooses, once those before them have stood still.
fn chosen(take hiders: List<Hider>, at: Size, temper: Temper) -> Spot {
  var round = scene(hiders), rng = random.new(each(1..4))
  round.walk(round.seeker.spot)
  while round.stage is :step(next) and next < at { round.step(round.hiders[next].spot) }
  choose_step(round, at, temper, edit rng)
}

test "a hider in the open steps behind a caught child" {
  gus = statue(:gus, 0, 3)
  to = chosen([free(:ada, 2, 4), gus], 0, each(Temper.all))
  expect hides(plain.middle, gus.figure(), Child.ada.at(to))
}

test "a hider doesn't count on a smaller child" {
  dev = Child.dev.at(spot(0, 4))
  expect chance_of_cover(plain.middle, [statue(:ada, 0, 3)], dev) == 0.0
  expect chance_of_cover(plain.middle, [statue(:gus, 0, 3)], dev) == 1.0
}

test "a hider who's safe behind the seeker's back creeps closer" {
  expect chosen([free(:ada, 0, -4)], 0, each(Temper.all)).north == -4 + hider_paces
}

test "a sly child sidesteps, and a loyal one stands by the child behind" {
  // Gus has no cover and can't get out of view, so all that he can change is Ada's fate.
  line = [free(:ada, 2, 7), free(:gus, 2, 6)]
  (temper, is_cover) = each((Temper.sly, false), (Temper.loyal, true))
  expect hides(plain.middle, Child.gus.at(chosen(line, 1, temper)), line[0].figure()) == is_cover
}

// Ada's move, as she goes first.
fn first_move(take hiders: List<Hider>, temper: Temper) -> Move {
  var round = scene(hiders), rng = random.new(each(1..4))
  round.walk(round.seeker.spot)
  choose_move(round, 0, temper, edit rng)
}

test "any child frees one who's beside them, if no look can spoil it" {
  expect first_move([free(:ada, 0, -1), statue(:gus, 0, -2)], each(Temper.all)) == :free(:gus)
}

test "only a loyal child tries a rescue that a look may spoil, and nobody a hopeless one" {
  temper = each(Temper.all)
  move = first_move([free(:ada, 1, -1), statue(:gus, 1, 0)], temper)
  expect (move == :free(:gus)) == (temper == :loyal)
  expect first_move([free(:ada, 0, 3), statue(:gus, 0, 2)], temper) is :step(_)
}

test "a loyal child gives up creeping to reach a caught one" {
  hiders = [statue(:ada, 0, -5), free(:gus, 0, -3)]
  expect chosen(hiders, 1, :loyal).north == -4
  expect chosen(hiders, 1, each(:timid, :bold, :sly)).north == -2
}
