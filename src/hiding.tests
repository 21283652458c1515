import ./scenes { free, scene, spot, statue }

// The step that the hider at `at` chooses, once those before them have stood still.
fn chosen(take hiders: List<Hider>, at: Size, temper: Temper) -> Spot {
  var round = scene(hiders), rng = random.new(each(1..4))
  round.walk(round.seeker.spot)
  while round.stage is :step(next) and next < at { round.step(round.hiders[next].spot) }
  choose_step(round, at, temper, edit rng)
}

test "a hider in the open steps behind a caught child" {
  gus = statue(:gus, 0, 3)
  to = chosen([free(:ada, 2, 4), gus], 0, each(Temper.all))
  expect hides(plain.middle, gus.figure(), Child.ada.at(to))
}

test "a hider doesn't count on a smaller child" {
  dev = Child.dev.at(spot(0, 4))
  expect chance_of_cover(plain.middle, [statue(:ada, 0, 3)], dev) == 0.0
  expect chance_of_cover(plain.middle, [statue(:gus, 0, 3)], dev) == 1.0
}

test "a hider who's safe behind the seeker's back creeps closer" {
  expect chosen([free(:ada, 0, -4)], 0, each(Temper.all)).north == -4 + hider_paces
}

test "a sly child sidesteps, and a loyal one stands by the child behind" {
  // Gus has no cover and can't get out of view, so all that he can change is Ada's fate.
  line = [free(:ada, 2, 7), free(:gus, 2, 6)]
  (temper, is_cover) = each((Temper.sly, false), (Temper.loyal, true))
  expect hides(plain.middle, Child.gus.at(chosen(line, 1, temper)), line[0].figure()) == is_cover
}
