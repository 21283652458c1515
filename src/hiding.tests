import ./plain { Heading }
import ./referee
import ./round { round_at }
import ./scenes { free, play_to_go, position_of, scene, spot, statue }
import ./sight { Pose, hides }
import ./verdicts { Fate }

// It's `child`'s go. The seeker has walked to `eye`, and those before `child` have stood still.
data Go {
  turn: Int = 1,
  eye: Spot = plain.middle,
  facing: Heading = :north,
  hiders: List<Hider>,
  child: Child,
}

fn Go.at(self) -> Size { position_of(@child, @hiders) }

fn Go.round(self) -> Round {
  var round = round_at(@turn, Pose { spot: @eye, facing: @facing }, @hiders)
  play_to_go(edit round, @child)
  round
}

// Each move that the child makes, over many draws of their luck.
fn Go.moves(self, temper: Temper, draws: Int = 100) -> List<Move> {
  round = @round()
  var moves = List<Move>()
  for seed in 1..=draws {
    var rng = random.new(seed)
    _ = moves.push_unique(choose_move(round, @at(), temper, edit rng))
  }

  moves
}

fn step(east: Int, north: Int) -> Move { :step(spot(east, north)) }

test "a hider in the open steps behind a caught child" {
  gus = statue(:gus, 0, 3)
  go = Go { hiders: [free(:ada, 2, 4), gus], child: :ada }
  for move in go.moves(each(Temper.all)) {
    expect move is :step(to) and hides(plain.middle, gus.figure(), Child.ada.at(to))
  }
}

test "a hider doesn't count on a smaller child" {
  (dev, ada, gus) = (free(:dev, 0, 4), statue(:ada, 0, 3), statue(:gus, 0, 3))
  expect chance_of_cover(forecast_step(scene([ada, dev]), 1, dev.spot)) == 0.0
  expect chance_of_cover(forecast_step(scene([dev, gus]), 0, dev.spot)) == 1.0
}

test "a hider who's safe behind the seeker's back creeps closer" {
  go = Go { hiders: [free(:ada, 0, -4)], child: :ada }
  for move in go.moves(each(Temper.all)) {
    expect move is :step(to) and to.north == -4 + hider_paces
  }
}

test "a sly child sidesteps, and a loyal one stands by the child behind" {
  // Gus has no cover and can't get out of view, so all that he can change is Ada's fate.
  ada = free(:ada, 2, 7)
  go = Go { hiders: [ada, free(:gus, 2, 6)], child: :gus }
  (temper, is_cover) = each((Temper.sly, false), (Temper.loyal, true))
  for move in go.moves(temper) {
    expect move is :step(to) and hides(plain.middle, Child.gus.at(to), ada.figure()) == is_cover
  }
}

test "any child frees one who's beside them, if no look can spoil it" {
  go = Go { hiders: [free(:ada, 0, -1), statue(:gus, 0, -2)], child: :ada }
  expect go.moves(each(Temper.all)) == [:free(:gus)]
}

test "only a loyal child tries a rescue that a look may spoil, and nobody a hopeless one" {
  temper = each(Temper.all)
  risky = Go { hiders: [free(:ada, 1, -1), statue(:gus, 1, 0)], child: :ada }
  for move in risky.moves(temper) { expect (move == :free(:gus)) == (temper == :loyal) }

  hopeless = Go { hiders: [free(:ada, 0, 3), statue(:gus, 0, 2)], child: :ada }
  for move in hopeless.moves(temper) { expect move is :step(_) }
}

test "a loyal child gives up creeping to reach a caught one" {
  // In turn 1 the two are worth nearly the same, and luck can tip it. Later there's less to lose.
  (turn, draws) = each((1, 3), (5, 100))
  go = Go { turn, hiders: [statue(:ada, 0, -5), free(:gus, 0, -3)], child: :gus }
  for move in go.moves(:loyal, draws) { expect move is :step(to) and to.north == -4 }
  for move in go.moves(each(:timid, :bold, :sly)) { expect move is :step(to) and to.north == -2 }
}

test "the last free child keeps behind their cover in the last turn" {
  hiders = [
    free(:ada, -2, -4),
    statue(:ben, 3, -6),
    statue(:cleo, -2, -3),
    statue(:dev, -4, -4),
    statue(:elsa, 0, -4),
    statue(:finn, 0, -5),
    statue(:gus, 1, -5),
  ]
  go = Go { turn: 20, eye: spot(-2, 2), facing: :south, hiders, child: :ada }
  for move in go.moves(each(Temper.all)) { expect [step(-2, -4), step(-2, -5)].has(move) }
}

// Finn is the last free child. Two looks would let him free someone, and the third would catch him.
fn finn_at_risk(turn: Int) -> Go {
  hiders = [
    statue(:ada, -3, -2),
    statue(:ben, 1, -5),
    statue(:cleo, -4, -2),
    statue(:dev, -4, -3),
    statue(:elsa, -3, -4),
    free(:finn, -5, -3),
    statue(:gus, -4, -4),
  ]
  Go { turn, eye: spot(0, -2), facing: :south, hiders, child: :finn }
}

test "the last free child gives up a risky rescue in the last turn, even if they're loyal" {
  for move in finn_at_risk(20).moves(each(Temper.all)) {
    expect [step(-5, -4), step(-6, -4)].has(move)
  }
}

test "a loyal child takes that risk a turn earlier" {
  for move in finn_at_risk(19).moves(:loyal) { expect move is :free(:cleo | :dev | :gus) }
}

test "the last free child still frees someone in the last turn, if staying is safe" {
  hiders = [
    free(:ada, 0, -1),
    statue(:ben, -4, -7),
    statue(:cleo, -2, -7),
    statue(:dev, 0, -7),
    statue(:elsa, 2, -7),
    statue(:finn, 4, -7),
    statue(:gus, 0, -2),
  ]
  go = Go { turn: 20, hiders, child: :ada }
  expect go.moves(:loyal) == [:free(:gus)]

  var round = go.round()
  round.try_to_free(Int(Child.gus))
  expect round.look(each(:northwest, :north, :northeast)).rescuers(:gus) == [:ada]
}

test "a child doesn't leave cover for certain capture, though others are still free" {
  hiders = [
    free(:ada, -2, -4),
    statue(:ben, -1, -2),
    statue(:cleo, -1, -6),
    free(:dev, -2, -5),
    statue(:elsa, 0, -2),
    statue(:finn, -1, -4),
    statue(:gus, -1, -5),
  ]
  go = Go { turn: 20, eye: spot(9, -5), facing: :west, hiders, child: :ada }
  for move in go.moves(each(Temper.all)) {
    expect [step(-2, -4), step(-3, -4), step(-3, -3), step(-3, -5)].has(move)
  }
}

test "a child takes the one step that isn't doomed, when the rest help nobody" {
  hiders = [
    statue(:ada, 3, -3),
    free(:ben, -1, -6),
    statue(:cleo, 0, -3),
    free(:dev, 2, -6),
    statue(:elsa, -1, -5),
    free(:finn, 1, -6),
    statue(:gus, 1, -5),
  ]
  go = Go { turn: 20, eye: spot(2, 0), facing: :south, hiders, child: :dev }
  expect go.moves(each(Temper.all)) == [step(1, -7)]
}

test "a child doesn't stay put for certain capture, in an earlier turn either" {
  hiders = [
    free(:ada, -2, -3),
    free(:ben, 2, -3),
    free(:cleo, 0, -3),
    statue(:dev, 1, -4),
    free(:elsa, -1, -3),
    statue(:finn, -1, -4),
    statue(:gus, -3, 0),
  ]
  go = Go { turn: 19, eye: spot(-2, -7), facing: :north, hiders, child: :ada }
  expect not go.moves(each(Temper.all)).has(step(-2, -3))
}

test "a loyal child still gives herself up to hide someone" {
  hiders = [
    statue(:ada, -4, -3),
    free(:ben, -2, -6),
    statue(:cleo, -1, -3),
    statue(:dev, -2, -4),
    free(:elsa, -2, -5),
    free(:finn, -1, -5),
    statue(:gus, -1, -4),
  ]
  go = Go { turn: 18, eye: spot(-1, 6), facing: :south, hiders, child: :elsa }
  expect go.moves(:loyal).has(step(-2, -5))
}

// Late in a round, with the hiders huddled anywhere on the plain, and about half of them caught.
fn huddle(edit rng: random.Rng) -> Go {
  [eye, heart] = rng.sample(plain.spots, 2) else panic("two were drawn")
  spots = rng.sample(heart.within(2).filter(place => place != eye), Child.all.size)
  mover = Child.all[rng.below(Child.all.size)]
  hiders = Child.all.map(child => Hider {
    child,
    spot: spots[Int(child)],
    is_caught: child != mover and rng.below(2) == 0,
  })

  Go { turn: 20 - rng.below(3), eye, facing: Heading.all[rng.below(8)], hiders, child: mover }
}

fn Go.steps(self) -> List<Spot> {
  @hiders[@at()].spot.within(1).filter(to => {
    to != @eye and @hiders.all(hider => hider.child == @child or hider.spot != to)
  })
}

// What the referee finds for `child` at each look, if the mover goes to `to` and nobody else moves.
fn Go.fates(self, to: Spot, child: Child) -> List<Fate> {
  var lineup = copy @hiders
  lineup[@at()].spot = to
  [-1, 0, 1].map(eighths => {
    look = Pose { spot: @eye, facing: @facing.turned(eighths) }
    referee.fate(look, @hiders, lineup, lineup[position_of(child, lineup)])
  })
}

fn Go.catches(self, to: Spot) -> Int { @fates(to, @child).count(fate => fate is :caught(_)) }

// Whether any look would name the mover as a free child's cover, or as their traitor.
fn Go.would_be_named(self, to: Spot) -> Bool {
  @hiders.filter(hider => not hider.is_caught).any(hider => {
    @fates(to, hider.child)
      .any(fate => fate is :hidden(named) | :caught(named) and named.has(@child))
  })
}

test "a child who could be safe only faces certain capture to hide or betray someone" (seed: Int) {
  var rng = random.new(seed)
  for _ in 0..100 {
    go = huddle(edit rng)
    (round, at) = (go.round(), go.at())
    here = go.hiders[at].spot
    if go.steps().all(to => go.catches(to) > 0) { continue }
    for temper in Temper.all {
      to = if choose_move(round, at, temper, edit rng) is :step(place) { place } else { here }
      expect go.catches(to) < 3 or go.would_be_named(to)
    }
  }
}

test "a step is only ruled out where the referee finds that it throws the round away" (seed: Int) {
  var rng = random.new(seed)
  for _ in 0..100 {
    go = huddle(edit rng)
    is_last = go.turn == 20 and go.hiders.count(hider => not hider.is_caught) == 1
    open = go.steps()
    expected = if open.all(to => go.catches(to) > 0) {
      open
    } else if is_last {
      open.filter(to => go.catches(to) == 0)
    } else {
      open.filter(to => go.catches(to) < 3 or go.would_be_named(to))
    }

    expect sensible_steps(go.round(), go.at()) == expected
  }
}

// Only the southwest look would let Elsa free Gus, and the other two would catch her.
fn elsa_at_risk() -> Go {
  hiders = [
    statue(:ada, -3, -3),
    free(:ben, 0, -4),
    free(:cleo, 1, -4),
    statue(:dev, -1, -3),
    free(:elsa, 2, -4),
    statue(:finn, 0, -3),
    statue(:gus, 1, -5),
  ]
  Go { turn: 7, eye: spot(-1, 1), facing: :south, hiders, child: :elsa }
}

test "a loyal child tries a rescue that just one look allows, though a step is safe" {
  go = elsa_at_risk()
  expect go.catches(spot(2, -5)) == 0
  expect go.moves(:loyal) == [:free(:gus)]
  for move in go.moves(each(:timid, :bold, :sly)) { expect move is :step(_) }
}

test "that look frees him, and either of the others catches her" {
  var round = elsa_at_risk().round()
  round.try_to_free(Int(Child.gus))
  facing = each(Heading.southwest, :south, :southeast)
  _ = round.look(facing)
  for child in [Child.elsa, :gus] {
    expect round.hiders[Int(child)].is_caught == (facing != :southwest)
  }
}
