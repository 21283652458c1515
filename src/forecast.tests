import ./plain { Heading }
import ./referee
import ./scenes { Places, crowd, placed }
import ./verdicts { Fate }

// What the referee finds for `child` at each look, if only the hider at `at` moves.
fn fates(round: Round, at: Size, to: Spot, child: Child) -> List<Fate> {
  mover = Hider { ..round.hiders[at], spot: to }
  lineup = round.hiders.map(hider => if hider.child == mover.child { mover } else { hider })
  judged = lineup.first_where(hider => hider.child == child) else panic("they're playing")
  looks(round.seeker).map(look => referee.fate(look, round.hiders, lineup, judged))
}

// An effect for each free child whose fate would name the mover.
fn effects_by_referee(round: Round, at: Size, to: Spot) -> List<Effect> {
  mover = round.hiders[at].child
  round.hiders.filter(hider => not hider.is_caught).filter_map(hider => {
    naming = fates(round, at, to, hider.child)
      .filter(fate => fate is :hidden(named) | :caught(named) and named.has(mover))
    kind: EffectKind = if (try naming.first()) is :hidden(_) { :shelter } else { :betrayal }
    Effect { child: hider.child, kind, watching: naming.size }
  })
}

test "a step's forecast is what the referee would find" (facing: Heading, places: Places) {
  round = crowd(facing, placed(places))
  for at, hider in round.hiders {
    for to in hider.spot.within(1).filter(to => round.step_refusal(at, to) is none) {
      (step, own) = (forecast_step(round, at, to), fates(round, at, to, hider.child))
      expect step.watching == own.count(fate => fate is not :out_of_view)
      expect step.risk() == own.count(fate => fate is :caught(_))
      expect step.covers == referee.covers(round.seeker.spot, round.hiders, hider.child, to)
      expect step.effects == effects_by_referee(round, at, to)
    }
  }
}
