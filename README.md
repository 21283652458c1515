# Nothing to Hide Behind

Hide-and-seek on an empty plain, where the only cover is the other children, and they can step
aside. It's played in a terminal, a line at a time, against computer children.

    stet build
    tmp/main              # asks who you'll be
    tmp/main --seed 4     # the same seed and the same moves give the same round

## Playing
Type `seeker`, a hider's name, or `watch`. The hiders, from small to large, are Ada, Ben, Cleo, Dev,
Elsa, Finn and Gus, and only a larger child is cover. In each of 20 turns:

1. The seeker walks a pace, with eyes shut.
2. The hiders each step a pace, smallest first, so your cover moves after you.
3. The seeker looks ahead, or 45° to the left or the right, with a view of about 127°. Anyone in
   view with no cover is caught, and stands still as cover until they're freed.

A step is `n`, `ne`, `e`, `se`, `s`, `sw`, `w`, `nw` or `stay`. The seeker may add a look, as in
`sw left`, `stay right` or `e ne`. `help` and `quit` work at any prompt. After each look the game
says who was hidden by whom, and who was betrayed.

| At each look, a hider scores | For |
|-|-|
| 5 down to 1 | staying free 1 to 5 paces from the seeker, doubled if they're in view but hidden |
| 1 | each child they hide, even after they're caught themselves |
| 10 | each child who's caught, and whom they'd have hidden by standing still |
| 5 | freeing a child, unless they betrayed that child at their latest catch |

The seeker wins by having all seven caught at once. Otherwise the top score wins. Sly and bold
children will sidestep for the points, loyal ones try not to, and timid ones care nothing for those
points.

Whatever their temper, computer hiders don't throw the round away. They judge a move as the advice
does, over the three looks and supposing that nobody else moves. It's *safe* if no look would catch
them, and *doomed* if all three would. One who has a safe move only makes a doomed one to hide or
betray someone, and in turn 20 the last free child always makes a safe move if there is one.

## Rescues
In place of a step, a hider can type `free ben`, and stay put. Ben has to be caught and one pace
away, and can be of any size. The look is judged and scored with Ben still caught, and still cover.
He's then freed if it had neither of them in plain sight. He keeps his spot and his points, and is
an ordinary hider from the next turn. That can happen any number of times, and at the 20th look too.
A freed player is asked for steps again, even after `skip`.

Under a hider's map, "free Ben +5 fails 1/3" gives a rescue's own points, and how many of the three
looks would spoil it if nobody else moves. Hiders and watchers read who freed whom, and who failed.
A human seeker only reads "FREED". The computer seeker is told nothing, and has to find a child
missing.

Computer children rescue too. Loyal ones make for the caught, and try if any look would allow it,
even at a risk to themselves, unless they have to step to safety in turn 20. The others try only
when no look would spoil it. test/balance.sh measures 200 watched rounds, with seeds 1 to 200:

| Figure | Measured | Wanted |
|-|-|-|
| Children freed in a round, on average | 2.92 | at least 2 |
| Successful rescues per child in a round | loyal 0.69, bold 0.51, timid 0.51, sly 0.45 | most by the loyal |
| Rounds that the seeker wins | 38 of 200 | at least 20 |

## The seeker's call
After each look that doesn't end the round, the computer seeker says whom it's after:

    The seeker calls, "I'm coming for Ada, Cleo and Gus!"

It goes by what it has seen, so it can be wrong, and the rows above it have the truth. A freed child
isn't named until the seeker finds them missing, and a caught child who only seems to be missing is.
It also goes by where it remembers the caught to be, so it can overlook a freed child's empty spot
that's in view, as with Ben in turn 15 of `--seed 173`. If it remembers catching all seven and the
round goes on, it names everyone whom it can't see. The call is only talk, and a human seeker makes
none.

## What's proved
A child is *in plain sight* when they're in the seeker's view and nobody blocks the line to them.

Looks
- A look catches exactly the free children who are in plain sight. Walking and stepping catch
  nobody.
- A nearer, larger child blocks a line exactly when it touches them. So a graze always goes to the
  hider, and so does the very edge of the view.
- A smaller child never hides a larger one, and two children never hide each other.
- A child is hidden by exactly those who block the line, and betrayed by exactly those who'd have
  blocked it by standing still.
- On a map, empty ground in view counts as cover for a child exactly where a larger child on that
  map blocks the line, and as caught cover exactly where a caught one does.

Moves
- A walk or a step is accepted exactly when it's one pace at most, to a spot where nobody else
  stands, though the seeker may walk onto a free hider, who ducks. Nobody else moves, and no free
  hider's step is skipped.
- A look is accepted exactly when it turns 45° at most.
- A move that's refused changes nothing.
- A child never moves while they're caught, and no two children share a spot.
- The round ends after the 20th look or when everyone is caught at once, and no sooner.

Rescues
- A try at a rescue is accepted exactly when the child is caught and one pace away. It moves nobody.
- A caught child is freed exactly when a free child beside them tried in that turn, and the look had
  neither of them in plain sight.
- Every try gets a result, and one that worked leaves both children free and side by side.

Scores
- A rescue earns 5 on top of the look's other points exactly when it works, and the rescuer didn't
  betray that child at their latest catch.
- Being closer never earns fewer points for creeping, and in scoring range it earns more, if the
  hider is hidden in view both times, or out of view both times. Otherwise it can earn fewer: hidden
  at 3 paces scores 6, and out of view at 2 scores 4.
- When a look's points are added, each child's total rises by just their own. The leaders are
  exactly those whom nobody outscores.

The computer hiders, whatever their luck
- In turn 20, the last free one makes a safe move if there is one, and so isn't caught.
- One who has a safe move only chooses a doomed one if they stand, or would then stand, as a free
  child's cover. That it would really hide or betray that child is only tested.
- A loyal one chooses a rescue whenever a look would allow it, unless the rule for turn 20 has them
  step to safety. Nobody chooses one that no look would allow, and the other tempers only choose
  one that no look would spoil.

The computer seeker
- It starts with no idea where anyone is: every spot is as likely as any other.
- After each look it's told only where it stands, which way it faces, and who's in plain sight and
  where. With everyone in the same places, it's told the same whoever has been freed.
- Nothing else changes its memory. It plans once a turn, and walks and looks just as it planned.
- It comes up with one call for each look that doesn't end the round, and none for the look that
  does. The call comes from just its memory and that look.
- A call names at least one child, nobody who's in plain sight, and everyone who has never been
  caught. Which of the others it names is only tested.

## Where the proofs stop
- They're about what the rules decide. Turning what you type into a move, and turning the result
  into words and maps, are only tested.
- Of the scores, only a rescue's 5 is proved. The points for creeping, hiding and betraying, the
  scoring range of 5 paces, and that each look is counted just once, are only tested.
- They cover the one way that the computer seeker is told things today. If a change to the code gave
  it another, only the tests could notice.
- Most of them don't rule out a crash.

Some things are checked as the game runs, and a slip there would stop it: that a turn goes walk,
steps, look; that the children start apart and in order of size; and that the computer children only
ask for moves that are allowed.

## What's only tested
- Everything that a player reads in a round. Whole rounds in each role are typed into the real
  program, and compared line for line with a narrator, who works from a referee with a ruler and a
  protractor. That covers whose cover a map shows, the advice, ducks, refusals, rescues, what
  each thing scores, the final order and the winner. It also covers each call's names, wording and
  place in the report.
- That the longest call fits 80 columns.
- That the points shown for a step are the least that it scores for creeping, if the hider stays
  free and nobody else moves, and that the advice fits beside the map in 80 columns.
- That the computer seeker moves just as one does whose plain holds only the children in sight.
- That it hunts a missing child, searches on when it remembers catching all seven, and never loses
  track of a caught child.
- That a computer hider may still give themselves up to hide or betray someone.
- How well the computer children otherwise play and rescue, where they start, and the commands.

The help is tested for its width and for mentioning rescues, caught cover, the call and the advice's
words. It also has to give each way that a call goes wrong in watched rounds. The rest of its
wording isn't checked against the rules.
