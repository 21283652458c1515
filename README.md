# Nothing to Hide Behind

This is a game of hide-and-seek on an empty plain, where the only cover is the other children, and
they can step aside. You play it in a terminal, a line at a time, against computer children. You can
be the seeker or one of the seven hiders, or you can just watch. Hiders line up behind one another,
score for creeping close to the seeker, and betray each other by sidestepping.

## Building and starting it
The game is written in Stet. `stet build` builds it as tmp/main, and each run of that plays one
round. The first line that it prints names the round's seed. If you give that number to `--seed`,
the same moves give the same round again.

## A first turn
Build the game, and start it with seed 4.

```sh
stet build
tmp/main --seed 4
```

It prints the help, and asks who you'll be. Type `dev`, and it prints this:

```text
Turn 1 of 20. The seeker walks southwest.
The next look will be northwest, north or northeast.
+---------------------------------------+  If nobody else moves:
| : : : : : : : : : : : : : : : : : : : |  n    +1  risk 1/3
| : : : : : : : : : : : : : : : : : : : |  ne   +0  risk 1/3
| : : : : : : : : : : : : : : : : : : : |  e    +0  out of view
| : : : : : : : : : : : : : : : : : : . |  se   +0  out of view
| . : : : : : : : : : : : : : : : . . . |  s    +1  out of view
| . . . : : : : : : : : : : : . . . . . |  sw   -
| . . . . . : : : : : : : . . . . . . . |  w    +2  out of view
| . . . . . . . : : : . . . . . . . . . |  nw   +2  risk 1/3
| . . . . . . . . @ . . . . . . . . . . |  stay +1  out of view
| . . . . .               . . . . . . . |
| . .               B      [D]  . . . . |  @ seeker, A free, a caught
|             A G     F   C           . |  . in one look, : in more
|               E                       |  # caught cover for Dev
|                                       |  + cover that can still move
|                                       |
+---------------------------------------+
Your step, Dev? (n, ne, e, se, s, sw, w, nw or stay)
```

Type `w` to creep a pace to the west. The larger children take their steps, and the seeker looks:

```text
The seeker looks northeast.
  Ada (sly)      3 (+3)   out of view
  Ben (bold)     4 (+4)   out of view
  Cleo (loyal)   2 (+2)   out of view
  Dev (you)      2 (+2)   out of view
  Elsa (loyal)   3 (+3)   out of view
  Finn (timid)   3 (+3)   out of view
  Gus (sly)      4 (+4)   out of view
The seeker calls, "I'm coming for Ada, Ben, Cleo, Dev, Elsa, Finn and Gus!"
```

Each row has a child's temper, their total, what they've just earned, and what became of them. The
game then goes on to turn 2, and you can type `quit` to leave.

### Reading the map
North is at the top. The seeker is `@`, and each hider is their initial, which is a capital while
they're free and a small letter once they're caught. You're the one in brackets.

| Ground | What it means |
|-|-|
| blank | No look has this spot in view. |
| `.` | One look has it in view. |
| `:` | Two or three of the looks that may come have it in view. |
| `#` | It's in view, but behind a caught child, who can't move. |
| `+` | It's in view, but behind a free child, who may step away. |

Cover depends on a child's size, so the key says whose cover is marked. Before your step, the map
has all three looks that may come, and your own cover. Any other map has just the way that the
seeker faces, and the cover for the smallest free child, or for Ada once everyone is caught.

### Reading the advice
Beside the map is a line for each step, which supposes that nobody else moves. In the example, `w`
is safe and scores 2, while `nw` scores the same but has one look that would catch you.

| Advice | What it means |
|-|-|
| `+2` | You score at least 2 for creeping, if you stay free. |
| `out of view` | None of the three looks has the spot in view. |
| `risk 1/3` | One of the three looks would catch you. |
| `seen for sure` | All three would catch you. |
| `behind G` | A look has the spot in view, but Gus would hide you there. |
| `exposes A` | The step would betray Ada, if the seeker looked her way. |
| `-` | The spot is taken, or it's off the plain. |

The points are only doubled when all three looks have the spot in view, and they leave out what you
might earn by hiding or betraying others.

## The rules
Type `seeker`, a hider's name, or `watch`. The hiders, from small to large, are Ada, Ben, Cleo, Dev,
Elsa, Finn and Gus, and only a larger child is cover. In each of 20 turns:

1. The seeker walks a pace, with eyes shut.
2. The hiders each step a pace, smallest first, so your cover moves after you.
3. The seeker looks ahead, or 45° to the left or the right, with a view of about 127°. Anyone in
   view with no cover is caught, and stands still as cover until they're freed.

A step is `n`, `ne`, `e`, `se`, `s`, `sw`, `w`, `nw` or `stay`. The seeker may add a look, as in
`sw left`, `stay right` or `e ne`. `help` and `quit` work at any prompt. After each look the game
says who was hidden by whom, and who was betrayed.

| At each look, a hider scores | For |
|-|-|
| 5 down to 1 | staying free 1 to 5 paces from the seeker, doubled if they're in view but hidden |
| 1 | each child they hide, even after they're caught themselves |
| 10 | each child who's caught, and whom they'd have hidden by standing still |
| 5 | freeing a child, unless they betrayed that child at their latest catch |

The seeker wins by having all seven caught at once. Otherwise the top score wins. Sly and bold
children will sidestep for the points, loyal ones try not to, and timid ones care nothing for those
points.

Whatever their temper, computer hiders don't throw the round away. They judge a move by the same
forecast as the advice, over the three looks and supposing that nobody else moves. It's *safe* if no
look would catch them, and *doomed* if all three would. One who has a safe move only makes a doomed
one to hide or betray someone, and in turn 20 the last free child always makes a safe move if there
is one.

## Rescues
In place of a step, a hider can type `free ben`, and stay put. Ben has to be caught and one pace
away, and can be of any size. The look is judged and scored with Ben still caught, and still cover.
He's then freed if it had neither of them in plain sight. He keeps his spot and his points, and is
an ordinary hider from the next turn. That can happen any number of times, and at the 20th look too.
A freed player is asked for steps again, even after `skip`.

Under a hider's map, "free Ben +5 fails 1/3" gives a rescue's own points, and how many of the three
looks would spoil it if nobody else moves. Hiders and watchers read who freed whom, and who failed.
A human seeker only reads "FREED". The computer seeker is told nothing, and has to find a child
missing.

Computer children rescue too. Loyal ones make for the caught, and try if any look would allow it,
even at a risk to themselves, unless they have to step to safety in turn 20. The others try only
when no look would spoil it. test/balance.sh measures 200 watched rounds, with seeds 1 to 200:

| Figure | Measured | Wanted |
|-|-|-|
| Children freed in a round, on average | 2.92 | at least 2 |
| Successful rescues per child in a round | loyal 0.69, bold 0.51, timid 0.51, sly 0.45 | most by the loyal |
| Rounds that the seeker wins | 38 of 200 | at least 20 |

## The seeker's call
After each look that doesn't end the round, the computer seeker says whom it's after:

    The seeker calls, "I'm coming for Ada, Cleo and Gus!"

It goes by what it has seen, so it can be wrong, and the rows above it have the truth. A freed child
isn't named until the seeker finds them missing, and a caught child who only seems to be missing is.
It also goes by where it remembers the caught to be, so it can overlook a freed child's empty spot
that's in view, as with Ben in turn 15 of `--seed 173`. If it remembers catching all seven and the
round goes on, it names everyone whom it can't see. The call is only talk, and a human seeker makes
none.

## What's proved
`stet prove` checks that the following hold in every round, and not just in those that were tried.
A child is *in plain sight* when they're in the seeker's view and nobody blocks the line to them.

### Looks
- A look catches exactly the free children who are in plain sight. Walking and stepping catch
  nobody.
- A nearer, larger child blocks a line exactly when it touches them. So a graze always goes to the
  hider, and so does the very edge of the view.
- A smaller child never hides a larger one, and two children never hide each other.
- A child is hidden by exactly those who block the line, and betrayed by exactly those who'd have
  blocked it by standing still.
- On a map, empty ground in view counts as cover for a child exactly where a larger child on that
  map blocks the line, and as caught cover exactly where a caught one does.

### Moves
- A walk or a step is accepted exactly when it's one pace at most, to a spot where nobody else
  stands, though the seeker may walk onto a free hider, who ducks. Nobody else moves, and no free
  hider's step is skipped.
- A look is accepted exactly when it turns 45° at most.
- A move that's refused changes nothing.
- A child never moves while they're caught, and no two children share a spot.
- The round ends after the 20th look or when everyone is caught at once, and no sooner.

### Rescues
- A try at a rescue is accepted exactly when the child is caught and one pace away. It moves nobody.
- A caught child is freed exactly when a free child beside them tried in that turn, and the look had
  neither of them in plain sight.
- Every try gets a result, and one that worked leaves both children free and side by side.

### Scores
- A rescue earns 5 on top of the look's other points exactly when it works, and the rescuer didn't
  betray that child at their latest catch.
- Being closer never earns fewer points for creeping, and in scoring range it earns more, if the
  hider is hidden in view both times, or out of view both times. Otherwise it can earn fewer: hidden
  at 3 paces scores 6, and out of view at 2 scores 4.
- When a look's points are added, each child's total rises by just their own. The leaders are
  exactly those whom nobody outscores.

### The computer hiders, whatever their luck
- Their forecast calls a step safe exactly when no look would catch them there, and doomed exactly
  when all three would.
- In turn 20, the last free one makes a safe move if there is one, and so isn't caught.
- One who has a safe move only chooses a doomed one if they stand, or would then stand, as a free
  child's cover. That it would really hide or betray that child is only tested.
- A loyal one chooses a rescue whenever a look would allow it, unless the rule for turn 20 has them
  step to safety. Nobody chooses one that no look would allow, and the other tempers only choose
  one that no look would spoil.

### The computer seeker
- It starts with no idea where anyone is: every spot is as likely as any other.
- After each look it's told only where it stands, which way it faces, and who's in plain sight and
  where. With everyone in the same places, it's told the same whoever has been freed.
- Nothing else changes its memory. It plans once a turn, and walks and looks just as it planned.
- It comes up with one call for each look that doesn't end the round, and none for the look that
  does. The call comes from just its memory and that look.
- A call names at least one child, nobody who's in plain sight, and everyone who has never been
  caught. Which of the others it names is only tested.

## Where the proofs stop
- They're about what the rules decide. Turning what you type into a move, and turning the result
  into words and maps, are only tested.
- Of the scores, only a rescue's 5 is proved. The points for creeping, hiding and betraying, the
  scoring range of 5 paces, and that each look is counted just once, are only tested.
- They cover the one way that the computer seeker is told things today. If a change to the code gave
  it another, only the tests could notice.
- Most of them don't rule out a crash.

Some things are checked as the game runs, and a slip there would stop it: that a turn goes walk,
steps, look; that the children start apart and in order of size; and that the computer children only
ask for moves that are allowed.

## What's only tested
`stet test --scripts` runs the tests, which cover the following on the inputs that they try.

- A player reads the truth. Whole rounds in each role are typed into the real program, and compared
  line for line with a narrator, who works from a referee with a ruler and a protractor. That covers
  whose cover a map shows, the advice, ducks, refusals, rescues, what each thing scores, the final
  order and the winner. It also covers each call's names, wording and place in the report.
- A step's forecast has the same risk, cover and victims as the referee finds.
- The points shown for a step are the least that it scores for creeping, if the hider stays free and
  nobody else moves.
- The longest call fits in 80 columns, and so does the map with the advice beside it.
- The computer seeker moves just as one does whose plain holds only the children in sight.
- It hunts a missing child, searches on when it remembers catching all seven, and never loses track
  of a caught child.
- A computer hider may still give themselves up to hide or betray someone.
- The computer children otherwise play and rescue sensibly, and start out of the first look's reach.
- Commands are read as this page describes, and the first turn above plays as it's shown.

The help is tested for its width and for mentioning rescues, caught cover, the call and the advice's
words. It also has to give each way that a call goes wrong in watched rounds. The rest of its
wording isn't checked against the rules.
