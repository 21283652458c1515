# Notes

## Open questions
None.

## Rules that must always hold
1. I'm caught only when the seeker has a clear sight line to me, inside their view, and then I
   always am.
2. A graze is judged the same way every time, wherever it happens and whichever way the seeker
   faces: it goes to the hider.
3. A smaller child never hides a larger one.
4. A caught child stands still, and is cover, until they're freed. They're freed exactly when a
   free child beside them tried, and that look saw neither of them.
5. The computer seeker doesn't cheat: it knows only what it has seen. A rescue that it hasn't seen
   any sign of changes nothing that it does or calls.
6. When the game says that someone hid me, betrayed me or freed me, they really did.
7. Being closer never earns me fewer points for creeping, if my fate is the same: hidden in view
   both times, or out of view both times. Across fates it can: hidden at 3 paces scores 6, and out
   of view at 2 scores 4.
8. A move is one pace at most, and moves nobody else, but for a duck. A move that's allowed is
   accepted, and one that's refused changes nothing.
9. What I read is true: the maps, the advice, the next looks and the scores. A map marks cover for
   a child only behind a larger one.
10. The computer seeker makes exactly one call after each look that doesn't end the round, in 80
    columns. It names at least one child, nobody who's standing in plain sight, and everyone who has
    never been caught. It's only talk, and changes no walk, step, look or score.
11. The last free computer hider is never caught in turn 20 when they had a safe move.
12. A computer hider with a safe move only makes a doomed one if some look would then name them as a
    free child's cover or traitor. It isn't enough to be cover for a child whom no look has in view,
    or to step away from one who has other cover.
13. A loyal child tries a rescue whenever a look would allow it, unless rule 11 forbids it.

## Other rules
- The plain is 19 by 15 spots, and nobody can leave it. A diagonal step is one pace.
- The seeker starts in the middle, facing north. The hiders start 3 to 6 paces behind, where the
  first look can't reach.
- A sight line runs from the seeker's spot to the middle of a child, however far away. Children are
  discs, from 0.3 paces in radius for Ada to 0.9 for Gus.
- A child just outside the view can still hide one inside it, with a shoulder.
- A free hider in the seeker's way ducks around to the spot that the seeker left, and still gets
  their step. A caught one blocks the way.
- A betrayal counts whether or not it was meant, and even if the traitor is caught by the same
  look. Several traitors each get the full points.
- A try at freeing a child who's both free and far away is refused with "isn't caught".
- Each try is judged by itself, so one rescuer can fail while another frees the same child. Failed
  tries are listed by rescuer, and the rescues under a map by caught child, smallest first.
- The advice shows a rescue as +0 to one who betrayed that child at their latest catch.
- The computer seeker stays off the spot where it last saw a child until it's sure that they've
  gone, since they may only be hidden. It hunts and names a child who seems to be missing until it
  sees them again.
- A caught hider can win on points, and a tie is shared.
- In the advice, five or more initials are run together, so that it fits in 80 columns.
- The final scores run from the highest down, with the smaller child first in a tie.
- A human seeker is shown no scores and no free hider's place until the round ends. They're told
  who hid whom, by name and never by place.
- A move that's refused or not understood costs no turn. The end of the input quits, with exit
  code 0.
