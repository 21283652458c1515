# Notes

## Open questions
- The spec says that each turn shows who was hidden by whom, which tells a human seeker something
  that they haven't seen. They're shown it anyway, by name and never by place. The computer seeker
  isn't told.

## Rules that must always hold
1. I'm caught only when the seeker has a clear sight line to me, inside their view, and then I
   always am.
2. A graze is judged the same way every time, wherever it happens and whichever way the seeker
   faces: it goes to the hider.
3. A smaller child never hides a larger one.
4. Once caught, a child stands still, and is still cover.
5. The computer seeker doesn't cheat: it knows only what it has seen.
6. When the game says that someone hid me or betrayed me, they really did.
7. Creeping closer never scores less.
