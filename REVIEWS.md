# Reviews

## 2027-01-09, at 7f441bd
One small bug, in how README.md's account of loyal children compares with their play. None was found
in the rules, the scores or what's printed.

### What was tried
- 3,100 rounds through the built program (1,000 watched, and 300 as each hider), checked by a
  separate referee with exact geometry. It compared catches, cover, betrayals, ducks, rescues,
  points, maps, advice, line widths and endings, including 72 shared wins. All agreed.
- The 17,576 calls in the watched rounds, against a model of the seeker's memory. All agreed.
- 2,000 rounds as the seeker. Half replayed the computer seeker's moves, and had the same fates and
  scores, with no free hider on the map. Half were random moves. Nothing crashed.
- Extreme and malformed seeds, upper case, CR LF, no last newline, a 300 MB line, unreadable input,
  a full disk, freeing oneself, and the program piped into itself.
- The help, read against the rules, and README.md's figures on rescues, which are right.

### Bugs
1. **A loyal child sometimes passes up a rescue that a look would allow.** (Minor.)
   - Input: `--seed 9`, `watch`, and Enter until turn 7.
   - Right answer: Elsa tries to free Gus. README.md says that loyal children "try if any look would
     allow it". She's loyal and one pace from him, and the southwest look has neither in view. The
     seeker does look southwest, so he'd have been freed.
   - What it did: Elsa steps south, and Gus stays caught. She passes up the same chance in turns 8
     and 10. Over seeds 1 to 200, watched, loyal children didn't try in 88 of the 952 turns in which
     just one look allowed it. They always tried when two or three did.

### For the owner to decide
- **The seeker's call is often wrong,** as NOTES.md's open question says. A player who goes by it,
  and not by the rows, is misled in about one call in three. Over seeds 1 to 200, watched, 1,168 of
  3,474 calls leave out a free child, and 47 name a caught one.
  - With `--seed 1`, Elsa is freed in turn 13, and isn't named until turn 16.
  - It can be wrong with no rescue at all, though rescues are the only reason that the help gives.
    With `--seed 21`, Cleo is caught in turn 3, and is named in turn 4.
  - Rarely, it leaves out a freed child while their empty spot is in plain sight, as with Elsa in
    turn 9 of `--seed 252`. That's 13 times in 17,576 calls.

## 2027-01-09, at d853fe9
A second look at the same code, at what the first left out. One new bug, in how the computer hiders
play the last turn. The code hasn't changed, so the bug and the question above still stand.

### What was tried
- Each computer hider's move after turn 1, in the watched rounds with seeds 1 to 2,000, against the
  other steps that were open to them. Loyal children betray least often, as README.md suggests.
- 3,500 rounds as a hider who always stays, runs for a corner, hugs the seeker, rescues or betrays.
  All reached an ending, in 80 columns. The computer seeker never held one spot and look for more
  than three turns, and found a player who always stays in 693 of 700 rounds.
- Those rounds again, with help, refused tries and nonsense before every move. Nothing changed.
- 900 rounds over every role, against the program from before the call was added. From turn 1 on,
  only the calls differ. Made-up seeds replay their rounds too.
- A real terminal: arrow keys, Ctrl-D in and between lines, stopping and resuming, a hang-up, and
  over six minutes idle at a prompt. Also play through pipes, a prompt at a time.

### Bugs
1. **In turn 20, the last free computer hider can leave safe cover for certain capture, and hand
   the seeker the round.**
   - Input: `--seed 375`, `watch`, and Enter to the end.
   - Right answer: Ada stays, and wins. In turn 20 she's the only free child, leads by 78 to 55, and
     is behind Cleo, who's caught, so no look can see her. SPEC.md has computer children "who
     calculate sight lines", and nobody who did would give up a sure win for nothing.
   - What it did: she steps northeast into the open, where all three looks would catch her. She
     scores nothing, and it ends "Everyone is caught by turn 20. The seeker wins!"
   - It can cost the player the round. With `--seed 142`, `gus`, and `stay` at every prompt, the
     player leads by 18 to 6. In turn 20 Cleo steps out from behind them, where all three looks
     would catch her, and the seeker wins.
   - Over seeds 1 to 2,000, watched, turn 20 began 254 times with one free child who had a move that
     no look could catch. They were caught in 58 of those, which is one in six of the seeker's 356
     wins. In 21 they chose a spot that all three looks would see, and in 15 they were sure to win
     by playing safe. Every temper does it. The 58 include 8 of README.md's 42 wins for the seeker.
