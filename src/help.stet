// The help, which is printed at the start and whenever the player asks for it.
import ./children { Child }
import ./reports { names }
import ./round { last_turn }
import ./scores { betrayal_points, rescue_points, scoring_range, shelter_points }

pub fn help_text() -> Text {
  """
    From small to large, the hiders are {names(Child.all)}.
    The only cover is a larger child. In each of {last_turn} turns:
      1. The seeker walks a pace, with eyes shut.
      2. The hiders each step a pace, smallest first, so cover moves after you.
      3. The seeker looks ahead, or an eighth of a turn to the left or the right.
         Anyone in view with no cover is caught, and stands still until freed.
    A graze goes to the hider, at a shoulder or at the edge of the view.
    The caught are still cover.
    Between turns, a computer seeker calls out whom it thinks it still has to catch.
    It only knows what it has seen, so a call can be wrong in two ways:
      it can leave out a freed child, since it isn't told of rescues
      it can name a caught child who only seems to be missing

    In place of a step, a hider may try to free a caught child who's one pace away,
    by typing free and their name. It works if that look sees neither of the two.

    At each look, a hider scores:
      {scoring_range} for being 1 pace from the seeker, down to 1 at {scoring_range} paces, if they stay free
        (and double that if they're in view, but hidden)
      {shelter_points} for each child they hide, even after they're caught themselves
      {betrayal_points} for each child who's caught because they sidestepped
      {rescue_points} for freeing a child, unless they betrayed that child at their latest catch
    The seeker wins if all are caught at once. Otherwise the top score wins.

    A step is n, ne, e, se, s, sw, w, nw or stay. The seeker may add a look to it:
    left, right, or the way to face. A hider's risk is how many of the three looks
    would catch them. A step marked +4 scores at least 4, if they stay free.
    In the advice, "behind G" means that Gus would hide you there, "exposes A" that
    the step could betray Ada, and "-" that the spot is taken or off the plain.
    "free Ben +{rescue_points} fails 1/3" means that one of the three looks would spoil it.
    Type help or quit at any time.
    """
}
