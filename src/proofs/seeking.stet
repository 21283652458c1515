// The terms of the claims about what the computer seeker knows.
part of seeking

// It knows of no caught child, and takes each free one to be as likely at one spot as at another.
pub spec fn Seeker.knows_nothing(self) -> Bool {
  every hunch in @hunches {
    hunch.last_seen is none
      and identical(hunch.still_caught, 0.0)
      and every chance in hunch.chances { identical(chance, hunch.chances[0]) }
  }
}

pub spec fn Seeker.has_yet_to_see(self, child: Child) -> Bool {
  any hunch in @hunches { hunch.child == child and hunch.is_unsighted() }
}

pub spec fn Seeker.knows_of_everyone(self) -> Bool {
  every child: Child {
    any hunch in @hunches { hunch.child == child }
  }
}

spec fn Hunch.is_unsighted(self) -> Bool {
  @last_seen is none and (@still_caught == 0.0 or @still_caught.is_nan())
}

pub spec fn is_among(child: Child, hiders: [Hider]) -> Bool {
  any hider in hiders { hider.child == child }
}

// Nobody is forgotten, and nobody is taken to be caught without having been seen.
spec fn keeps_track(before: [Hunch], after: [Hunch], seen: [Hider]) -> Bool {
  after.size == before.size and every at, hunch in before {
    after[at].child == hunch.child
      and if hunch.is_unsighted() and not is_among(hunch.child, seen) { after[at].is_unsighted() }
  }
}
