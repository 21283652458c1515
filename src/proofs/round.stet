// The induction behind the claim that a glimpse shows no rescue.
part of round

proof fn same_are_seen(one: Round, other: Round, count: Size) {
  require count <= one.hiders.size and one.hiders.size == other.hiders.size
  require every at, hider in one.hiders {
    is_seen(one.seeker, one.hiders, hider) == is_seen(other.seeker, other.hiders, other.hiders[at])
      and if is_seen(one.seeker, one.hiders, hider) { hider == other.hiders[at] }
  }

  claim one.hiders[..count].filter(hider => is_seen(one.seeker, one.hiders, hider))
    == other.hiders[..count].filter(hider => is_seen(other.seeker, other.hiders, hider))

  if count > 0 { same_are_seen(one, other, count - 1) }
}
