// Why erasing changes no `by_group`.
part of breakdown

// Erasing hides no more and no less, and leaves a race that's shown as it was.
pub proof fn erasing_shows_the_same(was: Breakdown, now: Breakdown, setup: Setup, race_at: Size) {
  require now.is_erased_from(was, setup), race_at < setup.races.size

  spec hides = was.hides(setup, race_at)
  claim hides == any entry in was.with_ballots() { hides_race(entry, setup, race_at) }
  claim hides == any entry in now.with_ballots() { hides_race(entry, setup, race_at) }
  claim hides or agree_in(was.with_ballots(), now.with_ballots(), race_at)

  if not hides { same_are_left(was.entries, now.entries, race_at) }
}

spec fn agree_in(a: [Entry], b: [Entry], race_at: Size) -> Bool {
  a.size == b.size and every n, entry in a {
    b[n].named == entry.named
      and b[n].votes.ballots == entry.votes.ballots
      and b[n].votes.tallies.get(race_at) == entry.votes.tallies.get(race_at)
  }
}

// Entries that agree still do without the empty ones.
proof fn same_are_left(a: [Entry], b: [Entry], race_at: Size) {
  require agree_in(a, b, race_at)
  claim agree_in(
    a.filter(it => it.votes.ballots > 0),
    b.filter(it => it.votes.ballots > 0),
    race_at,
  )

  if a.size > 0 { same_are_left(a[..a.size - 1], b[..b.size - 1], race_at) }
}
