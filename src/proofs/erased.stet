// Why erasing changes no `by_group`.
part of breakdown

// Erasing hides no more and no less, and leaves a race that's shown as it was.
pub proof fn erasing_shows_the_same(was: Breakdown, now: Breakdown, setup: Setup, race_at: Size) {
  require now.is_erased_from(was, setup), race_at < setup.races.size

  spec hides = was.hides(setup, race_at)
  claim hides == any batch in was.batches() { hides_race(batch, setup, race_at) }
  claim hides == any batch in now.batches() { hides_race(batch, setup, race_at) }
  claim hides or agree_in(was.batches(), now.batches(), race_at)

  if not hides { same_are_left(was.entries, now.entries, race_at) }
}

spec fn agree_in(a: [Batch], b: [Batch], race_at: Size) -> Bool {
  a.size == b.size and every n, batch in a {
    b[n].groups == batch.groups
      and b[n].ballots == batch.ballots
      and b[n].tallies.get(race_at) == batch.tallies.get(race_at)
  }
}

// Entries that agree still do without the empty ones.
proof fn same_are_left(a: [Entry], b: [Entry], race_at: Size) {
  require agree_in(a.map(it => it.batch), b.map(it => it.batch), race_at)
  claim agree_in(
    a.filter(it => it.batch.ballots > 0).map(it => it.batch),
    b.filter(it => it.batch.ballots > 0).map(it => it.batch),
    race_at,
  )

  if a.size > 0 { same_are_left(a[..a.size - 1], b[..b.size - 1], race_at) }
}
