// What today's program makes of the data that earlier releases stored.
import ./actions { Correction, Envelope, Ruling }
import ./ballot_box {
  expect_only_totals_for_chief, landslide, landslide_votes, remains, store_apart,
}
import ./certifying
import ./changes { act, cast, counted_again, mail, open_election, rule_and_count, stamp }
import ./closing
import ./election { Draw, Election }
import ./recording
import ./results
import ./samples { ballots_for, march, marks }
import ./sorting
import ./views

// Stores what closing did before hidden votes were erased, if nothing was pending.
fn State.close_without_erasing(edit self) {
  setup = @election("e").setup
  accepted = sorting.sort_sealed(self, "e", setup).accepted
  var breakdown = Breakdown(setup, accepted)
  @box.add_to(edit breakdown, "e", setup.races, accepted)
  @breakdowns.insert("e", breakdown)
  totals.save(edit self, "e", @box.count("e", setup, accepted, false) else panic("they're enough"))
  @elections.put("e", Election { setup, counts: 1 })
}

test "an election that's already final has its hidden votes erased by its next count" {
  var state = landslide(is_swapped: false)
  state.close_without_erasing()
  shown = results.all_races(state, "e")
  state = counted_again(state)
  expect_only_totals_for_chief(state)
  expect results.all_races(state, "e") == shown
}

// Stores what closing did before breakdowns were kept: a row and a bundle for each entry, and the
// ballots that were held back, with no group.
fn State.close_as_before(edit self, counted: [(List<Text>, List<Text>)], held: [Text]) {
  setup = @election("e").setup
  bundles = counted.map(((_, choices)) => ballots_for(choices))
  for at, ballots in bundles {
    tallies = List.filled_by(setup.races.size, n => ballot.tally(ballots, n, setup.races[n]))
    batch = BatchV1 { groups: counted[at].0, ballots: ballots.size, tallies }
    @totals.insert(("e", at), TotalsRow.upgrade(batch))
  }

  store_apart(edit @box, bundles, ballots_for(held))
  accepted = sorting.sort_sealed(self, "e", setup).accepted
  @box.destroy_unopened("e", accepted.map(it => it.serial))
  @elections.put("e", Election { setup, counts: 1 })
}

fn two_groups() -> State {
  var state = open_election()
  cast(edit state, "North", ["Ada", "Ada", "Ada", "Ben"])
  cast(edit state, "South", ["Ada", "Ben", "Ben", "Ben"])
  state
}

test "an election that was closed before, with ballots held back, has totals but no breakdown" {
  var state = two_groups()
  mail(edit state, "ann", "South", "Ben", is_witnessed: false)
  state.close_as_before([(["North", "South"], ["Ada", "Ada", "Ada", "Ben", "Ben"])], held: [
    "Ada", "Ben", "Ben",
  ])

  rule_and_count(edit state, "ann", :accept)
  chief = results.one_race(state, "e", "chief")
  expect chief.race.total?.votes.values() == [4, 5] and chief.by_group is none
  expect remains(state).bundles.map(it => it.size) == [0, 9]
}

test "an election that was closed before, with nothing pending, keeps its breakdown" {
  var state = two_groups()
  state.close_as_before(
    [(["North"], ["Ada", "Ada", "Ada", "Ben"]), (["South"], ["Ada", "Ben", "Ben", "Ben"])],
    held: [],
  )

  state = counted_again(state)
  shown = results.one_race(state, "e", "chief").by_group else panic("it's hidden")
  expect shown.map(it => "{it.groups.join("+")}: {it.tally.votes.values()}")
    == ["North: [3, 1]", "South: [1, 3]"]
}

test "an election that was closed before has its hidden votes erased, and its bundles mixed" {
  var state = landslide(is_swapped: false)
  state.close_as_before(
    landslide_votes(is_swapped: false).map(((group, choices)) => (List.filled(1, group), choices)),
    held: [],
  )
  shown = results.all_races(state, "e")
  state = counted_again(state)
  expect_only_totals_for_chief(state)
  expect results.all_races(state, "e") == shown
}

test "an election that an earlier release counted twice has no breakdown" {
  var state = two_groups()
  state.close_as_before(
    [(["North", "South"], ["Ada", "Ada", "Ada", "Ben", "Ben"]), ([], ["Ada", "Ben", "Ben"])],
    held: [],
  )

  stored = remains(state)
  state = counted_again(state)
  expect remains(state) == stored

  chief = results.one_race(state, "e", "chief")
  expect chief.race.total?.votes.values() == [4, 4] and chief.by_group is none
}

test "a tie in an election that was closed before goes by all its rows of totals, and can be drawn" {
  var state = two_groups()
  state.close_as_before(
    [(["North"], ["Ada", "Ada", "Ada", "Ben"]), (["South"], ["Ada", "Ben", "Ben", "Ben"])],
    held: [],
  )

  draw = Draw { drawn: ["Ben"], reason: "so" }
  _ = certifying.certify(edit state, "e", "chief", draw, stamp())
  state = counted_again(state)
  chief = results.one_race(state, "e", "chief").race
  expect chief.tie?.candidates == ["Ada", "Ben"] and chief.winners == ["Ben"]
}

test "a stored entry that's too small hides the breakdown" {
  var state = two_groups()
  state.close_as_before(
    [(["North"], ["Ada", "Ada", "Ada", "Ben", "Ben", "Ben"]), (["South"], ["Ada", "Ben"])],
    held: [],
  )

  chief = results.one_race(state, "e", "chief")
  expect chief.race.total?.votes.values() == [4, 4] and chief.by_group is none
}

// An earlier release stored no marks for a copy or for a rejection that's set aside.
fn State.unmark(edit self, voter_id: Str) {
  _ = @files.update(("e", voter_id), file => {
    for edit submission in file.submissions {
      submission.is_copy = false
      if submission.rejection is :set_aside { submission.rejection = :stands }
    }
  })
}

fn State.statuses(self, serials: [Str]) -> Text {
  serials.map(serial => views.submission(self, "e", serial).status.name).join(" ")
}

test "an election that was closed before, over a copy and an unknown id, keeps its result" {
  var state = open_election()
  cast(edit state, "North", ["Ada", "Ada", "Ada", "Ben"])
  for (voter_id, serial) in [("North-0", "copy"), ("north-3", "stray")] {
    envelope = Envelope { serial, packet: 1, received_at: Moment.epoch(), missing: [] }
    recording.submit(edit state, stamp(), "e", voter_id, serial, :envelope(envelope), marks("Ben"))
  }

  state.unmark("North-0")
  state.close_as_before([(["North"], ["Ben", "Ada", "Ada", "Ben"])], held: [])
  for _ in 0..2 {
    expect state.statuses(["North-0", "copy", "stray"]) == "replaced accepted rejected"
    expect results.one_race(state, "e", "chief").race.total?.votes.values() == [2, 2]
    state = counted_again(state)
  }
}

test "a correction that an earlier release took sets nothing aside" {
  var state = open_election()
  mail(edit state, "ann", "North", "Ada", is_witnessed: false)
  act(edit state, "ann", :ruling(Ruling { serial: "ann", decision: :reject, reason: "so" }))
  correction = Correction { serial: "ann", detail: "witness", received_at: march(1) }
  act(edit state, "ann", :correction(correction))
  state.unmark("ann")
  expect state.statuses(["ann"]) == "rejected"
  expect closing.close(edit state, "e", march(4)).is_final()
}

test "an entry that an earlier release stored keeps its groups, its names and its votes" (
  old: EntryV1,
) {
  Entry { groups, named, votes } = Entry.upgrade(old)
  expect groups == old.groups and named == old.batch.groups
  expect votes.ballots == old.batch.ballots and votes.tallies == old.batch.tallies
}
