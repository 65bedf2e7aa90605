// What a count leaves in the stored data, and what it makes of an earlier release's.
import ./access { Stamp }
import ./actions { Action, Correction, Decision, Envelope, Ruling }
import ./changes { closed, counted_again, open_election }
import ./counting
import ./election { Election }
import ./paper
import ./results
import ./samples { march, marks, usual_setup }
import ./sorting
import ./state { State }
import ./views
import ./voter_file { Voter }

fn stamp() -> Stamp { Stamp { at: march(1), by: "bea", rank: access.board_rank } }

// Enrolls a voter and mails their ballot. Its serial is their id.
fn State.mail(edit self, id: Text, group: Text, chief: Text, is_witnessed: Bool = true) {
  voter = Voter { name: "Someone", group, is_eligible: true }
  @record(stamp(), "e", @election("e"), id, :enroll(voter))
  envelope = Envelope {
    serial: id,
    packet: 1,
    received_at: march(1),
    missing: if is_witnessed { [] } else { ["witness"] },
  }

  @submit(
    stamp(),
    "e",
    id,
    id,
    :envelope(envelope),
    if @election("e").setup.rules.is_paper() { none } else { marks(chief) },
  )
}

fn State.cast(edit self, group: Text, choices: [Text]) {
  for at, chief in choices { @mail("{group}-{at}", group, chief) }
}

fn State.rule_and_count(edit self, id: Text, decision: Decision) {
  ruling = Ruling { serial: id, decision, reason: "so" }
  @record(stamp(), "e", @election("e"), id, :ruling(ruling))
  self = counted_again(self)
}

// Ann is alone in her group, which joins South, and her ballot is accepted after closing.
fn with_late_voter(ann: Text, south: [Text]) -> State {
  var state = open_election()
  state.cast("North", ["Ada", "Ada", "Ada", "Ada"])
  state.cast("South", south)
  state.mail("ann", "At large", ann, is_witnessed: false)
  state = closed(state)
  state.rule_and_count("ann", :accept)
  state
}

// Everything stored that was made from a ballot.
data Remains { bundles: List<Bundle>, batches: List<Batch>, breakdown: Breakdown? }

fn State.remains(self) -> Remains {
  expect @box.sealed.size() == 0 and @box.readings.size() == 0
  Remains {
    bundles: @box.held.all().values() + @box.counted.all().values(),
    batches: @batches_of("e"),
    breakdown: @breakdowns.get("e"),
  }
}

test "the stored data doesn't tie a late voter to their ballot, even if they're alone in a group" {
  // Ann and a voter of South swap their choices. Anything that can be stored in one case has to be
  // possible in the other. Ben's one ballot has 8 places to be in, and 400 tries won't miss any.
  var if_ada = List<Remains>(), if_ben = List<Remains>()
  for _ in 0..400 {
    if_ada.push_unique(with_late_voter(ann: "Ada", south: ["Ben", "Ada", "Ada"]).remains())
    if_ben.push_unique(with_late_voter(ann: "Ben", south: ["Ada", "Ada", "Ada"]).remains())
  }

  expect if_ada.all(it => if_ben.has(it)) and if_ben.all(it => if_ada.has(it))
}

// One group splits, one is all for Ben, and one is mostly for Ada.
fn landslide_votes(is_swapped: Bool) -> List<(Text, List<Text>)> {
  (alike, other): (Text, Text) = if is_swapped { ("South", "North") } else { ("North", "South") }
  votes: List<(Text, List<Text>)> = [
    ("East", ["Ada", "Ada", "Ben", "Ben"]),
    (alike, ["Ben", "Ben", "Ben", "Ben"]),
    (other, ["Ada", "Ada", "Ada", "Ben"]),
  ]

  votes.sorted()
}

fn landslide(is_swapped: Bool, is_paper: Bool = false) -> State {
  var setup = Setup { ..usual_setup(), groups: ["East", "North", "South"] }
  setup.rules.paper = is_paper
  var state = open_election(setup)
  for (group, choices) in landslide_votes(is_swapped) { state.cast(group, choices) }
  state
}

fn State.expect_only_totals_for_chief(self) {
  chief = results.one_race(self, "e", "chief")
  expect chief.race.total?.votes.values() == [5, 7] and chief.by_group is none

  Remains { bundles, batches, breakdown } = @remains()
  by_entry = batches.filter(it => not it.groups.is_empty()) + (breakdown?.batches() else [])
  expect by_entry.map(it => "{it.groups.join("+")}: {it.ballots}")
    == ["East: 4", "North: 4", "South: 4"]
  for entry in by_entry {
    expect entry.tallies[0] == Tally { votes: [0, 0], blank: 0, overvoted: 0 }
  }

  // A paper election has no bundle for ballots held back.
  kept = bundles.map(it => batch_of([], it.ballots, usual_setup().races).tallies[0].votes)
  expect kept == if @election("e").setup.rules.is_paper() { [[5, 7]] } else { [[0, 0], [5, 7]] }
}

test "closing erases the votes that it hides, so nothing stored says which entry voted alike" {
  (north, south) = (closed(landslide(is_swapped: false)), closed(landslide(is_swapped: true)))
  north.expect_only_totals_for_chief()
  expect north.remains().breakdown == south.remains().breakdown
}

test "a later count erases them if it makes the election final, and another changes nothing" {
  var open = landslide(is_swapped: false)
  open.mail("ann", "North", "Ada", is_witnessed: false)
  var state = closed(open)
  state.rule_and_count("ann", :reject)
  for _ in 0..2 {
    state.expect_only_totals_for_chief()
    expect state.remains().breakdown == closed(landslide(is_swapped: false)).remains().breakdown
    state = counted_again(state)
  }
}

fn State.read(edit self, number: Int, by: Str, choices: [Text]) {
  paper.record_reading(edit self, "e", number, by, choices.map(chief => marks(chief)))
}

fn landslide_on_paper(is_swapped: Bool) -> State {
  var state = closed(landslide(is_swapped, is_paper: true))
  for at, (_, choices) in landslide_votes(is_swapped) {
    for by in ["one", "two"] { state.read(at + 1, by, choices) }
  }

  state = counted_again(state)
  state
}

test "a final paper election stores no votes by lot, and no hidden ones by entry" {
  (north, south) = (landslide_on_paper(is_swapped: false), landslide_on_paper(is_swapped: true))
  north.expect_only_totals_for_chief()
  expect north.remains().breakdown == south.remains().breakdown
  expect north.remains().batches == south.remains().batches
  expect north.lots_of("e") == south.lots_of("e")
}

test "a lot's ballots are shuffled with the rest" {
  // Were they kept by lot, North's four for Ben would always be in the middle.
  var firsts_in_middle = List<Ballot>()
  for _ in 0..40 {
    firsts_in_middle.push_unique(
      landslide_on_paper(is_swapped: false).remains().bundles[0].ballots[4]
    )
  }

  expect firsts_in_middle.size == 2
}

test "a stored reading doesn't keep the order that its ballots were read in" {
  var first = closed(landslide(is_swapped: false, is_paper: true)), second = copy first
  first.read(1, "one", ["Ben", "Ada", "Ada", "Ada"])
  second.read(1, "one", ["Ada", "Ada", "Ben", "Ada"])
  expect first.box.readings.all().values() == second.box.readings.all().values()
}

// Stores what closing did before hidden votes were erased, if nothing was pending.
fn State.close_without_erasing(edit self) {
  setup = @election("e").setup
  accepted = sorting.sort_sealed(self, "e", setup).accepted
  var breakdown = Breakdown(setup, accepted)
  @box.add_to(edit breakdown, "e", setup.races, accepted)
  @breakdowns.insert("e", breakdown)
  @replace_batches("e", @box.count("e", setup, accepted, false) else panic("they're enough"))
  @elections.put("e", Election { setup, counts: 1 })
}

test "an election that's already final has its hidden votes erased by its next count" {
  var state = landslide(is_swapped: false)
  state.close_without_erasing()
  shown = results.all_races(state, "e")
  state = counted_again(state)
  state.expect_only_totals_for_chief()
  expect results.all_races(state, "e") == shown
}

// If the same voters were always held back, an early winner beside the totals would be about them.
test "each accepted ballot is as likely as any other to be held back" {
  ben_at = each(0..6)
  var open = open_election(), times_held = 0
  open.cast("North", List.filled_by(6, at => if at == ben_at { Text("Ben") } else { "Ada" }))
  open.mail("ann", "North", "Ada", is_witnessed: false)
  for _ in 0..400 {
    times_held += 1 - closed(open).batches_of("e")[0].tallies[0].votes[1]
  }

  // Three of the six are held back, and 60 is six standard deviations.
  expect (times_held - 200).abs() < 60
}

test "counted ballots are all kept, in bundles that fit in a row" {
  (races, ada_votes) = (usual_setup().races, bundle_size * 2)
  var box = BallotBox()
  box.keep_counted("e", List.filled(ada_votes, Ballot(races, marks("Ada"))))
  box.keep_counted("e", List.filled(3, Ballot(races, marks("Ben"))))

  bundles = box.counted.all().values()
  expect bundles.map(it => it.ballots.size) == [bundle_size, bundle_size, 3]
  expect batch_of([], bundles.flat_map(it => it.ballots), races).tallies[0].votes == [ada_votes, 3]
}

// Stores what closing did before breakdowns were kept: a batch and a bundle for each entry, and the
// ballots that were held back, with no group.
fn State.close_as_before(edit self, counted: [(List<Text>, List<Text>)], held: [Text]) {
  races = usual_setup().races
  for at, (groups, choices) in counted {
    ballots = choices.map(chief => Ballot(races, marks(chief)))
    @batches.insert(("e", at), batch_of(groups, ballots, races))
    @box.counted.insert(("e", at), Bundle { ballots })
  }

  @box.held.put("e", Bundle { ballots: held.map(chief => Ballot(races, marks(chief))) })
  for (_, serial) in @box.sealed.all().keys() {
    if views.submission(self, "e", serial).status is :accepted { @box.sealed.remove(("e", serial)) }
  }

  @elections.put("e", Election { ..@election("e"), counts: 1 })
}

fn two_groups() -> State {
  var state = open_election()
  state.cast("North", ["Ada", "Ada", "Ada", "Ben"])
  state.cast("South", ["Ada", "Ben", "Ben", "Ben"])
  state
}

test "an election that was closed before, with ballots held back, has totals but no breakdown" {
  var state = two_groups()
  state.mail("ann", "South", "Ben", is_witnessed: false)
  state.close_as_before([(["North", "South"], ["Ada", "Ada", "Ada", "Ben", "Ben"])], held: [
    "Ada", "Ben", "Ben",
  ])

  state.rule_and_count("ann", :accept)
  chief = results.one_race(state, "e", "chief")
  expect chief.race.total?.votes.values() == [4, 5] and chief.by_group is none
  expect state.remains().bundles.map(it => it.ballots.size) == [0, 9]
}

test "an election that was closed before, with nothing pending, keeps its breakdown" {
  var state = two_groups()
  state.close_as_before(
    [(["North"], ["Ada", "Ada", "Ada", "Ben"]), (["South"], ["Ada", "Ben", "Ben", "Ben"])],
    held: [],
  )

  state = counted_again(state)
  shown = results.one_race(state, "e", "chief").by_group else panic("it's hidden")
  expect shown.map(it => "{it.groups.join("+")}: {it.tally.votes.values()}")
    == ["North: [3, 1]", "South: [1, 3]"]
}

test "an election that was closed before has its hidden votes erased, and its bundles mixed" {
  var state = landslide(is_swapped: false)
  state.close_as_before(
    landslide_votes(is_swapped: false).map(((group, choices)) => (List.filled(1, group), choices)),
    held: [],
  )
  shown = results.all_races(state, "e")
  state = counted_again(state)
  state.expect_only_totals_for_chief()
  expect results.all_races(state, "e") == shown
}

test "an election that an earlier release counted twice has no breakdown" {
  var state = two_groups()
  state.close_as_before(
    [(["North", "South"], ["Ada", "Ada", "Ada", "Ben", "Ben"]), ([], ["Ada", "Ben", "Ben"])],
    held: [],
  )

  stored = state.remains()
  state = counted_again(state)
  expect state.remains() == stored

  chief = results.one_race(state, "e", "chief")
  expect chief.race.total?.votes.values() == [4, 4] and chief.by_group is none
}

test "a tie in an election that was closed before goes by all its batches, and can be drawn" {
  var state = two_groups()
  state.close_as_before(
    [(["North"], ["Ada", "Ada", "Ada", "Ben"]), (["South"], ["Ada", "Ben", "Ben", "Ben"])],
    held: [],
  )

  draw = election.Draw { drawn: ["Ben"], reason: "so" }
  stamp = access.Stamp { at: march(5), by: "bea", rank: access.board_rank }
  _ = counting.certify(edit state, "e", "chief", draw, stamp)
  state = counted_again(state)
  chief = results.one_race(state, "e", "chief").race
  expect chief.tie?.candidates == ["Ada", "Ben"] and chief.winners == ["Ben"]
}

test "a stored entry that's too small hides the breakdown" {
  var state = two_groups()
  state.close_as_before(
    [(["North"], ["Ada", "Ada", "Ada", "Ben", "Ben", "Ben"]), (["South"], ["Ada", "Ben"])],
    held: [],
  )

  chief = results.one_race(state, "e", "chief")
  expect chief.race.total?.votes.values() == [4, 4] and chief.by_group is none
}

// An earlier release stored no marks for a copy or for a rejection that's set aside.
fn State.unmark(edit self, voter_id: Str) {
  _ = @files.update(("e", voter_id), file => {
    for edit submission in file.submissions {
      (submission.is_copy, submission.is_set_aside) = (false, false)
    }
  })
}

fn State.statuses(self, serials: [Str]) -> Text {
  serials.map(serial => views.submission(self, "e", serial).status.name).join(" ")
}

test "an election that was closed before, over a copy and an unknown id, keeps its result" {
  var state = open_election()
  state.cast("North", ["Ada", "Ada", "Ada", "Ben"])
  for (voter_id, serial) in [("North-0", "copy"), ("north-3", "stray")] {
    envelope = Envelope { serial, packet: 1, received_at: Moment.epoch(), missing: [] }
    state.submit(stamp(), "e", voter_id, serial, :envelope(envelope), marks("Ben"))
  }

  state.unmark("North-0")
  state.close_as_before([(["North"], ["Ben", "Ada", "Ada", "Ben"])], held: [])
  for _ in 0..2 {
    expect state.statuses(["North-0", "copy", "stray"]) == "replaced accepted rejected"
    expect results.one_race(state, "e", "chief").race.total?.votes.values() == [2, 2]
    state = counted_again(state)
  }
}

test "a correction that an earlier release took sets nothing aside" {
  var state = open_election()
  state.mail("ann", "North", "Ada", is_witnessed: false)
  actions: List<Action> = [
    :ruling(Ruling { serial: "ann", decision: :reject, reason: "so" }),
    :correction(Correction { serial: "ann", detail: "witness", received_at: march(1) }),
  ]

  for action in actions {
    state.record(stamp(), "e", state.election("e"), "ann", action)
  }

  state.unmark("ann")
  expect state.statuses(["ann"]) == "rejected"
  expect counting.close(edit state, "e", march(4)).is_final()
}
