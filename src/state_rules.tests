// These tests break each rule on purpose. The routes never do, so nothing else
// would notice if a rule were weakened.
import ./actions { Action, ChallengeRuling, HistoryLine, Ruling }
import ./ballot { Tally }
import ./ballot_box { Accepted }
import ./changes { broken_rule, open_election }
import ./election { Draw, Election, Name }
import ./lot { Lot, Stage }
import ./samples { ballots_for, on_paper, usual_setup }
import ./totals { TotalsRow }
import ./voter_file { Submission, Voter }

test "only the board changes an election" {
  election = Election { setup: usual_setup() }
  expect broken_rule(State {}, access.board_rank, state => state.elections.put("e", election)) == ""
  expect broken_rule(State {}, access.clerk_rank, state => state.elections.put("e", election))
    == "only the board changes an election"
}

test "an election's races and rules never change" {
  rule = "an election's races and rules never change"
  expect broken_rule(open_election(), access.board_rank, state => state.elections.remove("e"))
    == rule
  expect broken_rule(open_election(), access.board_rank, state => {
    _ = state.elections.update("e", election => election.setup.rules.late = :reject)
  }) == rule
}

fn ann() -> Voter { Voter { name: "Ann", group: "North", is_eligible: true } }

// Saves Ann's file, along with the line of history that any change to it needs.
fn save_file(edit state: State, file: VoterFile) {
  state.files.put(("e", "ann"), file)
  line = HistoryLine { at: Moment.epoch(), by: "bea", action: :enroll(ann()) }
  state.history.insert(("e", "ann", state.history.size()), line)
}

test "only the board changes the roll" {
  file = VoterFile { voter: ann() }
  expect broken_rule(open_election(), access.board_rank, state => save_file(edit state, file)) == ""
  expect broken_rule(open_election(), access.clerk_rank, state => save_file(edit state, file))
    == "only the board changes the roll"
}

test "only the board makes a ruling" {
  action: Action = each(
    :ruling(Ruling { serial: "1", decision: :reject, reason: "so" }),
    :challenge_ruling(ChallengeRuling { number: 1, decision: :uphold, reason: "so" }),
  )

  line = HistoryLine { at: Moment.epoch(), by: "ann", action }
  for (rank, rule) in [
    (access.board_rank, ""),
    (access.clerk_rank, "only the board makes a ruling"),
  ] {
    expect broken_rule(open_election(), rank, state => state.history.put(("e", "ann", 0), line))
      == rule
  }
}

test "a voter's history is complete, and is never rewritten" {
  var before = open_election()
  save_file(edit before, VoterFile { voter: ann() })
  expect broken_rule(
    before,
    access.board_rank,
    state => state.files.put(("e", "ann"), VoterFile {}),
  ) == "each change to a voter's file is in its history"
  expect broken_rule(before, access.board_rank, state => state.history.remove(("e", "ann", 0)))
    == "history is never rewritten"
}

fn envelope(serial: Text) -> Submission {
  Submission { serial, channel: :absentee(1), received_at: Moment.epoch() }
}

test "a submission stays on file" {
  var before = open_election()
  save_file(edit before, VoterFile { submissions: [envelope("1")] })
  for (submissions, rule) in [
    (copy [envelope("1"), envelope("2")][..], ""),
    (copy [envelope("2")][..], "a submission stays on file"),
    (List<Submission>(), "a submission stays on file"),
  ] {
    expect broken_rule(before, access.clerk_rank, state => save_file(edit state, VoterFile {
      submissions,
    })) == rule
  }
}

fn challenge() -> Challenge { Challenge { serial: none, challenger: "Zed", reason: "age" } }

test "a challenge stays on file" {
  var before = open_election()
  save_file(edit before, VoterFile { challenges: [challenge()] })
  cases: List<(List<Challenge>, Text)> = [
    ([challenge(), challenge()], ""),
    ([Challenge { ..challenge(), verdict: :dismissed }], ""),
    ([Challenge { ..challenge(), serial: "1" }], "a challenge stays on file"),
    ([], "a challenge stays on file"),
  ]

  for (challenges, rule) in cases {
    file = VoterFile { challenges }
    expect broken_rule(before, access.board_rank, state => save_file(edit state, file)) == rule
  }
}

// The board may make this change to a file. Returns the rule that a clerk would break by it.
fn broken_by_clerk(earlier: VoterFile, later: VoterFile) -> Text {
  var before = open_election()
  save_file(edit before, earlier)
  expect broken_rule(before, access.board_rank, state => save_file(edit state, later)) == ""
  broken_rule(before, access.clerk_rank, state => save_file(edit state, later))
}

test "only the board changes what's been ruled, whatever the history says" {
  unruled = VoterFile { submissions: [envelope("1")], challenges: [challenge()] }
  ruled = each(
    VoterFile { ..unruled, submissions: [Submission { ..envelope("1"), rejection: :stands }] },
    VoterFile { ..unruled, submissions: [Submission { ..envelope("1"), is_excused: true }] },
    VoterFile { ..unruled, challenges: [Challenge { ..challenge(), verdict: :dismissed }] },
  )

  rule = "only the board changes what's been ruled"
  for (earlier, later, by_clerk) in [
    (VoterFile {}, unruled, ""),
    (ruled, VoterFile { ..ruled, newest_packet: 2 }, ""),
    (VoterFile {}, ruled, rule),
    (unruled, ruled, rule),
    (ruled, unruled, rule),
  ] {
    expect broken_by_clerk(earlier, later) == by_clerk
  }
}

test "a clerk can log a copy, and only the board lets it stand" {
  original = envelope("1")
  logged = VoterFile { submissions: [original, Submission { ..envelope("2"), is_copy: true }] }
  cleared = VoterFile { submissions: [original, envelope("2")] }
  for (earlier, later, by_clerk) in [
    (VoterFile { submissions: [original] }, logged, ""),
    (logged, cleared, "only the board changes what's been ruled"),
    (cleared, logged, "only the board changes what's been ruled"),
  ] {
    expect broken_by_clerk(earlier, later) == by_clerk
  }
}

test "a clerk sets a rejection aside only by a correction, and can't take it back or restore it" {
  rejected = Submission { ..envelope("1"), missing: ["witness"], rejection: :stands }
  set_aside = Submission { ..rejected, rejection: :set_aside }
  rule = "only the board changes what's been ruled"
  for (earlier, later, by_clerk) in [
    (rejected, Submission { ..set_aside, missing: [] }, ""),
    (rejected, set_aside, rule),
    (set_aside, Submission { ..rejected, missing: [] }, rule),
    (set_aside, envelope("1"), rule),
    (
      Submission { ..rejected, rejection: :not_rejected },
      Submission { ..set_aside, missing: [] },
      rule,
    ),
  ] {
    expect broken_by_clerk(VoterFile { submissions: [earlier] }, VoterFile { submissions: [later] })
      == by_clerk
  }
}

test "only the board gives or takes back a waiver" {
  unwitnessed = Submission { ..envelope("1"), missing: ["witness"] }
  waived = Submission { ..envelope("1"), waived: ["witness"] }
  rule = "only the board takes back a waiver"
  cases: List<(List<Submission>, Submission, Text)> = [
    ([waived], Submission { ..waived, missing: ["signature"] }, ""),
    ([waived], Submission { ..waived, missing: ["witness"] }, rule),
    ([waived], unwitnessed, rule),
    ([waived], envelope("1"), rule),
    ([unwitnessed], waived, "only the board changes what's been ruled"),
    ([], waived, "only the board changes what's been ruled"),
  ]

  for (earlier, later, by_clerk) in cases {
    expect broken_by_clerk(VoterFile { submissions: earlier }, VoterFile { submissions: [later] })
      == by_clerk
  }
}

fn set_counts(edit state: State, counts: Int) {
  _ = state.elections.update("e", election => election.counts = counts)
}

fn closed_election() -> State {
  var state = open_election()
  set_counts(edit state, 1)
  state
}

test "an election never reopens" {
  expect broken_rule(closed_election(), access.board_rank, state => set_counts(edit state, 0))
    == "an election never reopens"
}

test "what's settled at closing stays settled" {
  rule = "what's settled at closing stays settled"
  accepted = VoterFile { voter: ann(), submissions: [envelope("1")] }
  pending = VoterFile {
    ..accepted,
    submissions: [Submission { ..envelope("1"), missing: ["witness"] }],
  }

  for (earlier, later, broken) in [
    (pending, accepted, ""),
    (accepted, pending, rule),
    (VoterFile { voter: ann() }, pending, rule),
  ] {
    var before = closed_election()
    save_file(edit before, earlier)
    expect broken_rule(before, access.board_rank, state => save_file(edit state, later)) == broken
  }
}

fn votes_of(ada: Size, ben: Size) -> Votes {
  tallies: List<Tally> = [
    Tally { votes: [ada, ben], blank: 0, overvoted: 0 },
    Tally { votes: [ben, 0, 0], blank: ada, overvoted: 0 },
  ]

  Votes { ballots: ada + ben, tallies }
}

fn save_totals(edit state: State, votes: Votes) { state.totals.put(("e", 0), TotalsRow { votes }) }

// Puts an accepted envelope on file for each of this many new voters.
fn add_accepted(edit state: State, voters: Size, group: Name = "North") {
  voter = Voter { ..ann(), group }
  for _ in 0..voters {
    id = "v{state.files.size()}"
    state.files.put(("e", id), VoterFile { voter, submissions: [envelope(id)] })
  }
}

test "the totals have enough ballots, and change only as a count adds to them" {
  adds = "a count keeps the earlier votes, and adds no ballots or a group's worth"
  for (counted, counts, rule) in [
    (votes_of(ada: 2, ben: 1), 1, ""),
    (votes_of(ada: 3, ben: 3), 2, ""),
    (votes_of(ada: 1, ben: 1), 2, "no totals have fewer ballots than the rules allow"),
    (votes_of(ada: 3, ben: 3), 1, "only a count changes the totals"),
    (votes_of(ada: 3, ben: 1), 2, adds),
    (votes_of(ada: 1, ben: 2), 2, adds),
    (votes_of(ada: 6, ben: 0), 2, adds),
  ] {
    var before = closed_election()
    add_accepted(edit before, counted.ballots)
    save_totals(edit before, votes_of(ada: 2, ben: 1))
    expect broken_rule(before, access.board_rank, state => {
      save_totals(edit state, counted)
      set_counts(edit state, counts)
    }) == rule
  }
}

fn close_with_no_votes(edit state: State) {
  set_counts(edit state, 1)
  state.breakdowns.put("e", Breakdown(usual_setup(), []))
}

test "a count takes as many ballots as were accepted" {
  var before = open_election()
  expect broken_rule(before, access.board_rank, state => close_with_no_votes(edit state)) == ""
  save_file(edit before, VoterFile { voter: ann(), submissions: [envelope("1")] })
  expect broken_rule(before, access.board_rank, state => close_with_no_votes(edit state))
    == "a count takes as many ballots as were accepted"
}

test "no election closes over an unknown id that the board hasn't rejected" {
  rule = "no election closes over an unknown id that the board hasn't rejected"
  rejected = Submission { ..envelope("1"), rejection: :stands }
  cases: List<(VoterFile, Text)> = [
    (VoterFile { submissions: [rejected] }, ""),
    (VoterFile { voter: Voter { ..ann(), is_eligible: false }, submissions: [envelope("1")] }, ""),
    (VoterFile { submissions: [envelope("1")] }, rule),
    (VoterFile { submissions: [rejected, envelope("2")] }, rule),
    (VoterFile { submissions: [Submission { ..rejected, rejection: :set_aside }] }, rule),
  ]

  for (file, broken) in cases {
    var before = open_election()
    save_file(edit before, file)
    expect broken_rule(before, access.board_rank, state => close_with_no_votes(edit state))
      == broken

    // An earlier release may have closed over it.
    close_with_no_votes(edit before)
    expect broken_rule(before, access.board_rank, state => set_counts(edit state, 2)) == ""
  }
}

test "closing stores a breakdown" {
  expect broken_rule(open_election(), access.board_rank, state => set_counts(edit state, 1))
    == "closing stores a breakdown"
}

// One of its ballots is for Ben, so it has nothing to hide.
fn entry_of(groups: List<Text>, ballots: Size) -> Entry {
  Entry { groups, named: groups, votes: votes_of(ada: ballots - 1, ben: 1) }
}

// Three ballots from North, three from South and one from At large are accepted.
fn ready_to_close() -> State {
  var state = open_election()
  add_accepted(edit state, 3, "North")
  add_accepted(edit state, 3, "South")
  add_accepted(edit state, 1, "At large")
  state
}

fn save_count(edit state: State, entries: List<Entry>) {
  save_totals(edit state, votes_of(ada: 5, ben: 2))
  state.breakdowns.put("e", Breakdown { entries })
  _ = state.elections.update("e", election => election.counts += 1)
}

test "each entry has as many ballots as its groups, and is large enough" {
  rule = "each entry has as many ballots as its groups, and is large enough"
  (north, south) = (entry_of(["North"], 3), entry_of(["South"], 3))
  cases: List<(List<Entry>, Text)> = [
    ([north, entry_of(["South", "At large"], 4)], ""),
    ([north, south], rule),
    ([north, south, entry_of(["At large"], 1)], rule),
    ([north, north, entry_of(["South", "At large"], 4)], rule),
    ([entry_of(["North"], 4), entry_of(["South", "At large"], 3)], rule),
    ([north, entry_of(["South", "At large", "West"], 4)], rule),
  ]

  for (entries, broken) in cases {
    expect broken_rule(
      ready_to_close(),
      access.board_rank,
      state => save_count(edit state, entries),
    ) == broken
  }
}

test "the entries add up to the totals" {
  rule = "the entries add up to the totals and the ballots held back"
  (north, south) = (entry_of(["North"], 3), entry_of(["South", "At large"], 4))
  var other_vote = north, extra_vote = north, other_race = north
  other_vote.votes.tallies[0].votes = [1, 2]
  extra_vote.votes.tallies[0].votes = [3, 1]
  other_race.votes.tallies[1] = Tally { votes: [0, 0, 0], blank: 2, overvoted: 1 }
  for (entry, broken) in [(north, ""), (other_vote, rule), (extra_vote, rule), (other_race, rule)] {
    expect broken_rule(ready_to_close(), access.board_rank, state => save_count(edit state, [
      entry,
      south,
    ])) == broken
  }
}

// All of North chose Ada.
fn alike_entries() -> List<Entry> {
  var north = entry_of(["North"], 3), south = entry_of(["South", "At large"], 4)
  north.votes.tallies[0].votes = [3, 0]
  south.votes.tallies[0].votes = [2, 2]
  [north, south]
}

// What closing with these entries breaks if that makes the election final, and if it doesn't.
fn broken_by_closing(entries: List<Entry>) -> List<Text> {
  setup = usual_setup()
  [false, true].map(holds_back => broken_rule(ready_to_close(), access.board_rank, state => {
    save_count(edit state, entries)
    if holds_back {
      state.box.seal("e", "v0", ballots_for(["Ada"])[0])
      _ = state.box.count("e", setup, [Accepted { serial: "v0", group: "North" }], true)
      save_totals(edit state, votes_of(ada: 4, ben: 2))
    }
  }))
}

test "a final election stores no votes by group that it hides" {
  expect broken_by_closing(alike_entries())
    == ["a final election stores no votes by group that it hides", ""]
}

test "a race's votes are erased from all of the entries or none, and only once it's final" {
  rule = "the entries add up to the totals and the ballots held back"
  var entries = alike_entries()
  entries[0].votes.tallies[0].votes = [0, 0]
  expect broken_by_closing(entries) == [rule, rule]
  entries[1].votes.tallies[0].votes = [0, 0]
  expect broken_by_closing(entries) == ["", rule]
}

test "only a count changes a breakdown, whose groups are settled at closing" {
  apart: List<Entry> = [entry_of(["North"], 3), entry_of(["South", "At large"], 4)]
  together: List<Entry> = [entry_of(["North", "South", "At large"], 7)]
  var closed = ready_to_close()
  save_count(edit closed, apart)

  rule = "which groups are reported together is settled at closing"
  expect broken_rule(closed, access.board_rank, state => save_count(edit state, apart)) == ""
  expect broken_rule(closed, access.board_rank, state => save_count(edit state, together)) == rule
  expect broken_rule(closed, access.board_rank, state => state.breakdowns.remove("e"))
    == "only a count changes a breakdown"

  closed.breakdowns.remove("e")
  expect broken_rule(closed, access.board_rank, state => save_count(edit state, apart)) == rule

  // This is how an earlier release stored them.
  for at, entry in apart {
    closed.totals.put(("e", at), TotalsRow { votes: entry.votes, old_groups: entry.named })
  }

  for (entries, broken) in [(apart, ""), (together, rule)] {
    expect broken_rule(closed, access.board_rank, state => {
      state.totals.remove(("e", 1))
      save_count(edit state, entries)
    }) == broken
  }
}

fn certify_chief(edit state: State, winner: Text) {
  certificate = Certificate { winners: [winner], at: Moment.epoch(), by: "bea" }
  _ = state.elections.update("e", election => election.certificates["chief"] = certificate)
}

test "a certificate names winners who can't be caught, and never changes" {
  // Ada leads Ben by 2 to 1.
  var before = closed_election()
  for id in ["a", "b", "c"] {
    before.files.put(("e", id), VoterFile { voter: ann(), submissions: [envelope(id)] })
  }

  save_totals(edit before, votes_of(ada: 2, ben: 1))

  rule = "no outstanding ballots could change a certified winner"
  expect broken_rule(before, access.board_rank, state => certify_chief(edit state, "Ada")) == ""
  expect broken_rule(before, access.board_rank, state => certify_chief(edit state, "Ben")) == rule

  var in_doubt = copy before
  unsigned = Submission { ..envelope("d"), missing: ["signature"] }
  in_doubt.files.put(("e", "d"), VoterFile { voter: ann(), submissions: [unsigned] })
  expect broken_rule(in_doubt, access.board_rank, state => certify_chief(edit state, "Ada")) == rule

  certify_chief(edit before, "Ben")
  expect broken_rule(before, access.board_rank, state => certify_chief(edit state, "Ada"))
    == "a certificate never changes"
}

// Six ballots are counted, with these votes for the council's two seats among Cy, Di and Ed.
fn with_council_votes(votes: List<Size>) -> State {
  var state = closed_election(), counted = votes_of(ada: 3, ben: 3)
  add_accepted(edit state, 6)
  counted.tallies[1] = Tally { votes, blank: 0, overvoted: 0 }
  save_totals(edit state, counted)
  state
}

fn draw_council(edit state: State, winners: List<Text>, drawn: List<Text>, reason: Str = "so") {
  draw = Draw { drawn, reason }
  certificate = Certificate { winners, at: Moment.epoch(), by: "bea", draw }
  _ = state.elections.update("e", election => election.certificates["council"] = certificate)
}

test "a draw chooses only among those who are level for the last seat" {
  rule = "a draw chooses only among those who are level for the last seat"
  cases: List<(List<Size>, List<Text>, List<Text>, Text)> = [
    ([4, 3, 3], ["Cy", "Ed"], ["Ed"], ""),
    ([3, 3, 3], ["Cy", "Ed"], ["Ed", "Cy"], ""),
    ([4, 3, 3], ["Di", "Ed"], ["Di", "Ed"], rule),
    ([3, 3, 2], ["Cy", "Ed"], ["Cy"], rule),
    ([4, 3, 3], ["Cy", "Ed"], ["Di"], rule),
    ([4, 3, 3], ["Cy", "Ed"], ["Cy", "Ed"], rule),
    ([3, 3, 3], ["Cy"], ["Cy"], rule),
    ([3, 3, 3], ["Cy", "Di", "Ed"], ["Cy", "Di", "Ed"], rule),
    ([4, 3, 2], ["Cy", "Di"], ["Di"], rule),
    ([4, 3, 2], ["Cy", "Di"], [], rule),
  ]

  for (votes, winners, drawn, broken) in cases {
    expect broken_rule(
      with_council_votes(votes),
      access.board_rank,
      state => draw_council(edit state, winners, drawn),
    ) == broken
  }
}

test "only the board records a draw, once no ballot is outstanding, and it never changes" {
  var before = with_council_votes([4, 3, 3])
  expect broken_rule(
    before,
    access.clerk_rank,
    state => draw_council(edit state, ["Cy", "Ed"], ["Ed"]),
  ) == "only the board changes an election"

  var in_doubt = copy before
  add_accepted(edit in_doubt, 1)
  expect broken_rule(
    in_doubt,
    access.board_rank,
    state => draw_council(edit state, ["Cy", "Ed"], ["Ed"]),
  ) == "no outstanding ballots could change a certified winner"

  draw_council(edit before, ["Cy", "Ed"], ["Ed"])
  for (name, reason) in [("Di", "so"), ("Ed", "otherwise")] {
    expect broken_rule(
      before,
      access.board_rank,
      state => draw_council(edit state, ["Cy", name], [name], reason),
    ) == "a certificate never changes"
  }
}

// North's v0 to v5 are accepted, and Ann's envelope is pending.
fn with_envelopes(setup: Setup = on_paper(usual_setup())) -> State {
  var state = open_election(setup)
  set_counts(edit state, 1)
  state.breakdowns.put("e", Breakdown(setup, []))
  add_accepted(edit state, 6)
  unsigned = Submission { ..envelope("ann"), missing: ["signature"] }
  state.files.put(("e", "ann"), VoterFile { voter: ann(), submissions: [unsigned] })
  state
}

fn lot_of(serials: List<Text>) -> Lot { Lot { entry: 0, groups: ["North"], serials } }

test "only a count makes a lot, which is large enough, and has accepted submissions of its own" {
  made = "only a count of paper ballots makes a lot, and it's large enough"
  accepted = "only accepted submissions are in a lot, each in one at most"
  cases: List<(List<Text>, Int, Text)> = [
    (["v3", "v4", "v5"], 2, ""),
    (["v3", "v4", "v5"], 1, made),
    (["v3", "v4"], 2, made),
    (["v3", "v4", "ann"], 2, accepted),
    (["v3", "v4", "nobody"], 2, accepted),
    (["v3", "v4", "v4"], 2, accepted),
    (["v2", "v3", "v4"], 2, accepted),
  ]

  var before = with_envelopes()
  before.lots.put(("e", 1), lot_of(["v0", "v1", "v2"]))
  for (serials, counts, rule) in cases {
    expect broken_rule(before, access.board_rank, state => {
      state.lots.put(("e", 2), lot_of(serials))
      set_counts(edit state, counts)
    }) == rule
  }

  expect broken_rule(with_envelopes(usual_setup()), access.board_rank, state => {
    state.lots.put(("e", 1), lot_of(["v0", "v1", "v2"]))
    set_counts(edit state, 2)
  }) == made
}

test "a lot keeps its serials" {
  (rule, first) = ("a lot keeps its serials", lot_of(["v0", "v1", "v2"]))
  var before = with_envelopes()
  before.lots.put(("e", 1), first)
  expect broken_rule(before, access.board_rank, state => state.lots.remove(("e", 1))) == rule
  for other in [
    lot_of(["v0", "v1", "v3"]),
    Lot { ..first, entry: 1 },
    Lot { ..first, groups: [] },
  ] {
    expect broken_rule(before, access.board_rank, state => state.lots.put(("e", 1), other)) == rule
  }
}

// Stores lot 1 at this stage, with a reading if it should have one.
fn save_lot(edit state: State, stage: Stage, read_by: List<Text>) {
  state.lots.put(("e", 1), Lot { ..lot_of(["v0", "v1", "v2"]), stage, read_by })
  if stage is :read_once | :agreed {
    state.box.keep_reading("e", 1, ballots_for(["Ada", "Ada", "Ben"]))
  } else {
    state.box.discard_reading("e", 1)
  }
}

test "a lot is agreed only by a second account, and for good" {
  rule = "a lot is agreed only by a second account, and for good"
  cases: List<(Stage, List<Text>, Stage, List<Text>, Text)> = [
    (:unread, [], :read_once, ["one"], ""),
    (:read_once, ["one"], :unread, [], ""),
    (:read_once, ["one"], :agreed, ["one", "two"], ""),
    (:unread, [], :read_once, [], rule),
    (:unread, [], :agreed, ["one", "two"], rule),
    (:read_once, ["one"], :unread, ["one"], rule),
    (:read_once, ["one"], :agreed, ["one"], rule),
    (:read_once, ["one"], :agreed, ["one", "one"], rule),
    (:read_once, ["one"], :agreed, ["bea", "two"], rule),
    (:read_once, ["one"], :counted, ["one"], rule),
    (:agreed, ["one", "two"], :unread, [], rule),
    (:agreed, ["one", "two"], :agreed, ["one", "bea"], rule),
    (:counted, ["one", "two"], :agreed, ["one", "two"], rule),
  ]

  for (was, was_by, now, now_by, broken) in cases {
    var before = with_envelopes()
    save_lot(edit before, was, was_by)
    expect broken_rule(before, access.clerk_rank, state => save_lot(edit state, now, now_by))
      == broken
  }

  expect broken_rule(with_envelopes(), access.board_rank, state => {
    save_lot(edit state, :agreed, ["one", "two"])
    set_counts(edit state, 2)
  }) == rule
}

test "a lot's reading is stored just until it's discarded or counted" {
  rule = "a lot's reading is stored just until it's discarded or counted"
  var before = with_envelopes()
  save_lot(edit before, :read_once, ["one"])
  expect broken_rule(before, access.clerk_rank, state => {
    state.lots.put(("e", 1), lot_of(["v0", "v1", "v2"]))
  }) == rule

  expect broken_rule(before, access.clerk_rank, state => {
    save_lot(edit state, :agreed, ["one", "two"])
    state.box.discard_reading("e", 1)
  }) == rule
}

test "only a count takes a lot, and the totals and its entry then have its ballots" {
  var before = with_envelopes()
  save_lot(edit before, :agreed, ["one", "two"])
  cases: List<(Stage, Int, Size, Size, Text)> = [
    (:counted, 2, 3, 3, ""),
    (:agreed, 2, 0, 0, ""),
    (:counted, 1, 0, 0, "only a count takes a lot"),
    (:counted, 2, 0, 0, "a count takes as many ballots as were accepted"),
    (:agreed, 2, 3, 3, "a count takes as many ballots as were accepted"),
    (:counted, 2, 6, 6, "a count takes as many ballots as were accepted"),
    (:counted, 2, 3, 0, "each entry has as many ballots as its groups, and is large enough"),
  ]

  for (stage, counts, in_totals, in_entry, rule) in cases {
    expect broken_rule(before, access.board_rank, state => {
      save_lot(edit state, stage, ["one", "two"])
      set_counts(edit state, counts)
      if in_totals > 0 { save_totals(edit state, entry_of([], in_totals).votes) }
      if in_entry > 0 {
        _ = state.breakdowns.update("e", it => it.entries[0] = Entry {
          ..entry_of(["North"], in_entry),
          groups: it.entries[0].groups,
        })
      }
    }) == rule
  }
}

test "a paper election has to erase its hidden votes once it's final" {
  is_final = each(false, true)
  var before = with_envelopes()
  for id in ["v3", "v4", "v5"] { before.files.remove(("e", id)) }
  if is_final { before.files.remove(("e", "ann")) }
  save_lot(edit before, :agreed, ["one", "two"])
  alike = votes_of(ada: 3, ben: 0)
  expect broken_rule(before, access.board_rank, state => {
    save_lot(edit state, :counted, ["one", "two"])
    set_counts(edit state, 2)
    save_totals(edit state, alike)
    _ = state.breakdowns.update("e", it => it.entries[0] = Entry {
      ..it.entries[0],
      named: ["North"],
      votes: alike,
    })
  }) == if is_final { "a final election stores no votes by group that it hides" } else { "" }
}
