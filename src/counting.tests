// Plays whole elections at random, and checks them against the ballots that were really cast.
import error
import json
import random { Rng }
import ./access { Stamp }
import ./actions {
  Action, ChallengeRuling, Correction, Envelope, Flag, InPersonVote, NewChallenge, Replacement,
  Ruling,
}
import ./ballot { Choices }
import ./certifying
import ./changes { changed, open_election }
import ./closing
import ./election { Certificate, Draw, InPersonRule, LateRule, Name, Race, ReplacementRule, Setup }
import ./lot { Lot }
import ./outcomes
import ./recording
import ./results { EntryView, TallyView }
import ./samples { march, usual_setup }
import ./totals
import ./views { SubmissionView, VoterSearch }
import ./voter_file { Voter }
import ./winners { Tie }

// A vote in person has no `packet`.
data Cast { serial: Text, voter_id: Text, packet: Int?, choices: Choices }

type Game {
  dice: Rng,
  setup: Setup,
  state: State = State {},
  now: Moment,
  cast: List<Cast> = [],
  missing: Set<(Text, Text)> = Set(),  // by serial and detail
  waived: Set<(Text, Text)> = Set(),
  copies: Set<Text> = Set(),  // the serials of those that the board hasn't accepted
  struck: Set<Text> = Set(),  // those whose last ruling was to reject
  corrected: Set<Text> = Set(),  // those that have had a correction since their last ruling
  together: List<List<Text>> = [],  // the groups of each entry of `by_group`, from closing
  first_totals: List<TallyView?>? = none,  // each race's, when the election became final
  draws: Map<Text, Certificate> = Map(),  // by race id
}

const voters = 16

// Makes a change as the store would: a refused one is undone, and any other has to keep the rules.
fn Game.change(
  edit self,
  make_edit: fn(edit State, Stamp) fails error.Error,
  rank: Int = access.board_rank,
) -> Bool {
  stamp = Stamp { at: @now, by: "bea", rank }
  @state = changed(@state, state => make_edit(edit state, stamp), rank) catch _ { return false }
  if @state.election("e").is_closed() { @check_results() }
  true
}

fn true_total(race: Race, ballots: [Cast]) -> TallyView {
  marked = ballots.filter_map(it => it.choices.get(race.id))
  valid = marked.filter(names => names.size <= race.seats)
  TallyView {
    votes: Map.of(race.candidates, name => (Text(name), valid.count(names => names.has(name)))),
    blank: marked.count(names => names.is_empty()),
    overvoted: marked.size - valid.size,
  }
}

// A candidate is tied if they'd have a seat by winning every draw, and none by losing them all.
fn true_tie(race: Race, total: TallyView) -> Tie? {
  (names, votes) = (total.votes.keys(), total.votes.values())
  sure = names.filter(name => votes.count(it => it >= total.votes[name]) <= race.seats)
  hopeful = names.filter(name => votes.count(it => it > total.votes[name]) < race.seats)
  if hopeful == sure { return none }

  Tie { candidates: hopeful.filter(name => not sure.has(name)), seats: race.seats - sure.size }
}

fn Game.accepted_ballots(self) -> List<Cast> {
  accepted = @with_status(:accepted)
  @cast.filter(it => accepted.any(view => view.serial == it.serial))
}

fn Game.ballots_from(self, groups: [Text], ballots: [Cast]) -> List<Cast> {
  ballots.filter(it => {
    voter = @state.files.get(("e", it.voter_id))?.voter else panic("only voters are accepted")
    groups.has(voter.group)
  })
}

// Which groups would be reported together if the election closed now. This doesn't call
// grouping.stet, so that a slip there can't get past it.
fn Game.true_grouping(self) -> List<List<Text>> {
  (ballots, smallest) = (@accepted_ballots(), @setup.rules.smallest_group)
  var entries = List<List<Text>>(), small = List<Text>(), empty = List<Text>()
  for group in @setup.groups.sorted() {
    size = @ballots_from([group], ballots).size
    if size == 0 {
      empty.push(group)
    } else if size >= smallest {
      entries.push([group])
    } else {
      small.push(group)
      if @ballots_from(small, ballots).size >= smallest { entries.push(replace(edit small, [])) }
    }
  }

  if entries.is_empty() { return [small + empty] }
  for joining in [small, empty] {
    sizes = entries.map(groups => @ballots_from(groups, ballots).size)
    at = sizes.find_where(size => sizes.all(other => size <= other)) else panic("one is least")
    entries[at].append(joining)
  }

  entries
}

// It knows nothing of the counts, or of what was held back.
fn Game.true_by_group(self, race: Race, ballots: [Cast]) -> List<EntryView>? {
  var entries = List<EntryView>()
  for groups in @together {
    own = @ballots_from(groups, ballots)
    if own.is_empty() { continue }

    expect own.size >= @setup.rules.smallest_group
    tally = true_total(race, own)
    if (tally.votes.values() + [tally.blank, tally.overvoted]).has(own.size) { return none }

    named = groups.filter(group => not @ballots_from([group], own).is_empty())
    entries.push(EntryView { groups: named, ballots: own.size, tally })
  }

  entries
}

// There are no numbers until the election is final. From then on they're those of all the accepted
// ballots, and never change.
fn Game.check_results(edit self) {
  ballots = @accepted_ballots()
  is_final =
    @with_status(:pending).is_empty() and totals.ballots_counted(@state, "e") == ballots.size

  shown = results.all_races(@state, "e").races.map(race => race.total)
  for at, race in @setup.races {
    one = results.one_race(@state, "e", race.id)
    expect shown[at] == if is_final { some(true_total(race, ballots)) } else { none }
    expect one.race.total == shown[at]
    expect one.race.tie == if shown[at] is some(total) { true_tie(race, total) } else { none }
    if @draws.get(race.id) is some(drawn) {
      expect one.race.certificate == drawn and one.race.winners == drawn.winners
    }

    expect one.by_group == if is_final { @true_by_group(race, ballots) } else { none }
    if is_final and one.by_group is none { @expect_only_totals_stored(at) }
  }

  if @first_totals is some(first) { expect shown == first }
  if is_final { @first_totals = shown }
}

// Apart from the totals, every number that's stored for the race is 0.
fn Game.expect_only_totals_stored(self, race_at: Size) {
  expect totals.rows_of(@state, "e").map(row => row.old_groups) == [[]]
  for entry in @state.breakdowns.all().values().flat_map(it => it.entries) {
    tally = entry.votes.tallies[race_at]
    expect tally.votes.sum() + tally.blank + tally.overvoted == 0
  }
}

fn Game.act(edit self, voter_id: Str, action: Action) -> Bool {
  by_clerk = action is not :enroll(_) | :ruling(_) | :challenge_ruling(_) and @dice.chance(0.7)
  is_done = @change(
    (state, stamp) => recording.record(
      edit state,
      stamp,
      "e",
      state.election("e"),
      voter_id,
      action,
    ),
    if by_clerk { access.clerk_rank } else { @pick([access.board_rank, access.admin_rank]) },
  )

  if action is :missing_detail(it) {
    is_barred = by_clerk and @waived.has((it.serial, it.detail))
    expect is_done == not (is_barred or @state.election("e").is_closed())
  }

  if action is :correction(it) and not @state.election("e").is_closed() {
    came = views.submission(@state, "e", it.serial).received_at
    expect is_done == (@missing.has((it.serial, it.detail)) and it.received_at >= came)
  }

  if is_done {
    @check_details(voter_id, action)
    @check_rulings(voter_id, action)
  }

  is_done
}

// Works out from the actions alone what only the board may let count, and compares the file with
// it.
fn Game.check_rulings(edit self, voter_id: Str, done: Action) {
  if done is :correction(it) { @corrected.add(it.serial) }
  if done is :ruling(it) {
    _ = @corrected.swap_remove(it.serial)
    if it.decision is :accept {
      _ = (@copies.swap_remove(it.serial), @struck.swap_remove(it.serial))
    } else {
      @struck.add(it.serial)
    }
  }

  for it in views.voter(@state, "e", voter_id).submissions {
    (is_copy, is_struck) = (@copies.has(it.serial), @struck.has(it.serial))
    if is_copy or is_struck { expect it.status is not :accepted }
    if it.rejected_for is some(:board_ruling) { expect @is_rejected_by_board(it.serial) }
    if @is_rejected_by_board(it.serial) { expect it.status is not :pending }

    needs = json.encode(it.needs)
    expect needs.contains("copy") == (is_copy and it.status is :pending)
    expect needs.contains("new_ruling") == (is_struck and it.status is :pending)
  }
}

fn Game.is_rejected_by_board(self, serial: Str) -> Bool {
  @struck.has(serial) and not @corrected.has(serial)
}

// Works out what's missing and what's waived from the actions alone, and compares the file with it.
fn Game.check_details(edit self, voter_id: Str, done: Action) {
  match done {
    :missing_detail(it) => {
      _ = @waived.swap_remove((it.serial, it.detail))
      @missing.add((it.serial, it.detail))
    }
    :correction(it) => _ = @missing.swap_remove((it.serial, it.detail))
    :ruling(it) if it.decision is :accept => {
      for key in @missing {
        if key.0 == it.serial { @waived.add(key) }
      }

      @missing.retain(key => key.0 != it.serial)
    }
    else => {}
  }

  for it in @state.files.get(("e", voter_id))?.submissions else [] {
    for detail in @setup.rules.required_details {
      expect it.missing.has(detail) == @missing.has((it.serial, detail))
      expect it.waived.has(detail) == @waived.has((it.serial, detail))
    }
  }
}

fn Game.pick<T: Copy>(edit self, items: [T]) -> T {
  @dice.choice(items) else panic("it isn't empty")
}

fn Game.enroll(edit self, voter_id: Str) {
  voter = Voter {
    name: "Someone",
    group: @pick(copy @setup.groups),
    is_eligible: @dice.chance(0.9),
  }

  _ = @act(voter_id, :enroll(voter))
}

// The date that a clerk gives.
fn Game.received_at(edit self) -> Moment { @now - @pick([0s, 0s, 0s, 20m, 1_000h]) }

fn Game.vote(edit self, voter_id: Str) {
  (serial, received_at) = ("s{@cast.size}", @received_at())
  var choices: Choices = Map()
  for race in copy @setup.races {
    choices[race.id] = race.candidates
      .filter(name => @dice.chance(if name is "Ada" { 0.9 } else { 0.2 }))
      .map(name => Text(name))
  }

  action: Action = if @dice.chance(0.2) {
    :in_person_vote(InPersonVote { serial, received_at })
  } else {
    :envelope(Envelope {
      serial,
      packet: @pick([1, 1, 2]),
      received_at,
      missing: if @dice.chance(0.2) { ["signature"] } else { [] },
    })
  }

  sent = if @setup.rules.is_paper() { none } else { some(choices) }
  if @change(
    (state, stamp) => recording.submit(edit state, stamp, "e", voter_id, serial, action, sent)
  ) {
    packet: Int? = if action is :envelope(it) { it.packet } else { none }
    if @cast.any(it => it.voter_id == voter_id and it.packet == packet) { @copies.add(serial) }
    @cast.push(Cast { serial, voter_id, packet, choices })
    if action is :envelope(it) {
      for detail in it.missing { @missing.add((serial, detail)) }
    }

    @check_rulings(voter_id, action)
  }
}

fn Game.take_step(edit self) {
  if @cast.is_empty() or @dice.chance(0.5) { return @vote("v{@dice.below(voters + 1)}") }

  @act_on(@pick(copy @cast))
}

fn Game.act_on(edit self, cast: Cast) {
  Cast { serial, voter_id, .. } = cast
  if @dice.chance(0.05) { return @enroll(voter_id) }

  actions: List<Action> = [
    :replacement(Replacement { packet: 2, reason: "lost" }),
    :missing_detail(Flag { serial, detail: @pick(["signature", "witness"]) }),
    :correction(Correction {
      serial,
      detail: @pick(["signature", "witness"]),
      received_at: @received_at(),
    }),
    :ruling(Ruling { serial, decision: @pick([:accept, :reject]), reason: "so" }),
    :challenge(NewChallenge {
      serial: if @dice.chance(0.5) { serial } else { none },
      challenger: "Zed",
      reason: "so",
    }),
    :challenge_ruling(ChallengeRuling {
      number: @pick([1, 2]),
      decision: @pick([:uphold, :dismiss]),
      reason: "so",
    }),
  ]

  _ = @act(voter_id, @pick(actions))
}

// Checks what a count did to the lots, by the words of the rule. No entry here has over 25.
fn Game.check_lots(self, earlier: [Lot]) {
  (lots, smallest) = (@state.lots_of("e"), @setup.rules.smallest_group)
  for at, was in earlier {
    expect lots[at] == if was.stage is :agreed { Lot { ..was, stage: :counted } } else { was }
  }

  pending = @cast.filter(it => views.submission(@state, "e", it.serial).status is :pending)
  waiting = @accepted_ballots().filter(it => not earlier.any(was => was.serials.has(it.serial)))
  var next = earlier.size
  for groups in @together {
    own = @ballots_from(groups, waiting).map(it => it.serial)
    size = own.size - if @ballots_from(groups, pending).is_empty() { 0 } else { smallest }
    if size < smallest or not @setup.rules.is_paper() { continue }

    expect lots[next].serials.size == size
    expect lots[next].serials == own.filter(serial => lots[next].serials.has(serial)).sorted()
    next += 1
  }

  expect lots.size == next
}

// Someone reads a lot, in any order. Only Cal makes mistakes, and nobody ever agrees with those.
fn Game.read_one(edit self) {
  lots = views.lots(@state, "e", views.LotSearch { status: none }).lots
  was = @dice.choice(lots.filter(it => it.status is :unread | :read_once)) else return
  by = @pick<Text>(["ann", "bo", "cal"])
  var ballots = @cast.filter(it => was.serials.has(it.serial)).map(it => it.choices)
  @dice.shuffle(edit ballots)
  if by == "cal" {
    edit marks = ballots[0].get_or_insert("council", [])
    if marks.has("Ed") { marks.retain(name => name != "Ed") } else { marks.push("Ed") }
  }

  expect @change(
    (state, _) => paper.record_reading(edit state, "e", was.number, by, ballots),
    access.clerk_rank,
  )

  readers = Set.of(was.read_by + [by]).keys()
  differs = readers.size == 2 and readers.has("cal")
  expect views.lot(@state, "e", was.number) == views.LotView {
    ..was,
    status: if differs { :unread } else if readers.size == 2 { :agreed } else { :read_once },
    read_by: if differs { [] } else { readers },
    disagreements: was.disagreements + if differs { 1 } else { 0 },
  }
}

// The board sends some names, which are often the right number of the tied ones.
fn Game.try_draw(edit self, race: Race) {
  shown = results.one_race(@state, "e", race.id).race
  var names = race.candidates.map(name => Text(name)), size = @dice.below(3)
  if shown.tie is some(tie) and @dice.chance(0.7) { (names, size) = (tie.candidates, tie.seats) }

  draw = Draw { drawn: List.filled_by(size, _ => @pick(names)), reason: "so" }
  is_done = @change((state, stamp) => {
    _ = certifying.certify(edit state, "e", race.id, draw, stamp)
  })

  expect is_done
    == (shown.certificate is none
      and shown.tie is some(tie)
      and size == tie.seats
      and Set.of(draw.drawn).size == size
      and draw.drawn.all(name => tie.candidates.has(name)))

  if is_done and shown.total is some(total) {
    level = total.votes[draw.drawn[0]]
    seated = total.votes.keys().filter(name => total.votes[name] > level or draw.drawn.has(name))
    @draws[race.id] = Certificate { winners: seated, at: @now, by: "bea", draw }
    @check_results()
  }
}

fn Game.count_and_certify(edit self) {
  if @setup.rules.is_paper() {
    for _ in 0..@dice.below(8) { @read_one() }
  }

  earlier = @state.lots_of("e")
  expect @change((state, _) => { _ = count_again(edit state, "e") })
  @check_lots(earlier)
  for race in copy @setup.races {
    @try_draw(race)
    _ = @change((state, stamp) => {
      _ = certifying.certify(edit state, "e", race.id, none, stamp)
    })
  }
}

fn Game.with_status(self, status: outcomes.Status) -> List<SubmissionView> {
  @cast.map(it => views.submission(@state, "e", it.serial)).filter(it => it.status == status)
}

// Makes one of the rulings that the list of pending submissions asks for, which has to be allowed.
fn Game.settle_one(edit self) {
  listed = views.voters(@state, "e", VoterSearch { status: :pending }).voters
  it = @pick(listed.flat_map(voter => voter.submissions.filter(it => it.status is :pending)))
  action: Action = match @pick(it.needs) {
    :missing_detail(_) | :late | :copy | :new_ruling =>
      :ruling(Ruling { serial: it.serial, decision: @pick([:accept, :reject]), reason: "so" })
    :challenge(open) => :challenge_ruling(ChallengeRuling {
      number: open.number,
      decision: @pick([:uphold, :dismiss]),
      reason: "so",
    })
    :waiting(_) => return
  }

  expect @act(it.voter_id, action)
}

fn new_game(seed: u64, is_paper: Bool = false) -> Game {
  var game = Game { dice: random.new(seed), setup: usual_setup(), now: march(1) }
  game.setup.rules.paper = is_paper
  game.setup.rules.late = game.pick(LateRule.all)
  game.setup.rules.replacement = game.pick(ReplacementRule.all)
  game.setup.rules.in_person = game.pick(InPersonRule.all)
  groups: List<Name> = ["North", "South", "At large", "East", "West", "Lake"]
  game.setup.groups = copy groups[..1 + game.dice.below(groups.size)]
  game.state = open_election(game.setup)
  for voter in 0..voters { game.enroll("v{voter}") }
  game
}

test "whatever staff do to a file, a waiver lasts until the board flags that detail" (seed: u64) {
  var game = new_game(seed)
  while game.cast.size < 2 { game.vote("v0") }
  for _ in 0..60 { game.act_on(game.pick(copy game.cast)) }
}

// Closing is refused just until the board has dealt with each submission from an unknown id.
fn Game.close_once_mended(edit self) {
  loop {
    strays = @cast.filter(it => {
      @state.files.get(("e", it.voter_id))?.voter is none and not @is_rejected_by_board(it.serial)
    })

    @together = @true_grouping()
    expect @change((state, stamp) => { _ = closing.close(edit state, "e", stamp.at) })
      == strays.is_empty()
    stray = @dice.choice(strays) else return
    if @dice.chance(0.2) {
      @enroll(stray.voter_id)
    } else {
      expect @act(stray.voter_id, :ruling(Ruling {
        serial: stray.serial,
        decision: :reject,
        reason: "so",
      }))
    }
  }
}

fn play(seed: u64, is_paper: Bool) -> Game {
  var game = new_game(seed, is_paper)
  for _ in 0..game.dice.below(90) {
    game.now = game.now + 20m
    game.take_step()
  }

  game.now = march(4)
  game.close_once_mended()
  game.check_lots([])
  while not game.with_status(:pending).is_empty() {
    game.settle_one()
    game.take_step()
    if game.dice.chance(0.4) { game.count_and_certify() }
  }

  game.count_and_certify()
  while game.state.lots_of("e").any(it => it.stage is not :counted) { game.count_and_certify() }
  for _ in 0..3 { game.take_step() }
  game.count_and_certify()
  game
}

test "the only numbers shown are those of all accepted ballots, and no early certificate is wrong" (
  seed: u64,
) {
  set_time_limit(5m)
  check_ending(play(seed, is_paper: false))
}

// Both kinds are checked against one model of the results, which knows nothing of lots.
test "correctly read, a paper election ends as if its ballots had been sent at logging" (
  seed: u64,
) {
  set_time_limit(5m)
  check_ending(play(seed, is_paper: true))
}

fn check_ending(game: Game) {
  accepted = game.with_status(:accepted)
  expect Set.of(accepted.map(it => it.voter_id)).size == accepted.size
  expect game.cast.all(it => not game.state.box.is_sealed("e", it.serial))

  is_too_small = 0 < accepted.size < game.setup.rules.smallest_group
  expect totals.ballots_counted(game.state, "e") == if is_too_small { 0 } else { accepted.size }
  for race in results.all_races(game.state, "e").races {
    if race.certificate is some(certificate) { expect race.winners == certificate.winners }
  }
}
