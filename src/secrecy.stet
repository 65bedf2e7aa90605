// Proves that no reply says anything about a ballot that's in the box, that until an election is
// final its votes show only in who is certain to win, and that a breakdown doesn't go by what any
// count took. Nothing calls this code.
import error
import server/http
import ./access { Stamp }
import ./accounting { Progress }
import ./ballot { Ballot, Choices }
import ./ballot_box { BallotBox }
import ./breakdown
import ./closing
import ./counting
import ./election { Code, Draw, Race, Setup }
import ./erasing
import ./paper
import ./requests { Change, Count, Get, NewSubmission }
import ./results
import ./sorting
import ./state { State }
import ./totals
import ./votes { Votes }
import ./winners

type Outcome = replied(http.Response) | refused(error.Error)

fn outcome_of(state: State, get: Get) -> Outcome {
  response = requests.reply_to(state, get) catch refusal { return :refused(refusal) }
  :replied(response)
}

spec fn is_about_no_other(get: Get, election_id: Str) -> Bool {
  if get is :about(asked, _) { asked == election_id }
}

// Swapping the whole box for any other makes no difference to any reply or refusal.
pub fn ballots_change_no_reply(
  edit state: State,
  get: Get,
  take other: BallotBox,
) -> ProofOnly<Bool> fails nothing {
  claim result

  before = outcome_of(state, get)
  state.box = other
  after = outcome_of(state, get)
  proof_only(identical(before, after))
}

// Which candidates are certain to win a race, if these are its election's totals.
fn has_won(race: Race, race_at: Size, counted: Votes, outstanding: Size) -> List<Bool>? {
  winners.certain_winners(counted.tallies[race_at].votes, race.seats, outstanding)
}

// Whether the election isn't final, and `b` is `a` with any other breakdowns, and any other totals
// that have as many ballots and the same certain winners.
spec fn differ_in_early_votes(a: State, b: State, election_id: Str) -> Bool {
  setup = a.elections.row(election_id)?.setup else return false
  progress = accounting.progress(a, election_id, setup.rules)
  (progress.pending_voters > 0 or progress.uncounted > 0)
    and identical(b, State { ..a, totals: b.totals, breakdowns: b.breakdowns })
    and totals.ballots_counted(a, election_id) == totals.ballots_counted(b, election_id)
    and every at, race in setup.races {
      has_won(race, at, totals.of(a, election_id, setup.races), progress.outstanding())
        == has_won(race, at, totals.of(b, election_id, setup.races), progress.outstanding())
    }
}

// Until an election is final, its counted votes make no difference to any GET's reply or refusal,
// except through who is certain to win.
pub fn early_votes_change_no_reply(
  a: State,
  b: State,
  election_id: Str,
  get: Get,
) -> ProofOnly<Bool> fails nothing {
  proved require differ_in_early_votes(a, b, election_id), is_about_no_other(get, election_id)
  claim result

  proof all_races_agree(a, b, election_id)
  proof if get is :about(_, :one_race(id)) { one_race_agrees(a, b, election_id, id) }
  (first, second) = (outcome_of(a, get), outcome_of(b, get))
  proof_only(identical(first, second))
}

proof fn all_races_agree(a: State, b: State, election_id: Str) {
  require differ_in_early_votes(a, b, election_id)
  claim if results.all_races(a, election_id) returns first {
    if results.all_races(b, election_id) returns second { identical(first, second) }
  }
}

proof fn one_race_agrees(a: State, b: State, election_id: Str, race_id: Str) {
  require differ_in_early_votes(a, b, election_id)
  claim if results.one_race(a, election_id, race_id) returns first {
    if results.one_race(b, election_id, race_id) returns second { identical(first, second) }
  }
}

fn outcome_of_change(edit state: State, stamp: Stamp, election_id: Str, change: Change) -> Outcome {
  response = requests.carry_out(edit state, stamp, election_id, change) catch refusal {
    return :refused(refusal)
  }

  :replied(response)
}

// The same goes for certifying, with a draw or without. No other write's answer goes by the votes.
pub fn early_votes_change_no_certificate(
  edit a: State,
  edit b: State,
  election_id: Str,
  race_id: Code,
  draw: Draw?,
  stamp: Stamp,
) -> ProofOnly<Bool> fails nothing {
  proved require differ_in_early_votes(a, b, election_id)
  claim result

  first = outcome_of_change(edit a, stamp, election_id, :certify(race_id, draw))
  second = outcome_of_change(edit b, stamp, election_id, :certify(race_id, draw))
  proof_only(identical(first, second))
}

// If an election has a stored breakdown, any other totals with as many ballots give the same
// `by_group`, shown or hidden. `ballots_change_no_reply` says the same of what's in the box.
pub proof fn counts_change_no_breakdown(a: State, b: State, election_id: Str, race_id: Str) {
  require a.breakdowns.has(election_id), identical(b, State { ..a, totals: b.totals })
  require totals.ballots_counted(a, election_id) == totals.ballots_counted(b, election_id)

  claim if results.one_race(a, election_id, race_id) returns first {
    if results.one_race(b, election_id, race_id) returns second {
      identical(first.by_group, second.by_group)
    }
  }
}

// Erasing a final election's hidden votes makes no difference to any GET's reply or refusal.
pub fn erasing_changes_no_reply(
  edit state: State,
  election_id: Str,
  setup: Setup,
  get: Get,
) -> ProofOnly<Bool> fails nothing {
  proved require state.elections.row(election_id)?.setup == setup
  proved require accounting.is_final(state, election_id, setup.rules)
  proved require is_about_no_other(get, election_id)
  claim result

  before = outcome_of(state, get)
  erasing.erase_hidden_votes(edit state, election_id, setup)
  proof if get is :about(_, :one_race(id)) {
    erased_race_agrees(old state, state, election_id, setup, id)
  }

  after = outcome_of(state, get)
  proof_only(identical(before, after))
}

proof fn erased_race_agrees(a: State, b: State, election_id: Str, setup: Setup, race_id: Str) {
  require a.elections.row(election_id)?.setup == setup
  require identical(b, State { ..a, breakdowns: b.breakdowns })
  require if a.breakdowns.row(election_id) is some(was) {
    b.breakdowns.row(election_id) is some(now) and now.is_erased_from(was, setup)
  } else {
    not b.breakdowns.has(election_id)
  }

  claim if results.one_race(a, election_id, race_id) returns first {
    if results.one_race(b, election_id, race_id) returns second { identical(first, second) }
  }

  if a.breakdowns.row(election_id) is some(was)
      and b.breakdowns.row(election_id) is some(now)
      and setup.races.find_where(race => race.id[..] == race_id) is some(at) {
    breakdown.erasing_shows_the_same(was, now, setup, at)
  }
}

// Whether they differ only in what's made from ballots.
spec fn differ_in_votes(a: State, b: State) -> Bool {
  identical(b, State { ..a, box: b.box, totals: b.totals, breakdowns: b.breakdowns })
}

// No ballot or stored vote makes a difference to a change's reply or refusal, or to what it saves
// outside the box. Certifying alone goes by the totals, and a reading by its own lot's last one.
pub fn votes_change_no_write(
  edit a: State,
  edit b: State,
  stamp: Stamp,
  election_id: Str,
  change: Change,
) -> ProofOnly<Bool> fails nothing {
  proved require differ_in_votes(a, b)
  proved require if change is :certify(_, _) { identical(a.totals, b.totals) }
  proved require if change is :read_lot(number, _) {
    identical(a.box.reading_of(election_id, number), b.box.reading_of(election_id, number))
  }

  claim result

  first = outcome_of_change(edit a, stamp, election_id, change)
  second = outcome_of_change(edit b, stamp, election_id, change)
  proof_only(identical(first, second) and differ_in_votes(a, b))
}

// The same goes for the choices that come with a submission, unless they name something that isn't
// on the ballot.
pub fn choices_change_no_write(
  edit a: State,
  edit b: State,
  stamp: Stamp,
  election_id: Str,
  new: NewSubmission,
  choices: Choices,
  other: Choices,
) -> ProofOnly<Bool> fails nothing {
  proved require identical(a, b)
  claim result

  races = a.elections.get(election_id)?.setup.races else return proof_only(true)
  _ = (Ballot(races, choices), Ballot(races, other)) catch _ { return proof_only(true) }
  first = outcome_of_change(edit a, stamp, election_id, :submit(new, choices))
  second = outcome_of_change(edit b, stamp, election_id, :submit(new, other))
  proof_only(identical(first, second) and identical(b, State { ..a, box: b.box }))
}

// Nor do the marks of a reading, or of the one that's stored, except for whether another account's
// agrees. An account can't even tell that of its own two.
pub fn marks_change_no_reading(
  edit a: State,
  edit b: State,
  stamp: Stamp,
  election_id: Str,
  number: Int,
  read: List<Choices>,
  other: List<Choices>,
) -> ProofOnly<Bool> fails nothing {
  proved require differ_in_votes(a, b) and read.size == other.size
  claim result

  races = a.elections.get(election_id)?.setup.races else return proof_only(true)
  ballots = (paper.ballots_of(races, read), paper.ballots_of(races, other)) catch _ {
    return proof_only(true)
  }

  is_second = a.lots.get((election_id, number)) is some(it)
    and it.stage is :read_once
    and not it.read_by.has(stamp.by)
  if is_second
      and a.box.was_read_as(election_id, number, ballots.0)
        != b.box.was_read_as(election_id, number, ballots.1) {
    return proof_only(true)
  }

  first = outcome_of_change(edit a, stamp, election_id, :read_lot(number, read))
  second = outcome_of_change(edit b, stamp, election_id, :read_lot(number, other))
  proof_only(identical(first, second) and differ_in_votes(a, b))
}

type CountOutcome = counted(Progress) | refused(error.Error)

fn refusal_of_count(state: State, now: Moment, election_id: Str, kind: Count) -> error.Error? {
  _ = match kind {
    :closing => closing.ready_to_close(state, election_id, now)
    :later => state.closed_election(election_id)
  } catch refusal {
    return refusal
  }

  none
}

fn outcome_of_count(edit state: State, now: Moment, election_id: Str, kind: Count) -> CountOutcome {
  claim if refusal_of_count(old state, now, election_id, kind) is some(refusal) {
    identical(result, :refused(refusal))
  } else {
    result is :counted(_)
  }

  :counted(requests.make_count(edit state, now, election_id, kind) catch refusal {
    return :refused(refusal)
  })
}

// A count's reply or refusal goes by which serials are sealed or in agreed lots, and by how many
// ballots are counted and held back, but not by what any of them says.
pub fn marks_change_no_count(
  edit a: State,
  edit b: State,
  now: Moment,
  election_id: Str,
  kind: Count,
) -> ProofOnly<Bool> fails nothing {
  proved require differ_in_votes(a, b) and a.box.seals_the_same(b.box, election_id)
  proved require a.box.held_back(election_id) == b.box.held_back(election_id)
  proved require totals.counted(a, election_id, :ballots)
    == totals.counted(b, election_id, :ballots)
  claim result

  proof if a.elections.row(election_id)?.setup is some(setup) {
    sorting.marks_change_no_number(a.box, b.box, election_id, setup, a.files_of(election_id))
    prove counting.number_to_take(a, election_id, setup)
      == counting.number_to_take(b, election_id, setup)
  }

  // What `outcome_of_count` claims is only known where these calls return.
  _ = (refusal_of_count(a, now, election_id, kind), refusal_of_count(b, now, election_id, kind))
  first = outcome_of_count(edit a, now, election_id, kind)
  second = outcome_of_count(edit b, now, election_id, kind)
  proof_only(identical(first, second))
}
