// Proves that no GET says anything about a ballot that's in the box, that until an election is
// final its votes show only in who is certain to win, and that a breakdown doesn't go by what any
// count took. Nothing calls this code.
import error
import server/http
import ./access { Stamp }
import ./ballot_box { BallotBox, Batch }
import ./counting
import ./election { Race }
import ./requests { Get }
import ./results
import ./state { State }
import ./winners

type Outcome = replied(http.Response) | refused(error.Error)

fn outcome_of(state: State, election_id: Str, get: Get) -> Outcome {
  response = requests.reply_to(state, election_id, get) catch refusal { return :refused(refusal) }
  :replied(response)
}

// Swapping the whole box for any other makes no difference to any reply or refusal.
pub fn ballots_change_no_reply(
  edit state: State,
  election_id: Str,
  get: Get,
  take other: BallotBox,
) -> ProofOnly<Bool> fails nothing {
  claim result

  before = outcome_of(state, election_id, get)
  state.box = other
  after = outcome_of(state, election_id, get)
  proof_only(identical(before, after))
}

// Which candidates are certain to win a race, if these are its election's batches.
fn has_won(race: Race, race_at: Size, batches: [Batch], outstanding: Size) -> List<Bool>? {
  winners.certain_winners(ballot_box.total(batches, race_at, race).votes, race.seats, outstanding)
}

// Whether the election isn't final, and `b` is `a` with any other breakdowns, and any other batches
// that have as many ballots and the same certain winners.
spec fn differ_in_early_votes(a: State, b: State, election_id: Str) -> Bool {
  setup = a.elections.row(election_id)?.setup else return false
  progress = a.progress(election_id, setup.rules)
  (progress.pending_voters > 0 or progress.uncounted > 0)
    and identical(b, State { ..a, batches: b.batches, breakdowns: b.breakdowns })
    and a.ballots_counted(election_id) == b.ballots_counted(election_id)
    and every at, race in setup.races {
      has_won(race, at, a.batches_of(election_id), progress.outstanding())
        == has_won(race, at, b.batches_of(election_id), progress.outstanding())
    }
}

// Until an election is final, its counted votes make no difference to any GET's reply or refusal,
// except through who is certain to win.
pub fn early_votes_change_no_reply(
  a: State,
  b: State,
  election_id: Str,
  get: Get,
) -> ProofOnly<Bool> fails nothing {
  proved require differ_in_early_votes(a, b, election_id)
  claim result

  proof all_races_agree(a, b, election_id)
  proof if get is :one_race(id) { one_race_agrees(a, b, election_id, id) }
  (first, second) = (outcome_of(a, election_id, get), outcome_of(b, election_id, get))
  proof_only(identical(first, second))
}

proof fn all_races_agree(a: State, b: State, election_id: Str) {
  require differ_in_early_votes(a, b, election_id)
  claim if results.all_races(a, election_id) returns first {
    if results.all_races(b, election_id) returns second { identical(first, second) }
  }
}

proof fn one_race_agrees(a: State, b: State, election_id: Str, race_id: Str) {
  require differ_in_early_votes(a, b, election_id)
  claim if results.one_race(a, election_id, race_id) returns first {
    if results.one_race(b, election_id, race_id) returns second { identical(first, second) }
  }
}

fn outcome_of_certifying(
  edit state: State,
  election_id: Str,
  race_id: Str,
  stamp: Stamp,
) -> Outcome {
  certificate = counting.certify(edit state, election_id, race_id, stamp) catch refusal {
    return :refused(refusal)
  }

  :replied(http.json_of(201, certificate))
}

// The same goes for certifying, which is the only write whose answer goes by the votes.
pub fn early_votes_change_no_certificate(
  edit a: State,
  edit b: State,
  election_id: Str,
  race_id: Str,
  stamp: Stamp,
) -> ProofOnly<Bool> fails nothing {
  proved require differ_in_early_votes(a, b, election_id)
  claim result

  first = outcome_of_certifying(edit a, election_id, race_id, stamp)
  second = outcome_of_certifying(edit b, election_id, race_id, stamp)
  proof_only(identical(first, second))
}

// If an election has a stored breakdown, any other batches with as many ballots give the same
// `by_group`, shown or hidden. `ballots_change_no_reply` says the same of what's in the box.
pub proof fn counts_change_no_breakdown(a: State, b: State, election_id: Str, race_id: Str) {
  require a.breakdowns.has(election_id), identical(b, State { ..a, batches: b.batches })
  require a.ballots_counted(election_id) == b.ballots_counted(election_id)

  claim if results.one_race(a, election_id, race_id) returns first {
    if results.one_race(b, election_id, race_id) returns second {
      identical(first.by_group, second.by_group)
    }
  }
}
