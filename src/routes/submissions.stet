// The routes that log envelopes and votes in person, and show what became of them.
import error
import json { Json }
import server/http { Created, Reply, Request, Response, SignedIn }
import server/verbs { Verbs }
import /src/access { Board, Clerk }
import /src/actions { Action, Correction, Decision, Envelope, InPersonVote, MissingDetail, Ruling }
import /src/ballot { Choices }
import /src/election { Code, Details }
import /src/state { database }
import /src/views { SubmissionView }
import /src/voter_file { Packet, Reason }

pub fn add_routes(edit router: http.Router<Text>) {
  router.read("GET /elections/:election_id/submissions/:serial", show)
  router.write("POST /elections/:election_id/submissions/:serial/missing-details", flag_missing)
  router.write("POST /elections/:election_id/submissions/:serial/corrections", correct)
  router.write("POST /elections/:election_id/submissions/:serial/rulings", rule)

  // Without `sensitive`, a hash of the request would be kept for its idempotency key, and could
  // confirm a guess at the ballot.
  router.with(http.Options { sensitive: true, max_body: 2 << 20 }, group => {
    group.write("POST /elections/:election_id/envelopes", log_envelope)
    group.write("POST /elections/:election_id/in-person-votes", log_in_person_vote)
  })
}

fn show(_: Clerk, request: Request, election_id: Code, serial: Code) -> SubmissionView {
  database.read(request, state => views.submission(state, election_id, serial))
}

data NewEnvelope is Json {
  serial: Code,
  voter_id: Code,
  packet: Packet,
  received_at: Moment?,
  missing: Details = [],
  ballot: Choices,
}

fn log_envelope(clerk: Clerk, request: Request, election_id: Code, new: NewEnvelope) -> Response {
  NewEnvelope { serial, voter_id, packet, received_at, missing, ballot } = new
  database.write(request, clerk.caller, (state, tx) => {
    envelope = Envelope { serial, packet, received_at: received_at else tx.now, missing }
    state.submit(access.stamp(tx), election_id, voter_id, serial, :envelope(envelope), ballot)
    Created(views.submission(state, election_id, serial)).respond()
  })
}

data NewInPersonVote is Json { serial: Code, voter_id: Code, received_at: Moment?, ballot: Choices }

fn log_in_person_vote(
  clerk: Clerk,
  request: Request,
  election_id: Code,
  new: NewInPersonVote,
) -> Response {
  NewInPersonVote { serial, voter_id, received_at, ballot } = new
  database.write(request, clerk.caller, (state, tx) => {
    vote = InPersonVote { serial, received_at: received_at else tx.now }
    state.submit(access.stamp(tx), election_id, voter_id, serial, :in_person_vote(vote), ballot)
    Created(views.submission(state, election_id, serial)).respond()
  })
}

// Records an action on a submission's file, and replies with the submission as it then stands.
// `action_at` is given the time of the change.
fn act(
  caller: SignedIn<Text>,
  request: Request,
  election_id: Str,
  serial: Str,
  action_at: pure fn(Moment) -> Action,
) -> Response {
  database.write(request, caller, (state, tx) => {
    (voter_id, _) = error.found(state.sender_of(election_id, serial))
    state.record(
      access.stamp(tx),
      election_id,
      state.election(election_id),
      voter_id,
      action_at(tx.now),
    )
    http.json_of(200, views.submission(state, election_id, serial))
  })
}

data NewMissingDetail is Json { detail: Code }

fn flag_missing(
  clerk: Clerk,
  request: Request,
  election_id: Code,
  serial: Code,
  new: NewMissingDetail,
) -> Response {
  found = MissingDetail { serial, detail: new.detail }
  act(clerk.caller, request, election_id, serial, _ => :missing_detail(found))
}

data NewCorrection is Json { detail: Code, received_at: Moment? }

fn correct(
  clerk: Clerk,
  request: Request,
  election_id: Code,
  serial: Code,
  new: NewCorrection,
) -> Response {
  act(clerk.caller, request, election_id, serial, now => {
    :correction(Correction { serial, detail: new.detail, received_at: new.received_at else now })
  })
}

data NewRuling is Json { decision: Decision, reason: Reason }

fn rule(
  board: Board,
  request: Request,
  election_id: Code,
  serial: Code,
  new: NewRuling,
) -> Response {
  ruling = Ruling { serial, decision: new.decision, reason: new.reason }
  act(board.caller, request, election_id, serial, _ => :ruling(ruling))
}
