// The routes that log envelopes and votes in person, and show what became of them.
import json { Json }
import server/http { Request, Response }
import server/verbs { Verbs }
import /src/access { Board, Clerk }
import /src/actions { Decision, Flag, Ruling }
import /src/ballot { Choices }
import /src/election { Code, Details }
import /src/requests { NewSubmission }
import /src/voter_file { Packet, Reason }

pub fn add_routes(edit router: http.Router<Text>) {
  router.read("GET /elections/:election_id/submissions/:serial", show)
  router.write("POST /elections/:election_id/submissions/:serial/missing-details", flag_missing)
  router.write("POST /elections/:election_id/submissions/:serial/corrections", correct)
  router.write("POST /elections/:election_id/submissions/:serial/rulings", rule)

  // Without `sensitive`, a hash of the request would be kept for its idempotency key, and could
  // confirm a guess at the ballot.
  router.with(http.Options { sensitive: true, max_body: 2 << 20 }, group => {
    group.write("POST /elections/:election_id/envelopes", log_envelope)
    group.write("POST /elections/:election_id/in-person-votes", log_in_person_vote)
  })
}

fn show(_: Clerk, request: Request, election_id: Code, serial: Code) -> Response {
  requests.read(request, :about(election_id, :submission(serial)))
}

data NewEnvelope is Json {
  serial: Code,
  voter_id: Code,
  packet: Packet,
  received_at: Moment?,
  missing: Details = [],
  ballot: Choices?,
}

fn log_envelope(clerk: Clerk, request: Request, election_id: Code, new: NewEnvelope) -> Response {
  NewEnvelope { serial, voter_id, packet, received_at, missing, ballot } = new
  envelope = NewSubmission { serial, voter_id, packet, received_at, missing }
  requests.write(request, clerk.caller, election_id, :submit(envelope, ballot))
}

data NewInPersonVote is Json {
  serial: Code,
  voter_id: Code,
  received_at: Moment?,
  ballot: Choices?,
}

fn log_in_person_vote(
  clerk: Clerk,
  request: Request,
  election_id: Code,
  new: NewInPersonVote,
) -> Response {
  NewInPersonVote { serial, voter_id, received_at, ballot } = new
  vote = NewSubmission { serial, voter_id, packet: none, received_at }
  requests.write(request, clerk.caller, election_id, :submit(vote, ballot))
}

data NewMissingDetail is Json { detail: Code }

fn flag_missing(
  clerk: Clerk,
  request: Request,
  election_id: Code,
  serial: Code,
  new: NewMissingDetail,
) -> Response {
  flag = Flag { serial, detail: new.detail }
  requests.write(
    request,
    clerk.caller,
    election_id,
    :act_on_submission(serial, :missing_detail(flag)),
  )
}

data NewCorrection is Json { detail: Code, received_at: Moment? }

fn correct(
  clerk: Clerk,
  request: Request,
  election_id: Code,
  serial: Code,
  new: NewCorrection,
) -> Response {
  requests.write(request, clerk.caller, election_id, :correct(serial, new.detail, new.received_at))
}

data NewRuling is Json { decision: Decision, reason: Reason }

fn rule(
  board: Board,
  request: Request,
  election_id: Code,
  serial: Code,
  new: NewRuling,
) -> Response {
  ruling = Ruling { serial, decision: new.decision, reason: new.reason }
  requests.write(request, board.caller, election_id, :act_on_submission(serial, :ruling(ruling)))
}
