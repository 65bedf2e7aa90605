// The routes that log envelopes and votes in person, and show what became of them.
import json { Json }
import server/http { Created, Reply, Request, Response }
import server/verbs { Verbs }
import /src/access { Clerk }
import /src/actions { Envelope, InPersonVote }
import /src/ballot { Choices }
import /src/election { Code, Details }
import /src/state { database }
import /src/views { SubmissionView }
import /src/voter_file { Packet }

pub fn add_routes(edit router: http.Router<Text>) {
  router.read("GET /elections/:election_id/submissions/:serial", show)

  // Without `sensitive`, a hash of the request would be kept for its idempotency key, and could
  // confirm a guess at the ballot.
  router.with(http.Options { sensitive: true, max_body: 2 << 20 }, group => {
    group.write("POST /elections/:election_id/envelopes", log_envelope)
    group.write("POST /elections/:election_id/in-person-votes", log_in_person_vote)
  })
}

fn show(_: Clerk, request: Request, election_id: Code, serial: Code) -> SubmissionView {
  database.read(request, state => views.submission(state, election_id, serial))
}

data NewEnvelope is Json {
  serial: Code,
  voter_id: Code,
  packet: Packet,
  received_at: Moment?,
  missing: Details = [],
  ballot: Choices,
}

fn log_envelope(clerk: Clerk, request: Request, election_id: Code, new: NewEnvelope) -> Response {
  NewEnvelope { serial, voter_id, packet, received_at, missing, ballot } = new
  database.write(request, clerk.caller, (state, tx) => {
    envelope = Envelope { serial, packet, received_at: received_at else tx.now, missing }
    state.submit(tx, election_id, voter_id, serial, :envelope(envelope), ballot)
    Created(views.submission(state, election_id, serial)).respond()
  })
}

data NewInPersonVote is Json { serial: Code, voter_id: Code, received_at: Moment?, ballot: Choices }

fn log_in_person_vote(
  clerk: Clerk,
  request: Request,
  election_id: Code,
  new: NewInPersonVote,
) -> Response {
  NewInPersonVote { serial, voter_id, received_at, ballot } = new
  database.write(request, clerk.caller, (state, tx) => {
    vote = InPersonVote { serial, received_at: received_at else tx.now }
    state.submit(tx, election_id, voter_id, serial, :in_person_vote(vote), ballot)
    Created(views.submission(state, election_id, serial)).respond()
  })
}
