// Every request about an election, and the reply to each. package.stet lets no route reach an
// election's data except by `read`, `write` and `count`, so secrecy.stet covers any new one too.
import error
import logging
import server/http { Created, Reply, Request, Response, SignedIn }
import ./access { Stamp }
import ./accounting { Progress, voters_with }
import ./actions { Action, Correction, Envelope, InPersonVote }
import ./ballot { Choices, Figure }
import ./certifying
import ./closing
import ./counting
import ./election { Code, Details, Draw, Election, Setup }
import ./paper
import ./recording
import ./results
import ./state { database, State }
import ./totals
import ./views { LotSearch, VoterSearch }
import ./voter_file { Packet, Voter }

pub type Get = all_elections | about(election_id: Text, subject: Subject)

pub type Subject =
  | election
  | voters(VoterSearch)
  | voter(id: Text)
  | history(voter_id: Text)
  | submission(serial: Text)
  | lots(LotSearch)
  | lot(number: Int)
  | all_races
  | one_race(id: Text)

pub fn read(request: Request, get: Get) -> Response {
  database.read(request, state => reply_to(state, get))
}

pub fn reply_to(state: State, get: Get) -> Response {
  :about(election_id, subject) = get else return http.json_of(200, views.elections(state))
  match subject {
    :election => http.json_of(200, views.election(state, election_id))
    :voters(search) => http.json_of(200, views.voters(state, election_id, search))
    :voter(id) => http.json_of(200, views.voter(state, election_id, id))
    :history(voter_id) => http.json_of(200, views.history(state, election_id, voter_id))
    :submission(serial) => http.json_of(200, views.submission(state, election_id, serial))
    :lots(search) => http.json_of(200, views.lots(state, election_id, search))
    :lot(number) => http.json_of(200, views.lot(state, election_id, number))
    :all_races => http.json_of(200, results.all_races(state, election_id))
    :one_race(id) => http.json_of(200, results.one_race(state, election_id, id))
  }
}

// An envelope, or with no `packet` a vote in person. With no `received_at`, it came just now.
pub data NewSubmission {
  serial: Code,
  voter_id: Code,
  packet: Packet?,
  received_at: Moment?,
  missing: Details = [],
}

pub type Change =
  | set_up(Setup)
  | enroll(List<(Code, Voter)>)
  | submit(NewSubmission, Choices?)
  | correct(serial: Code, detail: Code, received_at: Moment?)
  | act_on_submission(serial: Code, action: Action)
  | act_on_voter(id: Code, action: Action)
  | read_lot(number: Int, ballots: List<Choices>)
  | certify(race_id: Code, draw: Draw?)

pub fn write(
  request: Request,
  caller: SignedIn<Text>,
  election_id: Str,
  change: Change,
) -> Response {
  database.write(
    request,
    caller,
    (state, tx) => carry_out(edit state, access.stamp(tx), election_id, change),
  )
}

pub fn carry_out(edit state: State, stamp: Stamp, election_id: Str, change: Change) -> Response {
  match change {
    :set_up(setup) => set_up(edit state, election_id, setup)
    :enroll(voters) => {
      recording.enroll(edit state, stamp, election_id, voters)
      http.empty(204)
    }
    :submit(new, choices) => submit(edit state, stamp, election_id, new, choices)
    :correct(serial, detail, received_at) => {
      correction = Correction { serial, detail, received_at: received_at else stamp.at }
      act_on_submission(edit state, stamp, election_id, serial, :correction(correction))
    }
    :act_on_submission(serial, action) =>
      act_on_submission(edit state, stamp, election_id, serial, action)
    :act_on_voter(id, action) => act_on_voter(edit state, stamp, election_id, id, action)
    :read_lot(number, ballots) => {
      paper.record_reading(edit state, election_id, number, stamp.by, ballots)
      http.json_of(200, views.lot(state, election_id, number))
    }
    :certify(race_id, draw) =>
      Created(certifying.certify(edit state, election_id, race_id, draw, stamp)).respond()
  }
}

fn set_up(edit state: State, election_id: Str, setup: Setup) -> Response {
  if state.elections.has(election_id) {
    fail error.conflict("An election has that id, and can't be changed.", code: "election_exists")
  }

  state.elections.insert(election_id, Election { setup })
  Created(setup).respond()
}

fn submit(
  edit state: State,
  stamp: Stamp,
  election_id: Str,
  new: NewSubmission,
  choices: Choices?,
) -> Response {
  // The submission goes on its voter's file. Until closing, what was chosen is sealed under its
  // serial.
  claim if succeeds {
    state.files.row((election_id, new.voter_id)) is some(file)
      and file.submissions.size > 0
      and file.submissions[file.submissions.size - 1].serial == new.serial
  }

  claim if succeeds
      and state.elections.row(election_id) is some(election)
      and not election.is_closed()
      and not election.setup.rules.is_paper() {
    choices is some(chosen) and every figure: Figure {
      state.box.adds_to(election_id, new.serial, election.setup.races, figure)
        == ballot.is_meant_for(chosen, election.setup.races, figure)
    }
  }

  // A paper election takes no ballot with a name.
  claim if succeeds and state.elections.row(election_id)?.setup.rules.paper == true {
    choices is none and identical(state.box, (old state).box)
  }

  (serial, received_at) = (new.serial, new.received_at else stamp.at)
  action: Action = match new.packet {
    some(packet) => :envelope(Envelope { serial, packet, received_at, missing: new.missing })
    none => :in_person_vote(InPersonVote { serial, received_at })
  }

  recording.submit(edit state, stamp, election_id, new.voter_id, serial, action, choices)
  Created(views.submission(state, election_id, serial)).respond()
}

// Records an action on a submission's file, and replies with the submission as it then stands.
fn act_on_submission(
  edit state: State,
  stamp: Stamp,
  election_id: Str,
  serial: Str,
  action: Action,
) -> Response {
  (voter_id, _) = error.found(state.sender_of(election_id, serial))
  recording.record(edit state, stamp, election_id, state.election(election_id), voter_id, action)
  http.json_of(200, views.submission(state, election_id, serial))
}

// Records an action on a file that already exists, and replies with the file as it then stands.
fn act_on_voter(
  edit state: State,
  stamp: Stamp,
  election_id: Str,
  voter_id: Str,
  action: Action,
) -> Response {
  if not state.files.has((election_id, voter_id)) { fail error.not_found() }

  recording.record(edit state, stamp, election_id, state.election(election_id), voter_id, action)
  http.json_of(200, views.voter(state, election_id, voter_id))
}

// A count is the only change that opens ballots.
pub type Count = closing | later

pub fn count(request: Request, caller: SignedIn<Text>, election_id: Str, kind: Count) -> Response {
  response = database.write(request, caller, (state, tx) => {
    http.json_of(200, make_count(edit state, tx.now, election_id, kind))
  })

  // The store's journal still has each ballot beside its serial, the readings that are done with,
  // and any hidden votes. The count stands even if this fails, and the store's upkeep then erases
  // them within a day.
  database.erase_removed_data() catch failure {
    logging.warn("opened ballots aren't erased yet", [("why", "{failure}")])
  }

  response
}

pub fn make_count(edit state: State, now: Moment, election_id: Str, kind: Count) -> Progress {
  claim if succeeds { counting.is_one_count(old state, state, election_id) }

  claim if succeeds {
    (old state).elections.row(election_id)?.setup is some(setup)
      and result.counted
        == totals.counted(old state, election_id, :ballots)
          + counting.number_to_take(old state, election_id, setup)
      and result.counted + result.uncounted
        == voters_with((old state).files_of(election_id), setup.rules, :accepted)
      and result.pending_voters
        == voters_with((old state).files_of(election_id), setup.rules, :pending)
  }

  match kind {
    :closing => closing.close(edit state, election_id, now)
    :later => counting.count_again(edit state, election_id)
  }
}
