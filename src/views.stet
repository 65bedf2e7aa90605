// What the routes show of the stored data.
import error
import json { Json }
import server/http
import ./accounting { Accounting }
import ./actions { HistoryLine }
import ./election { Rules, Setup }
import ./lot { Lot, Stage }
import ./outcomes { Need, Rejection, Standing, Status }
import ./state { State }
import ./voter_file { Challenge, Verdict, Voter, VoterFile }

pub data ElectionSummary is Json { id: Text, name: Text }

pub fn elections(state: State) -> List<ElectionSummary> {
  state.elections.all()
    .to_list()
    .map(((id, election)) => ElectionSummary { id, name: election.setup.name })
}

pub data ElectionView is Json { setup: Setup, is_closed: Bool, accounting: Accounting }

pub fn election(state: State, election_id: Str) -> ElectionView {
  found = state.election(election_id)
  sum = accounting.add_up(state, election_id, found.setup.rules)
  ElectionView { setup: found.setup, is_closed: found.is_closed(), accounting: sum }
}

pub data SubmissionView is Json {
  serial: Text,
  voter_id: Text,
  packet: Int?,  // none for a vote in person
  received_at: Moment,
  status: Status,
  rejected_for: Rejection?,
  needs: List<Need>,
}

fn submission_at(
  rules: Rules,
  voter_id: Str,
  file: VoterFile,
  standings: [Standing],
  at: Size,
) -> SubmissionView {
  it = file.submissions[at]
  SubmissionView {
    serial: it.serial,
    voter_id,
    packet: if it.channel is :absentee(packet) { packet } else { none },
    received_at: it.received_at,
    status: outcomes.status_among(rules, file, standings, at),
    rejected_for: if standings[at] is :invalid(reason) { reason } else { none },
    needs: outcomes.needs(rules, file, standings, at),
  }
}

pub fn submission(state: State, election_id: Str, serial: Str) -> SubmissionView {
  (voter_id, file) = error.found(state.sender_of(election_id, serial))
  rules = state.election(election_id).setup.rules
  submission_at(rules, voter_id, file, outcomes.standings_of(rules, file), file.position_of(serial))
}

pub data ChallengeView is Json {
  number: Int,
  serial: Text?,
  challenger: Text,
  reason: Text,
  verdict: Verdict,
}

fn challenge_at(file: VoterFile, at: Size) -> ChallengeView {
  Challenge { serial, challenger, reason, verdict } = file.challenges[at]
  ChallengeView { number: at + 1, serial, challenger, reason, verdict }
}

pub data VoterView is Json {
  id: Text,
  on_roll: Voter?,
  newest_packet: Int,
  submissions: List<SubmissionView>,
  challenges: List<ChallengeView>,
}

fn file_view(rules: Rules, voter_id: Str, file: VoterFile) -> VoterView {
  standings = outcomes.standings_of(rules, file)
  VoterView {
    id: voter_id,
    on_roll: file.voter,
    newest_packet: file.newest_packet,
    submissions: List.filled_by(
      file.submissions.size,
      at => submission_at(rules, voter_id, file, standings, at),
    ),
    challenges: List.filled_by(file.challenges.size, at => challenge_at(file, at)),
  }
}

pub fn voter(state: State, election_id: Str, voter_id: Str) -> VoterView {
  file = error.found(state.files.get((election_id, voter_id)))
  file_view(state.election(election_id).setup.rules, voter_id, file)
}

type PageSize = Int where 1 <= it <= 1_000

// With a `status`, it asks for just the voters who have a submission with that status.
pub data VoterSearch is http.Query { status: Status?, from: Text = "", limit: PageSize = 100 }

pub data VoterPage is Json { voters: List<VoterView>, next: Text? }

pub fn voters(state: State, election_id: Str, search: VoterSearch) -> VoterPage {
  rules = state.election(election_id).setup.rules
  page = state.files.all().under(election_id).page(search.from, search.limit, ((_, id), file) => {
    if search.status is some(status) and not outcomes.has_status(rules, file, status) {
      return none
    }

    file_view(rules, id, file)
  })

  VoterPage { voters: page.items, next: page.next }
}

pub fn history(state: State, election_id: Str, voter_id: Str) -> List<HistoryLine> {
  if not state.files.has((election_id, voter_id)) { fail error.not_found() }

  state.history.all().under((election_id, voter_id)).values()
}

pub data LotView is Json {
  number: Int,
  serials: List<Text>,
  status: Stage,
  read_by: List<Text>,
  disagreements: Int,
}

fn lot_view(number: Int, shown: Lot) -> LotView {
  Lot { serials, stage, read_by, disagreements, .. } = shown
  LotView { number, serials, status: stage, read_by, disagreements }
}

pub fn lot(state: State, election_id: Str, number: Int) -> LotView {
  lot_view(number, error.found(state.lots.get((election_id, number))))
}

pub data LotSearch is http.Query { status: Stage?, from: Text = "", limit: PageSize = 100 }

pub data LotPage is Json { lots: List<LotView>, next: Text? }

pub fn lots(state: State, election_id: Str, search: LotSearch) -> LotPage {
  if not state.elections.has(election_id) { fail error.not_found() }

  page = state.lots.all().under(election_id).page(search.from, search.limit, ((_, number), it) => {
    if search.status is some(status) and it.stage != status { return none }

    lot_view(number, it)
  })

  LotPage { lots: page.items, next: page.next }
}
