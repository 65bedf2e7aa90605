// What the routes show of the stored data.
import error
import json { Json }
import ./actions { Entry }
import ./election { Setup }
import ./state { State }
import ./voter_file { Voter }

pub data ElectionSummary is Json { id: Text, name: Text }

pub fn elections(state: State) -> List<ElectionSummary> {
  state.elections.all()
    .to_list()
    .map(((id, election)) => ElectionSummary { id, name: election.setup.name })
}

pub data ElectionView is Json { setup: Setup }

pub fn election(state: State, election_id: Str) -> ElectionView {
  ElectionView { setup: state.election(election_id).setup }
}

pub data VoterView { id: Text, on_roll: Voter? }
pub VoterView is Json { writes_null = true }

pub fn voter(state: State, election_id: Str, voter_id: Str) -> VoterView {
  file = error.found(state.files.get((election_id, voter_id)))
  VoterView { id: voter_id, on_roll: file.voter }
}

pub fn history(state: State, election_id: Str, voter_id: Str) -> List<Entry> {
  if not state.files.has((election_id, voter_id)) { fail error.not_found() }

  state.history.all().under((election_id, voter_id)).values()
}
