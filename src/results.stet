// What the routes show of a closed election's votes. It's all made from the batches' tallies.
import json { Json }
import ./accounting { Progress }
import ./ballot { Tally }
import ./ballot_box { Batch }
import ./election { Race }
import ./state { State }

pub data TallyView { votes: Map<Text, Int>, blank: Int, overvoted: Int }

fn tally_view(race: Race, tally: Tally) -> TallyView {
  var votes = Map<Text, Int>()
  for at, candidate in race.candidates { votes[candidate] = tally.votes[at] }
  TallyView { votes, blank: tally.blank, overvoted: tally.overvoted }
}

pub data RaceSummary { id: Text, title: Text, seats: Int, total: TallyView }

fn summary(batches: [Batch], race_at: Size, race: Race) -> RaceSummary {
  total = ballot_box.total(batches, race_at, race)
  RaceSummary { id: race.id, title: race.title, seats: race.seats, total: tally_view(race, total) }
}

pub data Results is Json { progress: Progress, races: List<RaceSummary> }

pub fn all_races(state: State, election_id: Str) -> Results {
  setup = state.closed_election(election_id).setup
  batches = state.batches_of(election_id)
  Results {
    progress: state.progress(election_id, setup.rules),
    races: List.filled_by(setup.races.size, at => summary(batches, at, setup.races[at])),
  }
}

pub data BatchView { groups: List<Text>, ballots: Int, tally: TallyView }

// If a whole batch voted alike, its tally would show how each of its voters did. Then no batch is
// shown, since the total less the others would give that one away.
fn by_group(batches: [Batch], race_at: Size, race: Race) -> List<BatchView>? {
  if batches.any(batch => batch.tallies[race_at].is_unanimous(batch.ballots)) { return none }

  batches.map(batch => {
    BatchView {
      groups: batch.groups,
      ballots: batch.ballots,
      tally: tally_view(race, batch.tallies[race_at]),
    }
  })
}

pub data RaceResults { progress: Progress, race: RaceSummary, by_group: List<BatchView>? }
pub RaceResults is Json { writes_null = true }

pub fn one_race(state: State, election_id: Str, race_id: Str) -> RaceResults {
  setup = state.closed_election(election_id).setup
  (at, batches) = (setup.position_of(race_id), state.batches_of(election_id))
  RaceResults {
    progress: state.progress(election_id, setup.rules),
    race: summary(batches, at, setup.races[at]),
    by_group: by_group(batches, at, setup.races[at]),
  }
}
