// What the routes show of a closed election's votes. It's all made from the batches' tallies. There
// are no numbers until it's final, since the difference between two totals can show a late ballot.
import json { Json }
import ./accounting { Progress }
import ./ballot { Tally }
import ./ballot_box { Batch }
import ./election { Certificate, Election, Race }
import ./state { State }
import ./winners

pub data TallyView { votes: Map<Text, Int>, blank: Int, overvoted: Int }

fn tally_view(race: Race, tally: Tally) -> TallyView {
  var votes = Map<Text, Int>()
  for at, candidate in race.candidates { votes[candidate] = tally.votes[at] }
  TallyView { votes, blank: tally.blank, overvoted: tally.overvoted }
}

pub data RaceSummary {
  id: Text,
  title: Text,
  seats: Int,
  total: TallyView?,     // none until the election is final
  winners: List<Text>?,  // none until the race can be certified
  certificate: Certificate?,
}

pub RaceSummary is Json { writes_null = true }

fn summary(election: Election, batches: [Batch], progress: Progress, race_at: Size) -> RaceSummary {
  race = election.setup.races[race_at]
  total = ballot_box.total(batches, race_at, race)
  RaceSummary {
    id: race.id,
    title: race.title,
    seats: race.seats,
    total: if progress.is_final() { tally_view(race, total) } else { none },
    winners: winners.certain_names(race, total.votes, progress.outstanding()),
    certificate: election.certificates.get(race.id),
  }
}

pub data Results is Json { progress: Progress, races: List<RaceSummary> }

pub fn all_races(state: State, election_id: Str) -> Results {
  election = state.closed_election(election_id)
  batches = state.batches_of(election_id)
  progress = state.progress(election_id, election.setup.rules)
  races = List.filled_by(election.setup.races.size, at => summary(election, batches, progress, at))
  Results { progress, races }
}

pub data BatchView { groups: List<Text>, ballots: Int, tally: TallyView }

// If a whole batch voted alike, its tally would show how each of its voters did. Then no batch is
// shown, since the total less the others would give that one away.
fn by_group(state: State, election_id: Str, race_at: Size, race: Race) -> List<BatchView>? {
  batches = try state.batches_by_group(election_id)
  if batches.any(batch => batch.tallies[race_at].is_unanimous(batch.ballots)) { return none }

  batches.map(batch => {
    BatchView {
      groups: batch.groups,
      ballots: batch.ballots,
      tally: tally_view(race, batch.tallies[race_at]),
    }
  })
}

pub data RaceResults { progress: Progress, race: RaceSummary, by_group: List<BatchView>? }
pub RaceResults is Json { writes_null = true }

pub fn one_race(state: State, election_id: Str, race_id: Str) -> RaceResults {
  election = state.closed_election(election_id)
  at = election.setup.position_of(race_id)
  batches = state.batches_of(election_id)
  progress = state.progress(election_id, election.setup.rules)
  RaceResults {
    progress,
    race: summary(election, batches, progress, at),
    by_group: if progress.is_final() {
      by_group(state, election_id, at, election.setup.races[at])
    } else {
      none
    },
  }
}
