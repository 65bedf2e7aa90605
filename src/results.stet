// What the routes show of a closed election's votes. It's all made from stored tallies. There
// are no numbers until it's final, since the difference between two totals can show a late ballot.
import json { Json }
import ./accounting { Progress }
import ./ballot { Figure, Line, Tally }
import ./breakdown { Entry }
import ./election { Certificate, Election, Race, Setup }
import ./state { State }
import ./totals
import ./votes { Votes }
import ./winners { Tie }

pub data TallyView { votes: Map<Text, Int>, blank: Int, overvoted: Int }

// Whether it has these numbers, each under its candidate's name, and no others.
spec fn TallyView.shows(self, race: Race, number: fn(Line) -> Int) -> Bool {
  @blank == number(:blank)
    and @overvoted == number(:overvoted)
    and @votes.size == race.candidates.size
    and every at, name in race.candidates {
      @votes.get(name) is some(votes) and votes == number(:votes(at))
    }
}

fn tally_view(race: Race, tally: Tally) -> TallyView {
  claim result.shows(race, line => tally.number(line))
  claim every _, shown in result.votes {
    any votes in tally.votes { votes == shown }
  }

  proof race.names_differ()
  var votes = Map<Text, Int>()
  for at, candidate in race.candidates {
    invariant every i in at..race.candidates.size { not votes.has(race.candidates[i]) }

    votes[candidate] = tally.votes[at]
  }

  TallyView { votes, blank: tally.blank, overvoted: tally.overvoted }
}

pub data RaceSummary {
  id: Text,
  title: Text,
  seats: Int,
  total: TallyView?,     // none until the election is final
  winners: List<Text>?,  // none until the race can be certified, or its tie is drawn
  tie: Tie?,             // none until the election is final, and kept after a draw
  certificate: Certificate?,
}

pub RaceSummary is Json { writes_null = true }

fn summary(election: Election, counted: Votes, progress: Progress, race_at: Size) -> RaceSummary {
  claim every state: State {
    every id: Text {
      if are_read_from(state, id, election.setup, counted, progress)
          and identical(state.elections.row(id), some(election)) {
        result.is_true_to(state, id, election.setup, race_at)
      }
    }
  }

  race = election.setup.races[race_at]
  total = counted.tallies[race_at]
  prove every state: State {
    every id: Text {
      if are_read_from(state, id, election.setup, counted, progress) {
        total.blank == totals.counted(state, id, :race(race_at, :blank))
          and total.overvoted == totals.counted(state, id, :race(race_at, :overvoted))
          and every at, votes in total.votes {
            votes == totals.counted(state, id, :race(race_at, :votes(at)))
          }
      }
    }
  }

  certificate: read Certificate? = election.certificates.get(race.id)
  RaceSummary {
    id: race.id,
    title: race.title,
    seats: race.seats,
    total: if progress.is_final() { tally_view(race, total) } else { none },
    winners: if certificate is some(it) and it.draw is not none {
      it.winners
    } else {
      winners.certain_names(race, total.votes, progress.outstanding())
    },
    tie: winners.tie(race, total.votes, progress.outstanding()),
    certificate,
  }
}

spec fn are_read_from(
  state: State,
  id: Str,
  setup: Setup,
  counted: Votes,
  progress: Progress,
) -> Bool {
  counted.fits(setup.races)
    and (every figure: Figure {
      if figure.is_in(setup.races) { counted.number(figure) == totals.counted(state, id, figure) }
    })
    and progress.uncounted + progress.pending_voters
      == accounting.ballots_to_come(state, id, setup.rules)
    and (progress.uncounted + progress.pending_voters == 0)
      == accounting.is_final(state, id, setup.rules)
}

// Whether it has the race's stored totals just when the election is final, no tie before then, and
// its stored certificate. Its winners are those of a recorded draw, or else are safe.
spec fn RaceSummary.is_true_to(
  self,
  state: State,
  election_id: Str,
  setup: Setup,
  race_at: Size,
) -> Bool {
  race = setup.races.get(race_at) else return false
  @id == race.id
    and (@total is not none) == accounting.is_final(state, election_id, setup.rules)
    and (if @total is some(total) {
      total.shows(race, line => totals.counted(state, election_id, :race(race_at, line)))
    })
    and (@tie is none or accounting.is_final(state, election_id, setup.rules))
    and state.elections.row(election_id) is some(election)
    and @certificate == election.certificates.get(race.id)
    and (if @certificate is some(it) and it.draw is not none {
      @winners == it.winners
    } else if @winners is some(names) {
      winners.are_safe(
        names,
        race,
        candidate => totals.counted(state, election_id, :race(race_at, :votes(candidate))),
        accounting.ballots_to_come(state, election_id, setup.rules),
      )
    })
}

pub data Results is Json { progress: Progress, races: List<RaceSummary> }

pub fn all_races(state: State, election_id: Str) -> Results {
  claim succeeds == (state.elections.row(election_id)?.counts is some(counts) and counts > 0)
  claim if succeeds and state.elections.row(election_id)?.setup is some(setup) {
    result.progress == accounting.progress(state, election_id, setup.rules)
      and result.races.size == setup.races.size
      and every at, race in result.races { race.is_true_to(state, election_id, setup, at) }
  }

  election = state.closed_election(election_id)
  counted = totals.of(state, election_id, election.setup.races)
  progress = accounting.progress(state, election_id, election.setup.rules)
  races = List.filled_by(election.setup.races.size, at => summary(election, counted, progress, at))
  Results { progress, races }
}

pub data EntryView { groups: List<Text>, ballots: Int, tally: TallyView }

// Whether it has enough ballots, and they didn't vote alike: they don't all count for one
// candidate, whatever else they mark, and aren't all blank or all overvoted.
spec fn EntryView.is_discreet(self, smallest: Int) -> Bool {
  @ballots >= smallest
    and @tally.blank != @ballots
    and @tally.overvoted != @ballots
    and every _, votes in @tally.votes { votes != @ballots }
}

spec fn EntryView.shows(self, entry: Entry, race_at: Size, race: Race) -> Bool {
  @groups == entry.named
    and @ballots == entry.votes.ballots
    and @tally.shows(race, line => entry.votes.number(:race(race_at, line)))
}

spec fn shows_or_hides(
  shown: List<EntryView>?,
  stored: [Entry],
  race_at: Size,
  race: Race,
  smallest: Int,
) -> Bool {
  if shown is some(entries) {
    entries.size == stored.size
      and every at, view in entries { view.shows(stored[at], race_at, race) }
  } else {
    any entry in stored {
      entry.votes.ballots < smallest
        or (entry.votes.tallies.get(race_at) is some(tally)
          and ((tally.votes + [tally.blank, tally.overvoted]).has(entry.votes.ballots)
            or tally.is_empty()))
    }
  }
}

fn by_group(stored: [Entry], setup: Setup, race_at: Size) -> List<EntryView>? {
  spec smallest = setup.rules.smallest_group
  claim if result is some(entries) {
    every entry in entries { entry.is_discreet(smallest) }
  }

  claim setup.races.get(race_at) is some(race)
    and shows_or_hides(result, stored, race_at, race, smallest)

  race = setup.races[race_at]
  if breakdown.is_hidden(stored, setup, race_at) { return none }

  stored.map(entry => {
    EntryView {
      groups: entry.named,
      ballots: entry.votes.ballots,
      tally: tally_view(race, entry.votes.tallies[race_at]),
    }
  })
}

pub data RaceResults { progress: Progress, race: RaceSummary, by_group: List<EntryView>? }
pub RaceResults is Json { writes_null = true }

pub fn one_race(state: State, election_id: Str, race_id: Str) -> RaceResults {
  claim if succeeds and state.elections.row(election_id)?.setup is some(setup) {
    result.progress == accounting.progress(state, election_id, setup.rules)
      and every at, race in setup.races {
        if race.id[..] == race_id { result.race.is_true_to(state, election_id, setup, at) }
      }
  }

  // Whatever is stored, no entry is shown early, or if it's too small or voted alike.
  claim if succeeds and result.by_group is some(entries) {
    state.elections.row(election_id)?.setup.rules is some(rules)
      and accounting.is_final(state, election_id, rules)
      and every entry in entries { entry.is_discreet(rules.smallest_group) }
  }

  // A final election shows its stored entries that have ballots, unless one has to be hidden.
  claim if succeeds
      and state.elections.row(election_id)?.setup is some(setup)
      and accounting.is_final(state, election_id, setup.rules)
      and state.breakdowns.row(election_id) is some(breakdown) {
    every at, race in setup.races {
      if race.id[..] == race_id {
        shows_or_hides(
          result.by_group,
          breakdown.entries.filter(it => it.votes.ballots > 0),
          at,
          race,
          setup.rules.smallest_group,
        )
      }
    }
  }

  election = state.closed_election(election_id)
  at = election.setup.position_of(race_id)
  counted = totals.of(state, election_id, election.setup.races)
  progress = accounting.progress(state, election_id, election.setup.rules)
  prove are_read_from(state, election_id, election.setup, counted, progress)
  RaceResults {
    progress,
    race: summary(election, counted, progress, at),
    by_group: if progress.is_final() and state.votes_by_group(election_id) is some(entries) {
      by_group(entries, election.setup, at)
    } else {
      none
    },
  }
}
