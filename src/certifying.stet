// Certifies a closed election's races, by their votes or by a draw.
import error
import ./access { Stamp }
import ./accounting
import ./election { Certificate, Draw }
import ./state { State }
import ./totals
import ./winners

// A tied race needs a `draw`, and any other is refused if it has one.
pub fn certify(
  edit state: State,
  election_id: Str,
  race_id: Str,
  draw: Draw?,
  stamp: Stamp,
) -> Certificate {
  // The winners would keep their lead even if every voter with an accepted or pending ballot,
  // beyond the number counted, chose a loser.
  claim if succeeds and draw is none {
    (old state).elections.row(election_id) is some(was)
      and was.is_closed()
      and every race_at, asked in was.setup.races {
        if asked.id[..] == race_id {
          winners.are_safe(
            result.winners,
            asked,
            candidate => totals.counted(old state, election_id, :race(race_at, :votes(candidate))),
            accounting.ballots_to_come(old state, election_id, was.setup.rules),
          )
        }
      }
  }

  // A draw waits until no ballot is to come, and seats nobody ahead of someone with more votes.
  claim if succeeds and draw is some(sent) {
    (old state).elections.row(election_id) is some(was)
      and was.is_closed()
      and accounting.is_final(old state, election_id, was.setup.rules)
      and every race_at, asked in was.setup.races {
        if asked.id[..] == race_id {
          winners.are_fair(
            result.winners,
            sent.drawn,
            asked,
            candidate => totals.counted(old state, election_id, :race(race_at, :votes(candidate))),
          )
        }
      }
  }

  claim if succeeds { identical(result.draw, draw) }

  // Nothing else changes, and so no total, tie or breakdown does.
  claim identical(state, State { ..old state, elections: state.elections })

  // What's stored is what was replied.
  claim if succeeds {
    state.elections.row(election_id) is some(later)
      and later.certificates.get(race_id) is some(stored)
      and identical(stored, result)
  }

  var election = state.closed_election(election_id)
  at = election.setup.position_of(race_id)
  if election.certificates.has(race_id) {
    fail error.conflict("It's already certified.", code: "already_certified")
  }

  race = election.setup.races[at]
  votes = totals.of(state, election_id, election.setup.races).tallies[at].votes
  prove every candidate, number in votes {
    number == totals.counted(state, election_id, :race(at, :votes(candidate)))
  }

  prove every other, it in election.setup.races { it.id[..] != race_id or other == at }
  outstanding = accounting.progress(state, election_id, election.setup.rules).outstanding()
  names = if draw is some(it) {
    winners.names_after_draw(race, votes, outstanding, it.drawn)
  } else {
    winners.certain_names(race, votes, outstanding) else fail undecided(outstanding)
  }

  certificate = Certificate { winners: names, at: stamp.at, by: stamp.by, draw }
  election.certificates[race_id] = certificate
  state.elections.put(election_id, election)
  certificate
}

fn undecided(outstanding: Size) -> error.Error {
  if outstanding == 0 {
    return error.conflict("There's a tie for the last seat.", code: "tied")
  }

  error.conflict(
    "Ballots that are pending or uncounted could change who wins.",
    code: "could_change",
  )
}
