// An election's totals, which are the votes of all that its counts have taken.
import server/store
import ./ballot { Figure }
import ./earlier_releases { BatchV1 }
import ./election { Race }
import ./state { State }
import ./votes { Votes }

// A count leaves an election one row. Only an earlier release stored more, or any `old_groups`, as
// earlier_releases.stet explains.
pub data TotalsRow { votes: Votes, old_groups: List<Text> = [] }

pub TotalsRow is store.Row {
  version = 2
  fn upgrade(take old: BatchV1) -> TotalsRow { old.upgraded() }
}

pub fn of(state: State, election_id: Str, races: [Race]) -> Votes {
  claim result.fits(races)
  claim every figure: Figure {
    if figure.is_in(races) { result.number(figure) == counted(state, election_id, figure) }
  }

  Votes.sum(rows_of(state, election_id).map(row => row.votes), races)
}

pub fn ballots_counted(state: State, election_id: Str) -> Int {
  claim result == counted(state, election_id, :ballots)

  rows_of(state, election_id).sum(row => row.votes.ballots)
}

// A later count's votes are never kept apart, since they could show how a late voter voted.
pub fn add(edit state: State, election_id: Str, races: [Race], added: Votes) {
  sum = Votes.sum([of(state, election_id, races), added], races)
  save(edit state, election_id, sum)
}

// Makes these votes the election's only row.
pub fn save(edit state: State, election_id: Str, take votes: Votes) {
  claim identical(state, State { ..old state, totals: state.totals })
  claim every key: (Text, Int) {
    identical(
      state.totals.row(key),
      if key.0 != election_id {
        (old state).totals.row(key)
      } else if key.1 == 0 {
        some(TotalsRow { votes: old votes })
      } else {
        none
      },
    )
  }

  claim every figure: Figure {
    counted(state, election_id, figure) == (old votes).number(figure)
  }

  _ = state.totals.remove_range(:under(election_id))
  state.totals.insert((election_id, 0), TotalsRow { votes })
  prove stored(state, election_id).without((election_id, 0)).size() == 0
  prove every figure: Figure {
    counted(state, election_id, figure) == (old votes).number(figure)
  } by {
    one_row_fewer(stored(state, election_id), (election_id, 0), figure)
  }
}

pub fn rows_of(state: State, election_id: Str) -> List<TotalsRow> {
  claim every figure: Figure {
    result.sum(row => row.votes.number(figure)) == counted(state, election_id, figure)
  }

  var rows = List<TotalsRow>()
  spec var left = stored(state, election_id)
  for row in state.totals.all().under(election_id) {
    invariant every key: (Text, Int) { identical(left.get(key), _rest.rows_left().get(key)) }
    invariant every figure: Figure {
      rows.sum(it => it.votes.number(figure)) + sum_of(left, figure)
        == counted(state, election_id, figure)
    }

    rows.push(row.value())
    prove every figure: Figure {
      sum_of(left, figure)
        == sum_of(left.without(row.key()), figure) + row.value().votes.number(figure)
    } by {
      one_row_fewer(left, row.key(), figure)
    }

    spec left = left.without(row.key())
  }

  rows
}

// The figure, over all that the election's counts have saved.
pub spec fn counted(state: State, election_id: Str, figure: Figure) -> Int {
  sum_of(stored(state, election_id), figure)
}

spec fn stored(state: State, election_id: Str) -> SpecMap<(Text, Int), TotalsRow> {
  state.totals.contents().filter((key, _) => key.0 == election_id)
}

spec fn sum_of(rows: SpecMap<(Text, Int), TotalsRow>, figure: Figure) -> Int {
  rows.entry_list().sum(row => row.value.votes.number(figure))
}

proof fn one_row_fewer(rows: SpecMap<(Text, Int), TotalsRow>, key: (Text, Int), figure: Figure) {
  claim if rows.get(key) is some(row) {
    sum_of(rows, figure) == sum_of(rows.without(key), figure) + row.votes.number(figure)
  }
}
