// The votes that an election's counts have taken.
import ./ballot { Figure }
import ./ballot_box { Batch }
import ./election { Race }
import ./state { State }

// The figure, over all that the election's counts have saved.
pub spec fn counted(state: State, election_id: Str, figure: Figure) -> Int {
  sum_of(batch_rows(state, election_id), figure)
}

spec fn batch_rows(state: State, election_id: Str) -> SpecMap<(Text, Int), Batch> {
  state.batches.contents().filter((key, _) => key.0 == election_id)
}

spec fn sum_of(batches: SpecMap<(Text, Int), Batch>, figure: Figure) -> Int {
  batches.entry_list().sum(row => row.value.number(figure))
}

pub fn batches_of(state: State, election_id: Str) -> List<Batch> {
  claim every figure: Figure {
    result.sum(batch => batch.number(figure)) == counted(state, election_id, figure)
  }

  var batches = List<Batch>()
  spec var left = batch_rows(state, election_id)
  for row in state.batches.all().under(election_id) {
    invariant every key: (Text, Int) { identical(left.get(key), _rest.rows_left().get(key)) }
    invariant every figure: Figure {
      batches.sum(batch => batch.number(figure)) + sum_of(left, figure)
        == counted(state, election_id, figure)
    }

    batches.push(row.value())
    prove every figure: Figure {
      sum_of(left, figure) == sum_of(left.without(row.key()), figure) + row.value().number(figure)
    } by {
      one_batch_fewer(left, row.key(), figure)
    }

    spec left = left.without(row.key())
  }

  batches
}

pub fn ballots_counted(state: State, election_id: Str) -> Int {
  claim result == counted(state, election_id, :ballots)

  batches_of(state, election_id).sum(batch => batch.ballots)
}

// A later count's votes are never kept apart, since they could show how a late voter voted.
pub fn add(edit state: State, election_id: Str, races: [Race], added: Batch) {
  merged = ballot_box.merge(batches_of(state, election_id) + [added], races)
  replace_batches(edit state, election_id, merged)
}

// Makes this the election's only batch.
pub fn replace_batches(edit state: State, election_id: Str, take batch: Batch) {
  claim identical(state, State { ..old state, batches: state.batches })
  claim every key: (Text, Int) {
    identical(
      state.batches.row(key),
      if key.0 != election_id {
        (old state).batches.row(key)
      } else if key.1 == 0 {
        some(old batch)
      } else {
        none
      },
    )
  }

  claim every figure: Figure {
    counted(state, election_id, figure) == (old batch).number(figure)
  }

  _ = state.batches.remove_range(:under(election_id))
  state.batches.insert((election_id, 0), batch)
  prove batch_rows(state, election_id).without((election_id, 0)).size() == 0
  prove every figure: Figure {
    counted(state, election_id, figure) == (old batch).number(figure)
  } by {
    one_batch_fewer(batch_rows(state, election_id), (election_id, 0), figure)
  }
}

proof fn one_batch_fewer(batches: SpecMap<(Text, Int), Batch>, key: (Text, Int), figure: Figure) {
  claim if batches.get(key) is some(batch) {
    sum_of(batches, figure) == sum_of(batches.without(key), figure) + batch.number(figure)
  }
}
