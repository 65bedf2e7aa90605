// Counts an election's accepted ballots, at closing and again after later rulings.
import ./accounting { Progress }
import ./ballot { Figure, Line }
import ./ballot_box
import ./breakdown { Breakdown }
import ./election { Election, Rules, Setup }
import ./erasing
import ./lot { Lot }
import ./mixing
import ./paper
import ./sorting { Sorting }
import ./state { State }
import ./state_rules
import ./strays { has_no_strays }

pub fn count_again(edit state: State, election_id: Str) -> Progress {
  claim if succeeds { is_one_count(old state, state, election_id) }
  claim if succeeds
      and not old state.breakdowns.has(election_id)
      and (old state).elections.row(election_id)?.is_closed() == true
      and state.breakdowns.row(election_id) is some(stored) {
    stored.entries.map(entry => entry.groups)
      == (old state).batches_of(election_id).map(batch => batch.groups)
  }

  election = state.closed_election(election_id)
  erasing.separate_old_totals(edit state, election_id, election.setup)
  prove number_to_take(state, election_id, election.setup)
    == number_to_take(old state, election_id, election.setup)
  prove keeps_entries(old state, state, election_id)
  count_and_erase(edit state, election_id, election)
}

pub fn count_and_erase(edit state: State, election_id: Str, election: Election) -> Progress {
  proved require identical(state.elections.row(election_id), some(election))
  proved require election.is_closed() or has_no_strays(state.files, election_id)
  claim is_one_count(old state, state, election_id)
  claim state.breakdowns.has(election_id)
    == (old state.breakdowns.has(election_id) or not election.is_closed())
  claim result.is_final() == accounting.is_final(state, election_id, election.setup.rules)
  claim adds_to_totals(old state, state, election_id, election.setup)
  claim if not result.is_final() {
    adds_to_entries(old state, state, election_id, election.setup)
  }

  claim if result.is_final() and state.breakdowns.row(election_id) is some(stored) {
    every entry in stored.entries {
      every at, tally in entry.batch.tallies {
        if stored.hides(election.setup, at) {
          every line: Line { tally.number(line) == 0 }
        }
      }
    }
  }

  if election.setup.rules.is_paper() {
    count_paper(edit state, election_id, election)
  } else {
    count(edit state, election_id, election)
  }

  progress = accounting.progress(state, election_id, election.setup.rules)
  if progress.is_final() {
    erasing.erase_hidden_votes(edit state, election_id, election.setup)
  }

  progress
}

// Afterward, only pending submissions still have a ballot under their serial.
fn count(edit state: State, election_id: Str, election: Election) {
  proved require not election.setup.rules.is_paper()
  require election.counts >= 0  // The store's rules never let it fall.
  claim adds_to_totals(old state, state, election_id, election.setup)
  claim adds_to_entries(old state, state, election_id, election.setup)
  claim unseals_the_settled(old state, state, election_id, election.setup.rules)
  claim every other: Text {
    other == election_id or state.box.holds_the_same((old state).box, other)
  }

  claim grows_by(
    old state,
    state,
    election_id,
    election.setup,
    number_to_take(old state, election_id, election.setup),
  )
  claim state.breakdowns.has(election_id)
    == (old state.breakdowns.has(election_id) or not election.is_closed())
  claim keeps_entries(old state, state, election_id)
  claim counts_once_more(old state, state, election_id, election)

  Sorting { accepted, discarded, expects_more } =
    sorting.sort_sealed(state, election_id, election.setup)
  if not election.is_closed() {
    state.breakdowns.insert(election_id, Breakdown(election.setup, accepted))
  }

  _ = state.breakdowns.update(election_id, breakdown => {
    state.box.add_to(edit breakdown, election_id, election.setup.races, accepted)
  })

  earlier = state.batches_of(election_id)
  prove earlier.sum(it => it.number(:ballots)) >= 0
  if state.box.count(election_id, election.setup, accepted, expects_more) is some(batch) {
    // A later count's votes are never kept apart, since they could show how a late voter voted.
    merged = ballot_box.merge(earlier + [batch], election.setup.races)
    state.replace_batches(election_id, merged)
  }

  state.box.destroy_unopened(election_id, discarded)
  state.elections.put(election_id, Election { ..election, counts: election.counts + 1 })
}

// Counts the lots that are agreed, and makes new ones.
fn count_paper(edit state: State, election_id: Str, election: Election) {
  proved require election.setup.rules.is_paper()
  require election.counts >= 0
  claim adds_to_totals(old state, state, election_id, election.setup)
  claim adds_to_entries(old state, state, election_id, election.setup)
  claim grows_by(
    old state,
    state,
    election_id,
    election.setup,
    number_to_take(old state, election_id, election.setup),
  )
  claim takes_the_agreed(old state, state, election_id)
  claim makes_sound_lots(old state, state, election_id, election.setup.rules)
  claim state.breakdowns.has(election_id)
    == (old state.breakdowns.has(election_id) or not election.is_closed())
  claim keeps_entries(old state, state, election_id)
  claim state.box.keeps_sealed_and_held((old state).box)
  claim counts_once_more(old state, state, election_id, election)

  setup = election.setup
  waiting = paper.find_waiting(state, election_id, setup.rules)
  if not election.is_closed() {
    state.breakdowns.insert(election_id, Breakdown(setup, waiting.accepted))
  }

  count_agreed_lots(edit state, election_id, setup)
  paper.make_lots(edit state, election_id, setup.rules, waiting)
  state.elections.put(election_id, Election { ..election, counts: election.counts + 1 })
}

fn count_agreed_lots(edit state: State, election_id: Str, setup: Setup) {
  proved require setup.rules.is_paper()
  claim adds_to_totals(old state, state, election_id, setup)
  claim adds_to_entries(old state, state, election_id, setup)
  claim grows_by(
    old state,
    state,
    election_id,
    setup,
    number_to_take(old state, election_id, setup),
  )
  claim takes_the_agreed(old state, state, election_id)
  claim every key: (Text, Int) { state.lots.has(key) == old state.lots.has(key) }
  claim state.breakdowns.has(election_id) == old state.breakdowns.has(election_id)
  claim keeps_entries(old state, state, election_id)
  claim state.box.keeps_sealed_and_held((old state).box)

  agreed = paper.agreed_lots(state, election_id)
  if agreed.is_empty() { return }

  _ = state.breakdowns.update(election_id, breakdown => {
    state.box.add_lots_to(edit breakdown, election_id, setup.races, agreed)
  })

  earlier = state.batches_of(election_id)
  batch = state.box.count_lots(election_id, setup, agreed)
  state.replace_batches(election_id, ballot_box.merge(earlier + [batch], setup.races))
  paper.mark_counted(edit state, election_id, agreed)
}

// What a count of either kind changes. The proofs that it keeps the store's rules go by this.
pub spec fn is_one_count(before: State, after: State, id: Str) -> Bool {
  was = before.elections.row(id) else return false
  counts_once_more(before, after, id, was)
    and grows_by(before, after, id, was.setup, number_to_take(before, id, was.setup))
    and keeps_entries(before, after, id)
    and (was.is_closed() or (after.breakdowns.has(id) and has_no_strays(after.files, id)))
    and state_rules.keeps_ballots(before, after)
    and state_rules.keeps_agreed_readings(before, after)
    and if was.setup.rules.is_paper() {
      takes_the_agreed(before, after, id) and makes_sound_lots(before, after, id, was.setup.rules)
    } else {
      identical(after.lots, before.lots)
    }
}

spec fn counts_once_more(before: State, after: State, id: Str, was: Election) -> Bool {
  after.elections.differs_only_at(before.elections, id)
    and after.elections.row(id) is some(now)
    and identical(now, Election { ..was, counts: now.counts })
    and was.counts >= 0
    and now.counts == was.counts + 1
}

// The totals have this many more ballots, which is none or a group's worth, and lose no vote.
spec fn grows_by(before: State, after: State, id: Str, setup: Setup, ballots: Int) -> Bool {
  after.counted(id, :ballots) == before.counted(id, :ballots) + ballots
    and (ballots == 0 or ballots >= setup.rules.smallest_group)
    and (every figure: Figure {
      if figure.is_in(setup.races) {
        0 <= after.counted(id, figure) - before.counted(id, figure) <= ballots
      }
    })
    and every key: (Text, Int) {
      identical(after.batches.row(key), before.batches.row(key))
        or (key.0 == id
          and if after.batches.row(key) is some(batch) {
            batch.ballots >= setup.rules.smallest_group
          })
    }
}

// No other election's breakdown changes, and this one's entries keep their groups.
spec fn keeps_entries(before: State, after: State, id: Str) -> Bool {
  after.breakdowns.differs_only_at(before.breakdowns, id)
    and if before.breakdowns.row(id) is some(was) {
      after.breakdowns.row(id) is some(now)
        and now.entries.size == was.entries.size
        and every at, entry in was.entries { now.entries[at].groups == entry.groups }
    }
}

// The election's agreed lots become counted and lose their readings, so none can be added a second
// time. No other lot or reading is touched.
spec fn takes_the_agreed(before: State, after: State, id: Str) -> Bool {
  every key: (Text, Int) {
    if key.0 == id and before.lots.row(key) is some(was) and was.stage is :agreed {
      identical(after.lots.row(key), some(Lot { ..was, stage: :counted }))
        and after.box.reading_of(key.0, key.1) is none
    } else {
      (before.lots.row(key) is none or identical(after.lots.row(key), before.lots.row(key)))
        and identical(after.box.reading_of(key.0, key.1), before.box.reading_of(key.0, key.1))
    }
  }
}

// Each new lot is the election's, is large enough, and has accepted submissions that were in no
// lot.
spec fn makes_sound_lots(before: State, after: State, id: Str, rules: Rules) -> Bool {
  every key: (Text, Int) {
    if before.lots.row(key) is none and after.lots.row(key) is some(new) {
      key.0 == id
        and new.is_new(rules.smallest_group)
        and every serial in new.serials { paper.may_join_a_lot(before, id, rules, serial) }
    }
  }
}

// Each figure of the totals, taken with the ballots held back, grows by just what the accepted
// ballots that were still sealed add to it, or on paper, the readings of the agreed lots.
spec fn adds_to_totals(before: State, after: State, id: Str, setup: Setup) -> Bool {
  every figure: Figure {
    if figure.is_in(setup.races) {
      after.counted(id, figure) + after.box.held_for(id, setup.races, figure)
        == before.counted(id, figure)
          + before.box.held_for(id, setup.races, figure)
          + if setup.rules.is_paper() {
            paper.due(before.box, id, setup.races, before.lot_rows(id), none, figure)
          } else {
            sorting.due(before.box, id, setup, before.files_of(id), none, figure)
          }
    }
  }
}

// Each figure of an entry grows by what its own groups or lots add to it. A new one starts at 0.
spec fn adds_to_entries(before: State, after: State, id: Str, setup: Setup) -> Bool {
  breakdown = after.breakdowns.row(id) else return true
  every at, entry in breakdown.entries {
    every figure: Figure {
      if figure.is_in(setup.races) and entry.groups.all_distinct(it => it) {
        entry.batch.number(figure)
          == in_entry(before, id, at, figure)
            + if setup.rules.is_paper() {
              paper.due(before.box, id, setup.races, before.lot_rows(id), at, figure)
            } else {
              sorting.due(before.box, id, setup, before.files_of(id), entry.groups, figure)
            }
      }
    }
  }
}

// Only a pending submission's ballot stays sealed, so no other can be added a second time. Nothing
// else that's sealed is touched.
spec fn unseals_the_settled(before: State, after: State, id: Str, rules: Rules) -> Bool {
  every any_id: Text {
    every serial: Text {
      identical(
        after.box.sealed_under(any_id, serial),
        if any_id == id and sorting.is_settled(before, id, rules, serial) {
          none
        } else {
          before.box.sealed_under(any_id, serial)
        },
      )
    }
  }
}

// How many ballots a count takes. With nothing pending that's all of them, unless they're too few.
pub spec fn number_to_take(state: State, id: Str, setup: Setup) -> Int {
  if setup.rules.is_paper() { return paper.ballots_due(state.lot_rows(id)) }

  at_hand = state.box.held_for(id, setup.races, :ballots)
    + sorting.due(state.box, id, setup, state.files_of(id), none, :ballots)
  mixing.to_count(at_hand, setup.rules.smallest_group, sorting.expects_more(state, id, setup.rules))
}

spec fn in_entry(state: State, election_id: Str, at: Int, figure: Figure) -> Int {
  breakdown = state.breakdowns.row(election_id) else return 0
  if breakdown.entries.get(at) is some(entry) { entry.batch.number(figure) } else { 0 }
}
