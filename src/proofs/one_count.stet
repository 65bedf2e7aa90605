// The terms in which claims say what a count changes.
part of counting

// What a count of either kind changes. The proofs that it keeps the store's rules go by this.
pub spec fn is_one_count(before: State, after: State, id: Str) -> Bool {
  was = before.elections.row(id) else return false
  counts_once_more(before, after, id, was)
    and grows_by(before, after, id, was.setup, number_to_take(before, id, was.setup))
    and keeps_entries(before, after, id)
    and earlier_releases.keeps_grouping(before, after, id)
    and (was.is_closed() or (after.breakdowns.has(id) and has_no_strays(after.files, id)))
    and state_rules.keeps_ballots(before, after)
    and state_rules.keeps_agreed_readings(before, after)
    and if was.setup.rules.is_paper() {
      takes_the_agreed(before, after, id) and makes_sound_lots(before, after, id, was.setup.rules)
    } else {
      identical(after.lots, before.lots)
    }
}

spec fn counts_once_more(before: State, after: State, id: Str, was: Election) -> Bool {
  after.elections.differs_only_at(before.elections, id)
    and after.elections.row(id) is some(now)
    and identical(now, Election { ..was, counts: now.counts })
    and was.counts >= 0
    and now.counts == was.counts + 1
}

// The totals have this many more ballots, which is none or a group's worth, and lose no vote.
spec fn grows_by(before: State, after: State, id: Str, setup: Setup, ballots: Int) -> Bool {
  totals.counted(after, id, :ballots) == totals.counted(before, id, :ballots) + ballots
    and (ballots == 0 or ballots >= setup.rules.smallest_group)
    and (every figure: Figure {
      if figure.is_in(setup.races) {
        0 <= totals.counted(after, id, figure) - totals.counted(before, id, figure) <= ballots
      }
    })
    and every key: (Text, Int) {
      identical(after.totals.row(key), before.totals.row(key))
        or (key.0 == id
          and if after.totals.row(key) is some(row) {
            row.votes.ballots >= setup.rules.smallest_group
          })
    }
}

// No other election's breakdown changes, and this one's entries keep their groups.
spec fn keeps_entries(before: State, after: State, id: Str) -> Bool {
  after.breakdowns.differs_only_at(before.breakdowns, id)
    and if before.breakdowns.row(id) is some(was) {
      after.breakdowns.row(id) is some(now)
        and now.entries.size == was.entries.size
        and every at, entry in was.entries { now.entries[at].groups == entry.groups }
    }
}

// The election's agreed lots become counted and lose their readings, so none can be added a second
// time. No other lot or reading is touched.
spec fn takes_the_agreed(before: State, after: State, id: Str) -> Bool {
  every key: (Text, Int) {
    if key.0 == id and before.lots.row(key) is some(was) and was.stage is :agreed {
      identical(after.lots.row(key), some(Lot { ..was, stage: :counted }))
        and after.box.reading_of(key.0, key.1) is none
    } else {
      (before.lots.row(key) is none or identical(after.lots.row(key), before.lots.row(key)))
        and identical(after.box.reading_of(key.0, key.1), before.box.reading_of(key.0, key.1))
    }
  }
}

// Each new lot is the election's, is large enough, and has accepted submissions that were in no
// lot.
spec fn makes_sound_lots(before: State, after: State, id: Str, rules: Rules) -> Bool {
  every key: (Text, Int) {
    if before.lots.row(key) is none and after.lots.row(key) is some(new) {
      key.0 == id
        and new.is_new(rules.smallest_group)
        and every serial in new.serials { paper.may_join_a_lot(before, id, rules, serial) }
    }
  }
}

// Each figure of the totals, taken with the ballots held back, grows by just what the accepted
// ballots that were still sealed add to it, or on paper, the readings of the agreed lots.
spec fn adds_to_totals(before: State, after: State, id: Str, setup: Setup) -> Bool {
  every figure: Figure {
    if figure.is_in(setup.races) {
      totals.counted(after, id, figure) + after.box.held_for(id, setup.races, figure)
        == totals.counted(before, id, figure)
          + before.box.held_for(id, setup.races, figure)
          + if setup.rules.is_paper() {
            paper.due(before.box, id, setup.races, before.lot_rows(id), none, figure)
          } else {
            sorting.due(before.box, id, setup, before.files_of(id), none, figure)
          }
    }
  }
}

// Each figure of an entry grows by what its own groups or lots add to it. A new one starts at 0.
spec fn adds_to_entries(before: State, after: State, id: Str, setup: Setup) -> Bool {
  breakdown = after.breakdowns.row(id) else return true
  every at, entry in breakdown.entries {
    every figure: Figure {
      if figure.is_in(setup.races) and entry.groups.all_distinct(it => it) {
        entry.votes.number(figure)
          == in_entry(before, id, at, figure)
            + if setup.rules.is_paper() {
              paper.due(before.box, id, setup.races, before.lot_rows(id), at, figure)
            } else {
              sorting.due(before.box, id, setup, before.files_of(id), entry.groups, figure)
            }
      }
    }
  }
}

// Only a pending submission's ballot stays sealed, so no other can be added a second time. Nothing
// else that's sealed is touched.
spec fn unseals_the_settled(before: State, after: State, id: Str, rules: Rules) -> Bool {
  every any_id: Text {
    every serial: Text {
      identical(
        after.box.sealed_under(any_id, serial),
        if any_id == id and sorting.is_settled(before, id, rules, serial) {
          none
        } else {
          before.box.sealed_under(any_id, serial)
        },
      )
    }
  }
}

// How many ballots a count takes. With nothing pending that's all of them, unless they're too few.
pub spec fn number_to_take(state: State, id: Str, setup: Setup) -> Int {
  if setup.rules.is_paper() { return paper.ballots_due(state.lot_rows(id)) }

  at_hand = state.box.held_for(id, setup.races, :ballots)
    + sorting.due(state.box, id, setup, state.files_of(id), none, :ballots)
  mixing.to_count(at_hand, setup.rules.smallest_group, sorting.expects_more(state, id, setup.rules))
}

spec fn in_entry(state: State, election_id: Str, at: Int, figure: Figure) -> Int {
  breakdown = state.breakdowns.row(election_id) else return 0
  if breakdown.entries.get(at) is some(entry) { entry.votes.number(figure) } else { 0 }
}
