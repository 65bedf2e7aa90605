// Puts a paper election's accepted submissions into lots, and takes the staff's readings of them.
import error
import ./ballot { Ballot, Choices, Figure }
import ./ballot_box { Accepted, BallotBox }
import ./election { Race, Rules }
import ./lot { Lot }
import ./outcomes
import ./state { State, VoterKey }

// The accepted submissions that are in no lot, and the groups that have a pending voter.
pub data Waiting { accepted: List<Accepted> = [], unsettled: Set<Text> = Set() }

pub fn find_waiting(state: State, election_id: Str, rules: Rules) -> Waiting {
  claim every it in result.accepted { may_join_a_lot(state, election_id, rules, it.serial) }

  in_lots = state.serials_in_lots(election_id)
  var waiting = Waiting {}
  for row in state.files.all().under(election_id) {
    invariant every it in waiting.accepted { may_join_a_lot(state, election_id, rules, it.serial) }

    file = row.value()
    voter = file.voter else continue  // Whatever they sent is rejected.
    standings = outcomes.standings_of(rules, file)
    for at, submission in file.submissions {
      invariant every it in waiting.accepted {
        may_join_a_lot(state, election_id, rules, it.serial)
      }

      match outcomes.status_among(rules, file, standings, at) {
        :accepted if not in_lots.has(submission.serial) =>
          waiting.accepted.push(Accepted { serial: submission.serial, group: voter.group })
        :pending => waiting.unsettled.add(voter.group)
        else => {}
      }
    }
  }

  waiting
}

// Whether the election has an accepted submission with this serial, and no lot with it.
pub spec fn may_join_a_lot(state: State, election_id: Str, rules: Rules, serial: Str) -> Bool {
  not state.is_in_a_lot(election_id, serial) and any key: VoterKey {
    key.0 == election_id and state.files.row(key) is some(file) and any at, it in file.submissions {
      it.serial == serial and outcomes.status(rules, file, at) is :accepted
    }
  }
}

// A lot never mixes two entries, since its votes couldn't be told apart again.
pub fn make_lots(edit state: State, election_id: Str, rules: Rules, waiting: Waiting) {
  claim identical(state, State { ..old state, lots: state.lots })
  claim adds_lots(old state, state, election_id, rules, waiting.accepted)

  entries = state.breakdowns.get(election_id)?.entries else panic("closing stores a breakdown")
  by_group = waiting.accepted.group_by(it => it.group)
  for at, entry in entries {
    invariant adds_lots(old state, state, election_id, rules, waiting.accepted)

    own = entry.groups.flat_map(group => by_group.get(group) else [])
    prove every it in own { waiting.accepted.has(it) }
    expects_more = entry.groups.any(group => waiting.unsettled.has(group))
    for new in lot.divide(at, own, rules.smallest_group, expects_more) {
      state.lots.insert((election_id, state.lots.count_under(election_id) + 1), new)
    }
  }
}

// Whether the earlier lots are as they were, and any others are the election's, made from these.
spec fn adds_lots(before: State, after: State, id: Str, rules: Rules, from: [Accepted]) -> Bool {
  every key: (Text, Int) {
    identical(after.lots.row(key), before.lots.row(key))
      or (before.lots.row(key) is none
        and key.0 == id
        and after.lots.row(key) is some(new)
        and new.is_new(rules.smallest_group)
        and every serial in new.serials { from.any(it => it.serial == serial) })
  }
}

// `by` is the name of the account that read the lot.
pub fn record_reading(edit state: State, election_id: Str, number: Int, by: Str, read: [Choices]) {
  // Unless it disagrees, the reading that's then stored counts for just what this account sent.
  claim if succeeds and state.elections.row(election_id)?.setup.races is some(races) {
    state.lots.row((election_id, number)) is some(now)
      and read.size == now.serials.size
      and if now.stage is :unread {
        state.box.reading_of(election_id, number) is none
      } else {
        now.read_by.last() == some(Text(by)) and every figure: Figure {
          state.box.read_for(election_id, number, races, figure)
            == read.count(choices => ballot.is_meant_for(choices, races, figure))
        }
      }
  }

  // It's agreed just when another account's reading stands, and has the same ballots.
  claim if succeeds and state.elections.row(election_id)?.setup.races is some(races) {
    (old state).lots.row((election_id, number)) is some(was)
      and state.lots.row((election_id, number)) is some(now)
      and now.disagreements == was.disagreements + (if now.stage is :unread { 1 } else { 0 })
      and if was.stage is :read_once and not was.read_by.has(by) {
        (old state).box.reading_of(election_id, number) is some(first)
          and if ballots_of(races, read) returns second {
            now.stage == if is_permutation(first, second) { :agreed } else { :unread }
          }
      } else {
        now.stage is :read_once
      }
  }

  var found = error.found(state.lots.get((election_id, number)))
  if found.stage is :agreed | :counted {
    fail error.conflict("Two readings of that lot already agree.", code: "already_agreed")
  }

  if read.size != found.serials.size {
    fail error.conflict("That lot has {found.serials.size} ballots.", code: "wrong_number")
  }

  ballots = ballots_of(state.election(election_id).setup.races, read)
  if found.stage is :unread or found.read_by.has(by) {
    state.box.keep_reading(election_id, number, ballots)
    found = Lot { ..found, stage: :read_once, read_by: [by] }
  } else if state.box.was_read_as(election_id, number, ballots) {
    found.stage = :agreed
    found.read_by.push(by)
  } else {
    state.box.discard_reading(election_id, number)
    found = Lot { ..found, stage: :unread, read_by: [], disagreements: found.disagreements + 1 }
  }

  state.lots.put((election_id, number), found)
}

pub fn ballots_of(races: [Race], read: [Choices]) -> List<Ballot> {
  claim if succeeds { result.size == read.size }
  claim if succeeds and races.all_distinct(race => race.id) {
    every figure: Figure {
      result.count(it => it.adds_to(races, figure))
        == read.count(choices => ballot.is_meant_for(choices, races, figure))
    }
  }

  read.map(choices => Ballot(races, choices))
}

// The lots that a count takes, with their numbers.
pub fn agreed_lots(state: State, election_id: Str) -> List<(Int, Lot)> {
  spec lots = state.lot_rows(election_id)
  claim result.sum(it => it.1.serials.size) == ballots_due(lots)
  claim every races: List<Race> {
    every entry: Int? {
      every figure: Figure {
        state.box.from_lots(election_id, result, entry, races, figure)
          == due(state.box, election_id, races, lots, entry, figure)
      }
    }
  }

  claim every it in result {
    identical(state.lots.row((election_id, it.0)), some(it.1)) and it.1.stage is :agreed
  }

  claim every key: (Text, Int) {
    if lots.get(key)?.stage is some(:agreed) { result.any(it => it.0 == key.1) }
  }

  var agreed = List<(Int, Lot)>()
  spec var left = lots
  for row in state.lots.all().under(election_id) {
    invariant every key: (Text, Int) { identical(left.get(key), _rest.rows_left().get(key)) }
    invariant every key: (Text, Int) {
      left.get(key) is none or identical(left.get(key), lots.get(key))
    }

    invariant agreed.sum(it => it.1.serials.size) + ballots_due(left) == ballots_due(lots)
    invariant every races: List<Race> {
      every entry: Int? {
        every figure: Figure {
          state.box.from_lots(election_id, agreed, entry, races, figure)
              + due(state.box, election_id, races, left, entry, figure)
            == due(state.box, election_id, races, lots, entry, figure)
        }
      }
    }

    invariant every it in agreed {
      identical(state.lots.row((election_id, it.0)), some(it.1)) and it.1.stage is :agreed
    }

    invariant every key: (Text, Int) {
      if left.get(key) is none and lots.get(key)?.stage is some(:agreed) {
        agreed.any(it => it.0 == key.1)
      }
    }

    if row.value().stage is :agreed { agreed.push((row.key().1, row.value())) }
    prove every races: List<Race> {
      every entry: Int? {
        every figure: Figure {
          state.box.from_lots(election_id, agreed, entry, races, figure)
              + due(state.box, election_id, races, left.without(row.key()), entry, figure)
            == due(state.box, election_id, races, lots, entry, figure)
        }
      }
    } by {
      one_lot_fewer(state.box, election_id, races, left, row.key(), entry, figure)
    }

    spec left = left.without(row.key())
  }

  prove left.entry_list().size == 0
  agreed
}

// How many serials the agreed ones of these lots have.
pub spec fn ballots_due(lots: SpecMap<(Text, Int), Lot>) -> Int {
  lots.entry_list().sum(row => if row.value.stage is :agreed { row.value.serials.size } else { 0 })
}

// What their readings add to the figure. With an `entry`, it's only the lots of that one.
pub spec fn due(
  box: BallotBox,
  election_id: Str,
  races: [Race],
  lots: SpecMap<(Text, Int), Lot>,
  entry: Int?,
  figure: Figure,
) -> Int {
  lots.entry_list().sum(row => if row.value.stage is :agreed and row.value.is_in(entry) {
    box.read_for(election_id, row.key.1, races, figure)
  } else {
    0
  })
}

proof fn one_lot_fewer(
  box: BallotBox,
  election_id: Str,
  races: [Race],
  lots: SpecMap<(Text, Int), Lot>,
  key: (Text, Int),
  entry: Int?,
  figure: Figure,
) {
  claim if lots.get(key) is some(it) {
    due(box, election_id, races, lots, entry, figure)
      == due(box, election_id, races, lots.without(key), entry, figure)
        + if it.stage is :agreed and it.is_in(entry) {
          box.read_for(election_id, key.1, races, figure)
        } else {
          0
        }
  }
}

pub fn mark_counted(edit state: State, election_id: Str, agreed: [(Int, Lot)]) {
  for (number, _) in agreed {
    _ = state.lots.update((election_id, number), it => it.stage = :counted)
  }
}
