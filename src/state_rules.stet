// These run after every change, whichever route made it. If one is broken, nothing is saved. It's
// also proved that no route breaks one that uses `keeps_rule`.
import server/saved_state { Tx }
import ./access
import ./accounting
import ./ballot { Figure }
import ./breakdown { Breakdown, Entry }
import ./earlier_releases
import ./election { Certificate, Race, Rules, Setup }
import ./lot { Lot }
import ./outcomes
import ./sorting
import ./state { State }
import ./strays { has_no_strays }
import ./totals
import ./voter_file { Challenge, VoterFile }
import ./votes { Votes }

pub fn guard_elections(before: State, after: State, edit tx: Tx) {
  by_board = after.elections.all_changes(before.elections, (_, _, _) => access.is_board(tx.role))
  tx.guard_rule("only the board changes an election", by_board)

  setup_is_fixed = after.elections.all_changes(before.elections, (_, earlier, later) => {
    earlier is none or earlier?.setup == later?.setup
  })

  kept_setup_is_fixed = tx.keeps_rule("an election's races and rules never change", setup_is_fixed)
  proved require kept_setup_is_fixed

  stays_closed = after.elections.all_changes(before.elections, (_, earlier, later) => {
    (earlier?.counts else 0) <= (later?.counts else 0)
  })

  kept_stays_closed = tx.keeps_rule("an election never reopens", stays_closed)
  proved require kept_stays_closed

  knows_senders = after.elections.all_changes(before.elections, (id, earlier, later) => {
    earlier?.is_closed() == true or later?.is_closed() != true or is_safe_to_close(after, id)
  })

  kept_knows_senders = tx.keeps_rule(
    "no election closes over an unknown id that the board hasn't rejected",
    knows_senders,
  )
  proved require kept_knows_senders
}

// This doesn't call `strays.find`, so that a slip there can't get past it.
fn is_safe_to_close(state: State, election_id: Str) -> Bool {
  claim result == has_no_strays(state.files, election_id)

  for row in state.files.all().under(election_id) {
    file = row.value()
    if file.voter is none and file.submissions.any(it => it.rejection is not :stands) {
      return false
    }
  }

  true
}

pub fn guard_files(before: State, after: State, edit tx: Tx) {
  roll_by_board = after.files.all_changes(before.files, (_, earlier, later) => {
    earlier?.voter == later?.voter or access.is_board(tx.role)
  })

  tx.guard_rule("only the board changes the roll", roll_by_board)

  rulings_by_board = after.history.all_changes(before.history, (_, _, line) => {
    line?.action is not some(:ruling(_) | :challenge_ruling(_)) or access.is_board(tx.role)
  })

  tx.guard_rule("only the board makes a ruling", rulings_by_board)

  waivers_stand = after.files.all_changes(before.files, (_, earlier, later) => {
    access.is_board(tx.role) or keeps_waivers(earlier else VoterFile {}, later else VoterFile {})
  })

  kept_waivers_stand = tx.keeps_rule("only the board takes back a waiver", waivers_stand)
  proved require kept_waivers_stand

  rulings_stand = after.files.all_changes(before.files, (_, earlier, later) => {
    access.is_board(tx.role) or keeps_rulings(earlier else VoterFile {}, later else VoterFile {})
  })

  tx.guard_rule("only the board changes what's been ruled", rulings_stand)

  none_is_lost = after.files.all_changes(before.files, (_, earlier, later) => {
    keeps_submissions(earlier else VoterFile {}, later else VoterFile {})
  })

  kept_none_is_lost = tx.keeps_rule("a submission stays on file", none_is_lost)
  proved require kept_none_is_lost

  challenges_stay = after.files.all_changes(before.files, (_, earlier, later) => {
    keeps_challenges(earlier else VoterFile {}, later else VoterFile {})
  })

  kept_challenges_stay = tx.keeps_rule("a challenge stays on file", challenges_stay)
  proved require kept_challenges_stay

  stays_settled = after.files.all_changes(before.files, ((election_id, _), earlier, later) => {
    rules = closed_rules(before, election_id) else return true
    keeps_settled(rules, earlier else VoterFile {}, later else VoterFile {})
  })

  kept_stays_settled = tx.keeps_rule("what's settled at closing stays settled", stays_settled)
  proved require kept_stays_settled

  is_recorded = after.files.all_changes(before.files, (key, _, _) => {
    after.history.count_under(key) > before.history.count_under(key)
  })

  kept_is_recorded = tx.keeps_rule("each change to a voter's file is in its history", is_recorded)
  proved require kept_is_recorded

  history_is_fixed = after.history.all_old_rows(before.history, _ => false)
  kept_history_is_fixed = tx.keeps_rule("history is never rewritten", history_is_fixed)
  proved require kept_history_is_fixed
}

pub fn keeps_submissions(earlier: VoterFile, later: VoterFile) -> Bool {
  earlier.submissions.size <= later.submissions.size and every at, was in earlier.submissions {
    later.submissions[at].serial == was.serial
      and later.submissions[at].channel == was.channel
      and later.submissions[at].received_at == was.received_at
  }
}

fn keeps_challenges(earlier: VoterFile, later: VoterFile) -> Bool {
  earlier.challenges.size <= later.challenges.size and every at, was in earlier.challenges {
    later.challenges[at] == Challenge { ..was, verdict: later.challenges[at].verdict }
  }
}

// What's new on the file hasn't been ruled on, and the rest is ruled as it was. A correction may
// set a rejection aside.
fn keeps_rulings(earlier: VoterFile, later: VoterFile) -> Bool {
  (every at, now in later.submissions {
    was = earlier.submissions.get(at)
    rejection = was?.rejection else :not_rejected
    is_corrected = now.missing.size < (was?.missing.size else 0)
    now.is_excused == (was?.is_excused else false)
      and now.waived == (was?.waived else [])
      and (was is none or was?.is_copy == now.is_copy)
      and (now.rejection == rejection
        or (rejection is :stands and now.rejection is :set_aside and is_corrected))
  })
    and every at, now in later.challenges {
      now.verdict == (earlier.challenges.get(at)?.verdict else :open)
    }
}

// Each waived detail is still waived, and hasn't become missing.
pub fn keeps_waivers(earlier: VoterFile, later: VoterFile) -> Bool {
  every at, was in earlier.submissions {
    was.waived.all(detail => {
      now = later.submissions.get(at) else return false
      now.waived.has(detail) and (was.missing.has(detail) or not now.missing.has(detail))
    })
  }
}

// Returns none while the election is open.
fn closed_rules(state: State, election_id: Str) -> Rules? {
  try state.elections.read(election_id, it => if it.is_closed() {
    some(it.setup.rules)
  } else {
    none
  })
}

// Only a pending submission may change its status, and a new one has to be rejected.
fn keeps_settled(rules: Rules, earlier: VoterFile, later: VoterFile) -> Bool {
  every at in 0..later.submissions.size {
    was = if at < earlier.submissions.size {
      outcomes.status(rules, earlier, at)
    } else {
      :rejected
    }

    was is :pending or was == outcomes.status(rules, later, at)
  }
}

pub fn guard_lots(before: State, after: State, edit tx: Tx) {
  are_fixed = after.lots.all_changes(before.lots, (_, earlier, later) => {
    was = earlier else return true
    later is some(now)
      and now.serials == was.serials
      and now.entry == was.entry
      and now.groups == was.groups
  })

  kept_are_fixed = tx.keeps_rule("a lot keeps its serials", are_fixed)
  proved require kept_are_fixed

  by_count = after.lots.all_changes(before.lots, ((id, _), earlier, later) => {
    earlier is not none
      or (is_count(before, after, id)
        and closed_rules(after, id) is some(rules)
        and rules.is_paper()
        and later is some(new)
        and new.serials.size >= rules.smallest_group)
  })

  kept_by_count =
    tx.keeps_rule("only a count of paper ballots makes a lot, and it's large enough", by_count)
  proved require kept_by_count

  are_accepted = after.elections.all_changes(before.elections, (id, _, later) => {
    rules = later?.setup.rules else return true
    not (rules.is_paper() and is_count(before, after, id)) or has_sound_lots(after, id, rules)
  })

  tx.guard_rule("only accepted submissions are in a lot, each in one at most", are_accepted)

  read_twice = after.lots.all_changes(before.lots, (_, earlier, later) => {
    now = later else return true
    if earlier is some(was) { may_follow(was, now) } else { now.stage is :unread }
  })

  kept_read_twice =
    tx.keeps_rule("a lot is agreed only by a second account, and for good", read_twice)
  proved require kept_read_twice

  counted_by_count = after.lots.all_changes(before.lots, ((id, _), earlier, later) => {
    later?.stage is not some(:counted) or earlier == later or is_count(before, after, id)
  })

  kept_counted_by_count = tx.keeps_rule("only a count takes a lot", counted_by_count)
  proved require kept_counted_by_count

  has_reading = after.lots.all_changes(before.lots, ((id, number), _, later) => {
    after.box.has_reading(id, number) == (later?.stage is some(:read_once | :agreed))
  })

  tx.guard_rule("a lot's reading is stored just until it's discarded or counted", has_reading)
}

fn may_follow(was: Lot, now: Lot) -> Bool {
  match (was.stage, now.stage) {
    (:unread | :read_once, :unread) => now.read_by.is_empty()
    (:unread | :read_once, :read_once) => now.read_by.size == 1
    (:read_once, :agreed) => now.read_by.last() is some(second)
      and now.read_by == was.read_by + [second]
      and not was.read_by.has(second)
    (:agreed, :counted) => now.read_by == was.read_by
    else => now == was
  }
}

// Whether as many accepted submissions are in a lot as the lots have places. No two share a serial.
fn has_sound_lots(state: State, election_id: Str, rules: Rules) -> Bool {
  serials = state.lots_of(election_id).flat_map(it => it.serials)
  accepted_by_group(state, election_id, rules, among: Set.of(serials)).values().sum()
    == serials.size
}

pub fn guard_counts(before: State, after: State, edit tx: Tx) {
  large_enough = after.totals.all_changes(before.totals, ((election_id, _), _, row) => {
    rules = closed_rules(after, election_id) else return false
    row is none or (row is some(saved) and saved.votes.ballots >= rules.smallest_group)
  })

  kept_large_enough =
    tx.keeps_rule("no totals have fewer ballots than the rules allow", large_enough)
  proved require kept_large_enough

  adds_up = after.elections.all_changes(before.elections, (id, _, later) => {
    election = later else return true
    if not is_count(before, after, id) { return true }

    rules = election.setup.rules
    totals.ballots_counted(after, id) + after.box.held_back(id)
      == (taken_on_paper(after, id, rules)?.size
        else accounting.add_up(after, id, rules).accepted())
  })

  tx.guard_rule("a count takes as many ballots as were accepted", adds_up)

  by_count = after.totals.all_changes(before.totals, ((id, _), _, _) => is_count(before, after, id))
  kept_by_count = tx.keeps_rule("only a count changes the totals", by_count)
  proved require kept_by_count

  only_adds = after.elections.all_changes(before.elections, (id, _, later) => {
    setup = later?.setup else return true
    not is_count(before, after, id)
      or adds_votes(totals.of(before, id, setup.races), totals.of(after, id, setup.races), setup)
  })

  kept_only_adds = tx.keeps_rule(
    "a count keeps the earlier votes, and adds no ballots or a group's worth",
    only_adds,
  )
  proved require kept_only_adds
}

// The serials of a paper election's counted lots. Any other election's count takes all that are
// accepted.
fn taken_on_paper(state: State, election_id: Str, rules: Rules) -> Set<Text>? {
  if not rules.is_paper() { return none }

  Set.of(state.lots_of(election_id).filter(it => it.stage is :counted).flat_map(it => it.serials))
}

// Whether the ballots that are sealed or held back are left alone, except by a count of their
// election. That removes a sealed one only if its submission isn't pending, and never alters it.
pub spec fn keeps_ballots(before: State, after: State) -> Bool {
  every id: Text {
    (is_count(before, after, id) or after.box.holds_the_same(before.box, id))
      and every serial: Text {
        before.box.sealed_under(id, serial) is none
          or identical(after.box.sealed_under(id, serial), before.box.sealed_under(id, serial))
          or (after.box.sealed_under(id, serial) is none
            and is_count(before, after, id)
            and before.elections.row(id) is some(election)
            and sorting.is_settled(before, id, election.setup.rules, serial))
      }
  }
}

// Whether an agreed lot has the reading that it had, even in the change that agrees it.
pub spec fn keeps_agreed_readings(before: State, after: State) -> Bool {
  every key: (Text, Int) {
    if after.lots.row(key)?.stage is some(:agreed) {
      identical(after.box.reading_of(key.0, key.1), before.box.reading_of(key.0, key.1))
    }
  }
}

// Whether this change is a count of the election.
fn is_count(before: State, after: State, election_id: Str) -> Bool {
  (before.elections.read(election_id, it => it.counts) else 0)
    < (after.elections.read(election_id, it => it.counts) else 0)
}

fn adds_votes(was: Votes, now: Votes, setup: Setup) -> Bool {
  spec more = now.ballots - was.ballots
  claim if was.fits(setup.races)
      and now.fits(setup.races)
      and (more == 0 or more >= setup.rules.smallest_group)
      and every figure: Figure {
        if figure.is_in(setup.races) { 0 <= now.number(figure) - was.number(figure) <= more }
      } {
    result
  }

  added = now.ballots - was.ballots
  prove if was.fits(setup.races) and now.fits(setup.races) {
    every at, tally in now.tallies {
      tally.blank - was.tallies[at].blank
          == now.number(:race(at, :blank)) - was.number(:race(at, :blank))
        and tally.overvoted - was.tallies[at].overvoted
          == now.number(:race(at, :overvoted)) - was.number(:race(at, :overvoted))
        and every candidate, votes in tally.votes {
          votes - was.tallies[at].votes[candidate]
            == now.number(:race(at, :votes(candidate))) - was.number(:race(at, :votes(candidate)))
        }
    }
  }

  (added == 0 or added >= setup.rules.smallest_group) and every at, tally in now.tallies {
    0 <= tally.blank - was.tallies[at].blank <= added
      and 0 <= tally.overvoted - was.tallies[at].overvoted <= added
      and every candidate, votes in tally.votes {
        0 <= votes - was.tallies[at].votes[candidate] <= added
      }
  }
}

pub fn guard_breakdowns(before: State, after: State, edit tx: Tx) {
  by_count =
    after.breakdowns.all_changes(before.breakdowns, (id, _, _) => is_count(before, after, id))
  kept_by_count = tx.keeps_rule("only a count changes a breakdown", by_count)
  proved require kept_by_count

  is_settled = after.breakdowns.all_changes(before.breakdowns, (id, earlier, later) => {
    if earlier is none and closed_rules(before, id) is none { return true }

    settled = earlier.map(it => grouping(it)) else earlier_releases.grouping(before, id)
    later.map(it => grouping(it)) == settled
  })

  kept_is_settled =
    tx.keeps_rule("which groups are reported together is settled at closing", is_settled)
  proved require kept_is_settled

  adds_up = after.elections.all_changes(before.elections, (id, _, later) => {
    rules = later?.setup.rules else return true
    if not is_count(before, after, id) { return true }

    after.breakdowns.read(id, it => {
      taken = accepted_by_group(after, id, rules, among: taken_on_paper(after, id, rules))
      has_own_ballots(it, taken, rules)
    }) else true
  })

  tx.guard_rule("each entry has as many ballots as its groups, and is large enough", adds_up)

  has_all_votes = after.elections.all_changes(before.elections, (id, _, later) => {
    races = later?.setup.races else return true
    if not is_count(before, after, id) { return true }

    after.breakdowns.read(
      id,
      it => after.box.agrees_with(it, id, totals.of(after, id, races), races),
    ) else true
  })

  tx.guard_rule("the entries add up to the totals and the ballots held back", has_all_votes)

  are_erased = after.elections.all_changes(before.elections, (id, _, later) => {
    setup = later?.setup else return true
    if not is_count(before, after, id) { return true }

    entries = after.votes_by_group(id) else return true
    not is_final_count(after, id, setup.rules) or has_no_hidden_votes(entries, setup)
  })

  tx.guard_rule("a final election stores no votes by group that it hides", are_erased)

  is_stored = after.elections.all_changes(before.elections, (id, earlier, later) => {
    earlier?.is_closed() == true or later?.is_closed() != true or after.breakdowns.has(id)
  })

  kept_is_stored = tx.keeps_rule("closing stores a breakdown", is_stored)
  proved require kept_is_stored
}

fn is_final_count(after: State, election_id: Str, rules: Rules) -> Bool {
  if rules.is_paper() {
    return accounting.progress(after, election_id, rules).is_final()
  }

  // A count holds ballots back until the election is final, so this needn't read every file.
  after.box.held_back(election_id) == 0
}

fn grouping(breakdown: Breakdown) -> List<List<Text>> {
  breakdown.entries.map(entry => entry.groups)
}

fn has_no_hidden_votes(entries: [Entry], setup: Setup) -> Bool {
  every at in 0..setup.races.size {
    not breakdown.is_hidden(entries, setup, at)
      or entries.all(it => it.votes.tallies[at].is_empty())
  }
}

// A group with no accepted ballots is left out. With `among`, so are those with other serials.
fn accepted_by_group(
  state: State,
  election_id: Str,
  rules: Rules,
  among: Set<Text>?,
) -> Map<Text, Int> {
  var accepted = Map<Text, Int>()
  for row in state.files.all().under(election_id) {
    file = row.value()
    voter = file.voter else continue
    standings = outcomes.standings_of(rules, file)
    for at, submission in file.submissions {
      if among is some(serials) and not serials.has(submission.serial) { continue }

      if outcomes.status_among(rules, file, standings, at) is :accepted {
        accepted.increment(voter.group)
      }
    }
  }

  accepted
}

// An only entry may be too small, since it has all the ballots, and isn't shown until they're
// enough. On paper, an entry is empty until one of its lots is counted.
fn has_own_ballots(breakdown: Breakdown, accepted: Map<Text, Int>, rules: Rules) -> Bool {
  named = breakdown.entries.flat_map(entry => entry.named)
  named.sorted() == accepted.keys().sorted() and breakdown.entries.all(entry => {
    entry.votes.ballots == entry.named.sum(group => accepted[group])
      and (entry.votes.ballots >= rules.smallest_group
        or breakdown.entries.size == 1
        or (rules.is_paper() and entry.votes.ballots == 0))
  })
}

pub fn guard_certificates(before: State, after: State, edit tx: Tx) {
  are_final = after.elections.all_changes(before.elections, (_, earlier, later) => {
    was = earlier else return true
    was.certificates.all((race_id, certificate) => {
      later is some(election) and election.certificates.get(race_id) == certificate
    })
  })

  kept_are_final = tx.keeps_rule("a certificate never changes", are_final)
  proved require kept_are_final

  are_safe = after.elections.all_changes(before.elections, (id, _, later) => {
    election = later else return true
    if election.certificates.is_empty() { return true }

    outstanding = accounting.progress(after, id, election.setup.rules).outstanding()
    tallies = totals.of(after, id, election.setup.races).tallies
    election.is_closed() and every at, race in election.setup.races {
      if election.certificates.get(race.id) is some(certificate) {
        if certificate.draw is none {
          is_beyond_doubt(certificate, race, tallies[at].votes, outstanding)
        } else {
          outstanding == 0
        }
      } else {
        true
      }
    }
  })

  tx.guard_rule("no outstanding ballots could change a certified winner", are_safe)

  are_fair = after.elections.all_changes(before.elections, (id, _, later) => {
    election = later else return true
    if election.certificates.all((_, certificate) => certificate.draw is none) { return true }

    tallies = totals.of(after, id, election.setup.races).tallies
    every at, race in election.setup.races {
      if election.certificates.get(race.id) is some(certificate)
          and certificate.draw is some(draw) {
        settles_a_tie(certificate.winners, draw.drawn, race, tallies[at].votes)
      } else {
        true
      }
    }
  })

  tx.guard_rule("a draw chooses only among those who are level for the last seat", are_fair)
}

// This doesn't call winners.stet, so that a slip there can't get past it.
fn is_beyond_doubt(certificate: Certificate, race: Race, votes: [Size], outstanding: Size) -> Bool {
  has_won = race.candidates.map(name => certificate.winners.has(name))
  has_won.count(it => it) == race.seats and every winner in 0..votes.size {
    every loser in 0..votes.size {
      not has_won[winner] or has_won[loser] or votes[winner] > votes[loser] + outstanding
    }
  }
}

// Whether no loser has more votes than a winner, and those drawn are the winners who are level with
// one. Like `is_beyond_doubt`, it doesn't call winners.stet.
fn settles_a_tie(winners: [Text], drawn: [Text], race: Race, votes: [Size]) -> Bool {
  positions = List.filled_by(votes.size, at => at)
  seated = positions.filter(at => winners.has(race.candidates[at]))
  best_loser =
    positions.filter(at => not seated.has(at)).map(at => votes[at]).max() else return false
  level = seated.filter(at => votes[at] == best_loser).map(at => Text(race.candidates[at]))
  seated.size == race.seats
    and seated.all(at => votes[at] >= best_loser)
    and not drawn.is_empty()
    and drawn.sorted() == level.sorted()
}
