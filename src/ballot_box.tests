// What a count leaves in the stored data.
import ./ballot { Tally }
import ./changes { cast, closed, counted_again, mail, open_election, rule_and_count }
import ./paper
import ./results
import ./samples { marks, usual_setup }
import ./state { State }
import ./totals { TotalsRow }

// Ann is alone in her group, which joins South, and her ballot is accepted after closing.
fn with_late_voter(ann: Text, south: [Text]) -> State {
  var state = open_election()
  cast(edit state, "North", ["Ada", "Ada", "Ada", "Ada"])
  cast(edit state, "South", south)
  mail(edit state, "ann", "At large", ann, is_witnessed: false)
  state = closed(state)
  rule_and_count(edit state, "ann", :accept)
  state
}

// Everything stored that was made from a ballot.
pub data Remains { bundles: List<List<Ballot>>, rows: List<TotalsRow>, breakdown: Breakdown? }

pub fn remains(state: State) -> Remains {
  expect state.box.sealed.size() == 0 and state.box.readings.size() == 0
  Remains {
    bundles: (state.box.held.all().values() + state.box.counted.all().values()).map(
      it => it.ballots
    ),
    rows: totals.rows_of(state, "e"),
    breakdown: state.breakdowns.get("e"),
  }
}

test "the stored data doesn't tie a late voter to their ballot, even if they're alone in a group" {
  // Ann and a voter of South swap their choices. Anything that can be stored in one case has to be
  // possible in the other. Ben's one ballot has 8 places to be in, and 400 tries won't miss any.
  var if_ada = List<Remains>(), if_ben = List<Remains>()
  for _ in 0..400 {
    if_ada.push_unique(remains(with_late_voter(ann: "Ada", south: ["Ben", "Ada", "Ada"])))
    if_ben.push_unique(remains(with_late_voter(ann: "Ben", south: ["Ada", "Ada", "Ada"])))
  }

  expect if_ada.all(it => if_ben.has(it)) and if_ben.all(it => if_ada.has(it))
}

// One group splits, one is all for Ben, and one is mostly for Ada.
pub fn landslide_votes(is_swapped: Bool) -> List<(Text, List<Text>)> {
  (alike, other): (Text, Text) = if is_swapped { ("South", "North") } else { ("North", "South") }
  votes: List<(Text, List<Text>)> = [
    ("East", ["Ada", "Ada", "Ben", "Ben"]),
    (alike, ["Ben", "Ben", "Ben", "Ben"]),
    (other, ["Ada", "Ada", "Ada", "Ben"]),
  ]

  votes.sorted()
}

pub fn landslide(is_swapped: Bool, is_paper: Bool = false) -> State {
  var setup = Setup { ..usual_setup(), groups: ["East", "North", "South"] }
  setup.rules.paper = is_paper
  var state = open_election(setup)
  for (group, choices) in landslide_votes(is_swapped) { cast(edit state, group, choices) }
  state
}

pub fn expect_only_totals_for_chief(state: State) {
  chief = results.one_race(state, "e", "chief")
  expect chief.race.total?.votes.values() == [5, 7] and chief.by_group is none

  Remains { bundles, rows, breakdown } = remains(state)
  expect rows.all(row => row.old_groups.is_empty())
  entries = breakdown?.with_ballots() else []
  expect entries.map(it => "{it.named.join("+")}: {it.votes.ballots}")
    == ["East: 4", "North: 4", "South: 4"]
  for entry in entries {
    expect entry.votes.tallies[0] == Tally { votes: [0, 0], blank: 0, overvoted: 0 }
  }

  // A paper election has no bundle for ballots held back.
  kept = bundles.map(it => votes_of(it, usual_setup().races).tallies[0].votes)
  expect kept
    == if state.election("e").setup.rules.is_paper() { [[5, 7]] } else { [[0, 0], [5, 7]] }
}

test "closing erases the votes that it hides, so nothing stored says which entry voted alike" {
  (north, south) = (closed(landslide(is_swapped: false)), closed(landslide(is_swapped: true)))
  expect_only_totals_for_chief(north)
  expect remains(north).breakdown == remains(south).breakdown
}

test "a later count erases them if it makes the election final, and another changes nothing" {
  var open = landslide(is_swapped: false)
  mail(edit open, "ann", "North", "Ada", is_witnessed: false)
  var state = closed(open)
  rule_and_count(edit state, "ann", :reject)
  for _ in 0..2 {
    expect_only_totals_for_chief(state)
    expect remains(state).breakdown == remains(closed(landslide(is_swapped: false))).breakdown
    state = counted_again(state)
  }
}

fn State.read(edit self, number: Int, by: Str, choices: [Text]) {
  paper.record_reading(edit self, "e", number, by, choices.map(chief => marks(chief)))
}

fn landslide_on_paper(is_swapped: Bool) -> State {
  var state = closed(landslide(is_swapped, is_paper: true))
  for at, (_, choices) in landslide_votes(is_swapped) {
    for by in ["one", "two"] { state.read(at + 1, by, choices) }
  }

  state = counted_again(state)
  state
}

test "a final paper election stores no votes by lot, and no hidden ones by entry" {
  (north, south) = (landslide_on_paper(is_swapped: false), landslide_on_paper(is_swapped: true))
  expect_only_totals_for_chief(north)
  expect remains(north).breakdown == remains(south).breakdown
  expect remains(north).rows == remains(south).rows
  expect north.lots_of("e") == south.lots_of("e")
}

test "a lot's ballots are shuffled with the rest" {
  // Were they kept by lot, North's four for Ben would always be in the middle.
  var firsts_in_middle = List<Ballot>()
  for _ in 0..40 {
    firsts_in_middle.push_unique(remains(landslide_on_paper(is_swapped: false)).bundles[0][4])
  }

  expect firsts_in_middle.size == 2
}

test "a stored reading doesn't keep the order that its ballots were read in" {
  var first = closed(landslide(is_swapped: false, is_paper: true)), second = copy first
  first.read(1, "one", ["Ben", "Ada", "Ada", "Ada"])
  second.read(1, "one", ["Ada", "Ada", "Ben", "Ada"])
  expect first.box.readings.all().values() == second.box.readings.all().values()
}

// If the same voters were always held back, an early winner beside the totals would be about them.
test "each accepted ballot is as likely as any other to be held back" {
  ben_at = each(0..6)
  var open = open_election(), times_held = 0
  cast(edit open, "North", List.filled_by(6, at => if at == ben_at { Text("Ben") } else { "Ada" }))
  mail(edit open, "ann", "North", "Ada", is_witnessed: false)
  for _ in 0..400 {
    times_held += 1 - totals.of(closed(open), "e", usual_setup().races).tallies[0].votes[1]
  }

  // Three of the six are held back, and 60 is six standard deviations.
  expect (times_held - 200).abs() < 60
}

test "counted ballots are all kept, in bundles that fit in a row" {
  (races, ada_votes) = (usual_setup().races, bundle_size * 2)
  var box = BallotBox()
  box.keep_counted("e", List.filled(ada_votes, Ballot(races, marks("Ada"))))
  box.keep_counted("e", List.filled(3, Ballot(races, marks("Ben"))))

  bundles = box.counted.all().values()
  expect bundles.map(it => it.ballots.size) == [bundle_size, bundle_size, 3]
  expect votes_of(bundles.flat_map(it => it.ballots), races).tallies[0].votes == [ada_votes, 3]
}

// Stores each list of counted ballots in a bundle of its own, as an earlier release did.
pub fn store_apart(edit box: BallotBox, counted: [List<Ballot>], held: List<Ballot>) {
  for at, ballots in counted { box.counted.insert(("e", at), Bundle { ballots }) }
  box.held.put("e", Bundle { ballots: held })
}
