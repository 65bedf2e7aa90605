// What's left in the stored data after a count.
import ./access { Stamp }
import ./actions { Envelope, Ruling }
import ./counting
import ./election { Election }
import ./samples { march, usual_setup }
import ./state { State }
import ./voter_file { Voter }

fn stamp() -> Stamp { Stamp { at: march(1), by: "bea" } }

fn choice(chief: Text) -> ballot.Choices { Map.of_pairs([("chief", [chief])]) }

// Enrolls a voter and mails their ballot. Its serial is their id.
fn State.mail(edit self, id: Text, group: Text, chief: Text, is_witnessed: Bool = true) {
  voter = Voter { name: "Someone", group, is_eligible: true }
  @record(stamp(), "e", @election("e"), id, :enroll(voter))
  envelope = Envelope {
    serial: id,
    packet: 1,
    received_at: march(1),
    missing: if is_witnessed { [] } else { ["witness"] },
  }

  @submit(stamp(), "e", id, id, :envelope(envelope), choice(chief))
}

fn State.cast(edit self, group: Text, choices: [Text]) {
  for at, chief in choices { @mail("{group}-{at}", group, chief) }
}

fn State.accept_and_count(edit self, id: Text) {
  ruling = Ruling { serial: id, decision: :accept, reason: "so" }
  @record(stamp(), "e", @election("e"), id, :ruling(ruling))
  counting.count_again(edit self, "e")
}

fn open_election() -> State {
  var state = State {}
  state.elections.insert("e", Election { setup: usual_setup() })
  state
}

// Ann is alone in her group, which joins South, and her ballot is accepted after closing.
fn with_late_voter(ann: Text, south: [Text]) -> State {
  var state = open_election()
  state.cast("North", ["Ada", "Ada", "Ada", "Ada"])
  state.cast("South", south)
  state.mail("ann", "At large", ann, is_witnessed: false)
  counting.close(edit state, "e", march(4))
  state.accept_and_count("ann")
  state
}

// Everything stored that was made from a ballot.
data Remains { bundles: List<Bundle>, batches: List<Batch>, breakdown: Breakdown? }

fn State.remains(self) -> Remains {
  expect @box.sealed.size() == 0
  Remains {
    bundles: @box.held.all().values() + @box.counted.all().values(),
    batches: @batches_of("e"),
    breakdown: @breakdowns.get("e"),
  }
}

test "the stored data doesn't tie a late voter to their ballot, even if they're alone in a group" {
  // Ann and a voter of South swap their choices. Anything that can be stored in one case has to be
  // possible in the other. Ben's one ballot has 8 places to be in, and 400 tries won't miss any.
  var if_ada = List<Remains>(), if_ben = List<Remains>()
  for _ in 0..400 {
    if_ada.push_unique(with_late_voter(ann: "Ada", south: ["Ben", "Ada", "Ada"]).remains())
    if_ben.push_unique(with_late_voter(ann: "Ben", south: ["Ada", "Ada", "Ada"]).remains())
  }

  expect if_ada.all(it => if_ben.has(it)) and if_ben.all(it => if_ada.has(it))
}
