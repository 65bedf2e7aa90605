// Values that the tests share.
import time
import ./ballot { Ballot, Choices }
import ./election { Race, Rules, Setup }

// A scene starts at 09:00 on 1 March 2027.
pub fn march(day: Int) -> Moment {
  time.parse("2027-03-{day.zero_pad(2)}T20:00:00Z") else panic("no such day")
}

fn november(day: Int) -> Moment {
  time.parse("2026-11-{day.zero_pad(2)}T20:00:00Z") else panic("no such day")
}

pub fn usual_rules() -> Rules {
  Rules {
    envelopes_due: march(2),
    polls_close: march(3),
    corrections_due: march(6),
    required_details: ["signature", "witness"],
    late: :needs_ruling,
    replacement: :newest_packet,
    in_person: :in_person_counts,
    smallest_group: 3,
  }
}

pub fn usual_setup() -> Setup {
  Setup {
    name: "General election",
    rules: usual_rules(),
    groups: ["North", "South", "At large"],
    races: [
      Race { id: "chief", title: "Chief", candidates: ["Ada", "Ben"] },
      Race { id: "council", title: "Council", seats: 2, candidates: ["Cy", "Di", "Ed"] },
    ],
  }
}

pub fn chief_only() -> Setup {
  var setup = usual_setup()
  setup.races.truncate(1)
  setup
}

pub fn four_groups() -> Setup {
  Setup { ..chief_only(), groups: ["West", "South", "North", "East"] }
}

pub fn on_paper(take setup: Setup = four_groups()) -> Setup {
  setup.rules.paper = true
  setup
}

// Its deadlines have passed when a scene starts.
pub fn in_november(take setup: Setup) -> Setup {
  setup.rules.envelopes_due = november(3)
  setup.rules.polls_close = november(3)
  setup.rules.corrections_due = november(10)
  setup
}

// Reads a ballot such as "Ada, council: Cy Di". Names with no race are for chief, and "" is blank.
pub fn marks(ballot: Str) -> Choices {
  var choices: Choices = Map()
  if ballot.is_empty() { return choices }

  for part in ballot.split(',') {
    (first, rest) = part.trim().cut(':')
    race_id = if rest is none { "chief" } else { first }
    choices[race_id] = (rest else first).words().map(name => Text(name))
  }

  choices
}

pub fn votes_for(ada: Size, ben: Size) -> List<Text> {
  List.filled(ada, Text("Ada")) + List.filled(ben, Text("Ben"))
}

pub fn ballots_for(marked: [Text]) -> List<Ballot> {
  races = usual_setup().races
  marked.map(ballot => Ballot(races, marks(ballot))) catch _ { panic("they're running") }
}
