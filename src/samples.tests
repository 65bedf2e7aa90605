// Values that the tests share.
import time
import ./election { Race, Rules, Setup }

// A scene starts at 09:00 on 1 March 2027.
pub fn march(day: Int) -> Moment {
  time.parse("2027-03-{day.zero_pad(2)}T20:00:00Z") else panic("no such day")
}

pub fn november(day: Int) -> Moment {
  time.parse("2026-11-{day.zero_pad(2)}T20:00:00Z") else panic("no such day")
}

pub fn usual_rules() -> Rules {
  Rules {
    envelopes_due: march(2),
    polls_close: march(3),
    corrections_due: march(6),
    required_details: ["signature", "witness"],
    late: :needs_ruling,
    replacement: :newest_packet,
    in_person: :in_person_counts,
    smallest_group: 3,
  }
}

pub fn usual_setup() -> Setup {
  Setup {
    name: "General election",
    rules: usual_rules(),
    groups: ["North", "South", "At large"],
    races: [
      Race { id: "chief", title: "Chief", candidates: ["Ada", "Ben"] },
      Race { id: "council", title: "Council", seats: 2, candidates: ["Cy", "Di", "Ed"] },
    ],
  }
}
