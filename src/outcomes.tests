import ./samples { march, usual_rules }
import ./voter_file { Challenge, Packet, Voter }

fn envelope(packet: Packet, day: Int = 1) -> Submission {
  Submission { serial: "{packet}-{day}", channel: :absentee(packet), received_at: march(day) }
}

fn in_person(day: Int = 3) -> Submission {
  Submission { serial: "poll-{day}", channel: :in_person, received_at: march(day) }
}

fn unsigned(submission: Submission) -> Submission {
  Submission { ..submission, missing: ["signature"] }
}

// The file of an eligible voter who has been sent one replacement.
fn file_of(submissions: List<Submission>) -> VoterFile {
  voter = Voter { name: "Ann", group: "North", is_eligible: true }
  VoterFile { voter, newest_packet: 2, submissions }
}

fn decided(file: VoterFile, rules: Rules = usual_rules()) -> Text {
  List.filled_by(file.submissions.size, at => status(rules, file, at).name).join(" ")
}

test "only a voter who is on the roll and eligible has a ballot accepted" {
  file = file_of([envelope(1)])
  expect decided(file) == "accepted"
  expect decided(VoterFile { ..file, voter: none }) == "rejected"
  ineligible = Voter { name: "Ann", group: "North", is_eligible: false }
  expect decided(VoterFile { ..file, voter: ineligible }) == "rejected"
}

test "the board's rule says what a replacement does" {
  both = file_of([envelope(2, day: 2), envelope(1, day: 1)])
  original_only = file_of([envelope(1)])
  expect decided(both) == "accepted replaced" and decided(original_only) == "accepted"

  first = Rules { ..usual_rules(), replacement: :first_received }
  expect decided(both, first) == "replaced accepted"

  voids = Rules { ..usual_rules(), replacement: :voids_earlier }
  expect decided(both, voids) == "accepted replaced" and decided(original_only, voids) == "replaced"
}

test "the board's rule says whether a vote in person beats an envelope" {
  file = file_of([envelope(2), in_person()])
  expect decided(file) == "replaced accepted"
  expect decided(file, Rules { ..usual_rules(), in_person: :absentee_counts })
    == "accepted replaced"
}

test "of two copies that both stand, the first received counts, and then the first logged" {
  expect decided(file_of([envelope(1, day: 2), envelope(1, day: 1)])) == "replaced accepted"
  expect decided(file_of([in_person(), in_person()])) == "accepted replaced"
}

test "the deadline itself is in time, and a moment later isn't" {
  strict = Rules { ..usual_rules(), late: :reject }
  for on_time in [envelope(1, day: 2), in_person(day: 3)] {
    late = Submission { ..on_time, received_at: on_time.received_at + 1ms }
    excused = Submission { ..late, is_excused: true }
    expect decided(file_of([on_time]), strict) == "accepted"
    expect decided(file_of([late])) == "pending" and decided(file_of([excused])) == "accepted"
    expect decided(file_of([late, excused]), strict) == "rejected rejected"
  }
}

test "a valid envelope waits for one that would replace it, and counts if that's rejected" {
  expect decided(file_of([envelope(1), unsigned(envelope(2))])) == "pending pending"
  expect decided(file_of([unsigned(envelope(1)), envelope(2)])) == "replaced accepted"
  rejected = Submission { ..envelope(2), rejection: :stands }
  expect decided(file_of([envelope(1), rejected])) == "accepted rejected"
}

test "a challenge holds up one submission, or all of the voter's" {
  for (challenge, expected) in [
    (Challenge { serial: "1-1", challenger: "Zed", reason: "forged" }, "replaced accepted"),
    (Challenge { serial: "2-1", challenger: "Zed", reason: "forged" }, "pending pending"),
    (
      Challenge { serial: "2-1", challenger: "Zed", reason: "forged", verdict: :upheld },
      "accepted rejected",
    ),
    (Challenge { serial: none, challenger: "Zed", reason: "age" }, "pending pending"),
    (
      Challenge { serial: none, challenger: "Zed", reason: "age", verdict: :upheld },
      "rejected rejected",
    ),
    (
      Challenge { serial: none, challenger: "Zed", reason: "age", verdict: :dismissed },
      "replaced accepted",
    ),
  ] {
    expect decided(VoterFile { ..file_of([envelope(1), envelope(2)]), challenges: [challenge] })
      == expected
  }
}
