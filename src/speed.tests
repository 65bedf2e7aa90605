// However full the voters' files are, they don't stall the requests that go through them all.
import random { Rng }
import tasks
import ./accounting
import ./ballot { Ballot }
import ./changes { closed, open_election }
import ./election { InPersonRule, LateRule, ReplacementRule, Setup }
import ./outcomes
import ./results
import ./samples { march, usual_setup }
import ./state { State }
import ./views { VoterSearch }
import ./voter_file { Challenge, file_quota, Submission, Verdict, Voter, VoterFile }

// An open election in which each of `size` voters has a file like this, with serials of their own.
fn election_of(size: Size, setup: Setup, model: VoterFile) -> State {
  var state = open_election(setup)
  for voter in 0..size {
    var file = copy model
    for edit submission in file.submissions {
      submission.serial = "{voter}-{submission.serial}"
      if setup.rules.is_paper() { continue }

      state.box.seal("e", submission.serial, Ballot(setup.races, Map()))
    }

    for edit challenge in file.challenges {
      if challenge.serial is some(serial) { challenge.serial = "{voter}-{serial}" }
    }

    state.files.insert(("e", "v{voter}"), file)
  }

  state
}

fn eligible() -> Voter { Voter { name: "Someone", group: "North", is_eligible: true } }

fn first_packet(number: Int) -> Submission {
  Submission { serial: "{number}", channel: :absentee(1), received_at: march(1) }
}

// All but the last challenge are to one envelope, so the others have to be compared with each.
fn slowest_file() -> VoterFile {
  to_first = Challenge { serial: "0", challenger: "Zed", reason: "so" }
  VoterFile {
    voter: eligible(),
    submissions: List.filled_by(file_quota, at => first_packet(at)),
    challenges: List.filled(file_quota - 1, to_first) + [Challenge { ..to_first, serial: none }],
  }
}

test "full files don't stall closing" {
  state = election_of(50, usual_setup(), slowest_file())
  progress = tasks.isolated(
    limits: tasks.Limits { cpu: :total(100ms) },
    () => accounting.progress(closed(state), "e", usual_setup().rules),
  )

  expect progress.pending_voters == 50
}

fn often_full(edit dice: Rng) -> Size {
  if dice.chance(0.5) { file_quota } else { 1 + dice.below(file_quota) }
}

// How much of a file has some trait. The slow files are those in which it's all or nearly none.
fn random_part(edit dice: Rng) -> F64 { [0.0, 0.0, 0.02, 0.5, 1.0][dice.below(5)] }

fn random_file(edit dice: Rng) -> VoterFile {
  (in_person, late) = (random_part(edit dice), random_part(edit dice))
  (unwitnessed, rejected) = (random_part(edit dice), random_part(edit dice))
  submissions = List.filled_by(often_full(edit dice), at => Submission {
    serial: "{at}",
    channel: if dice.chance(in_person) { :in_person } else { :absentee(1 + dice.below(2)) },
    received_at: if dice.chance(late) { march(4) } else { march(1) - 1s * dice.below(100) },
    missing: if dice.chance(unwitnessed) { ["witness"] } else { [] },
    rejection: if dice.chance(rejected) { :stands } else { :not_rejected },
  })

  (to_voter, ruled_on) = (random_part(edit dice), random_part(edit dice))
  challenges = List.filled_by(often_full(edit dice), _ => Challenge {
    serial: if dice.chance(to_voter) { none } else { "{dice.below(submissions.size)}" },
    challenger: "Zed",
    reason: "so",
    verdict: if dice.chance(ruled_on) { Verdict.all[dice.below(3)] } else { :open },
  })

  VoterFile { voter: eligible(), newest_packet: 2, submissions, challenges }
}

// A test's CPU time is counted in steps, so this is the same on any machine. The worst file takes
// about half of its share.
test "whatever is on a file, it adds little to the requests that go through them all" (seed: u64) {
  set_time_limit(5m)
  var dice = random.new(seed), setup = usual_setup()
  setup.rules.late = LateRule.all[dice.below(2)]
  setup.rules.replacement = ReplacementRule.all[dice.below(3)]
  setup.rules.in_person = InPersonRule.all[dice.below(2)]
  (files, share, file) = (5, 6ms, random_file(edit dice))
  setup.rules.paper = each(false, true)
  open = election_of(files, setup, file)
  tasks.isolated(limits: tasks.Limits { cpu: :total(share * files) }, () => {
    after = closed(open)
    _ = (views.election(after, "e"), results.all_races(after, "e"))
    for status in outcomes.Status.all {
      _ = views.voters(after, "e", VoterSearch { status, limit: 1 })
    }
  })
}
