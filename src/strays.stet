// Finds the submissions that hold up closing. A stray is one from an id that isn't on the roll,
// unless the board's rejection of it stands. The id may have been mistyped, and after closing that
// can't be mended.
import error
import ./state { Files, VoterKey }
import ./voter_file { VoterFile }

// `serials` has only the first few.
pub data Strays { count: Size = 0, serials: List<Text> = [] }

const max_strays_named = 20

pub spec fn has_no_strays(files: Files, election_id: Str) -> Bool {
  every key: VoterKey {
    if key.0 == election_id and files.row(key) is some(file) {
      has_no_stray(file, file.submissions.size)
    }
  }
}

// The same for a file's first `size` submissions.
spec fn has_no_stray(file: VoterFile, size: Int) -> Bool {
  file.voter is not none
    or every at, it in file.submissions { at >= size or it.rejection is :stands }
}

// A proof of secrecy can't compare two runs of a loop, so this one is given no table that has
// votes.
pub fn find(files: Files, election_id: Str) -> Strays {
  claim (result.count == 0) == has_no_strays(files, election_id)

  var strays = Strays {}
  for row in files.all().under(election_id) {
    invariant (strays.count == 0) == every key: VoterKey {
      if key.0 == election_id
          and _rest.rows_left().get(key) is none
          and files.row(key) is some(file) {
        has_no_stray(file, file.submissions.size)
      }
    }

    file = row.value()
    if file.voter is not none { continue }

    spec earlier = strays.count
    for at, submission in file.submissions {
      invariant strays.count >= earlier and (strays.count == earlier) == has_no_stray(file, at)

      if submission.rejection is :stands { continue }

      strays.count += 1
      if strays.serials.size < max_strays_named { strays.serials.push(submission.serial) }
    }
  }

  strays
}

// The serials go in a sentence that's only for the caller, since an error's own message is logged.
pub fn refusal(strays: Strays) -> error.Error {
  left = if strays.count == 1 {
    "1 is left"
  } else if strays.count == strays.serials.size {
    "{strays.count} are left"
  } else {
    "{strays.count} are left, including"
  }

  error.with_sentence(
    error.conflict(code: "not_on_roll"),
    `Reject each submission from an id that isn't on the roll, or enroll that id. {left}: {serials}`,
    [("left", left), ("serials", strays.serials.join(", "))],
  )
}
