test "a submission that an earlier release stored keeps all that it said" (old: SubmissionV1) {
  now = Submission.upgrade(old)
  expect (now.rejection is :stands) == (old.is_struck and not old.is_set_aside)
  expect (now.rejection is :not_rejected) == not old.is_struck
  expect old == SubmissionV1 {
    serial: now.serial,
    channel: now.channel,
    received_at: now.received_at,
    is_after_closing: now.is_after_closing,
    missing: now.missing,
    waived: now.waived,
    is_excused: now.is_excused,
    is_struck: old.is_struck,
    is_set_aside: old.is_set_aside,
    is_copy: now.is_copy,
  }
}
