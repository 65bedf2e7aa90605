// Lemmas about sums over an election's files.
part of accounting

proof fn one_file_fewer(
  files: SpecMap<VoterKey, VoterFile>,
  key: VoterKey,
  rules: Rules,
  is_in_person: Bool,
  status: Status,
) {
  claim if files.get(key) is some(file) {
    submissions_with(files, rules, is_in_person, status)
      == submissions_with(files.without(key), rules, is_in_person, status)
        + number_with(rules, file, file.submissions.size, is_in_person, status)
  }
}

proof fn none_with(files: SpecMap<VoterKey, VoterFile>, rules: Rules, status: Status) {
  claim (voters_with(files, rules, status) == 0) == every key: VoterKey {
    if files.get(key) is some(file) { not outcomes.has_status(rules, file, status) }
  }
}

proof fn one_voter_fewer(
  files: SpecMap<VoterKey, VoterFile>,
  key: VoterKey,
  rules: Rules,
  status: Status,
) {
  claim if files.get(key) is some(file) {
    voters_with(files, rules, status)
      == voters_with(files.without(key), rules, status)
        + if outcomes.has_status(rules, file, status) { 1 } else { 0 }
  }
}
