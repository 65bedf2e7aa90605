// Lemmas about the bits of a race's marks.
part of ballot

proof fn ones_are_marks(marks: u64) {
  claim marks.count_ones() == range_list(0, 64).count(n => has_mark(marks, n))

  ones_from(marks, 0)
}

proof fn ones_from(marks: u64, from: Int) {
  require 0 <= from < 64
  decreases 64 - from
  claim (marks >> from).count_ones() == range_list(from, 64).count(n => has_mark(marks, n))

  if from < 63 { ones_from(marks, from + 1) }
}
