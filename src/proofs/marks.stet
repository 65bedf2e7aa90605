// Lemmas about the bits of a race's marks.
part of ballot

proof fn one_more_mark(marks: u64, candidate: Int) {
  require 0 <= candidate < 64
  claim every n in 0..64 {
    has_mark(marks | (u64(1) << candidate), n) == (has_mark(marks, n) or n == candidate)
  }
}

proof fn ones_are_marks(marks: u64) {
  claim marks.count_ones() == range_list(0, 64).count(n => has_mark(marks, n))

  ones_from(marks, 0)
}

proof fn ones_from(marks: u64, from: Int) {
  require 0 <= from < 64
  decreases 64 - from
  claim (marks >> from).count_ones() == range_list(from, 64).count(n => has_mark(marks, n))

  lowest_one(marks >> from)
  if from < 63 {
    ones_from(marks, from + 1)
    prove (marks >> from) >> 1 == marks >> (from + 1) by bits
  } else {
    prove ((marks >> 63) >> 1).count_ones() == 0 by bits
  }
}

proof fn lowest_one(bits: u64) {
  claim bits.count_ones() == (bits >> 1).count_ones() + Int(bits & 1) by bits
}

proof fn blank_has_no_ones(marks: u64) { claim (marks == 0) == (marks.count_ones() == 0) by bits }
