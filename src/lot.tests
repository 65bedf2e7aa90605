fn from_north(serials: [Text]) -> List<Accepted> {
  serials.map(serial => Accepted { serial, group: "North" })
}

fn sizes(waiting: Size, smallest: GroupSize = 3, expects_more: Bool = false) -> List<Int> {
  serials = List.filled_by(waiting, at => "E{at}")
  divide(0, from_north(serials), smallest, expects_more).map(lot => lot.serials.size)
}

test "lots are as few and as even as can be, with the larger ones first" {
  expect sizes(25) == [25]
  expect sizes(26) == [13, 13]
  expect sizes(52) == [18, 17, 17]
  expect sizes(40, smallest: 20) == [40]
  expect sizes(41, smallest: 20) == [21, 20]
  expect sizes(2_001, smallest: 1_000) == [1_001, 1_000]
}

test "a group's worth waits while more may come, and so do any that are too few" {
  expect sizes(10, expects_more: true) == [7]
  expect sizes(6, expects_more: true) == [3]
  expect sizes(5, expects_more: true).is_empty()
  expect sizes(3) == [3]
  expect sizes(2).is_empty() and sizes(0).is_empty()
}

test "serials are in text order" {
  expect divide(0, from_north(["a1", "E2", "Z1", "E10"]), 3, false)[0].serials
    == ["E10", "E2", "Z1", "a1"]
}

test "each submission is as likely as any other to wait" {
  var opened = Map<Text, Int>()
  for _ in 0..400 {
    lots = divide(0, from_north(["a", "b", "c", "d", "e", "f"]), 3, expects_more: true)
    for serial in lots[0].serials { opened.increment(serial) }
  }

  // Three of the six wait, and 60 is six standard deviations.
  expect opened.size == 6 and opened.all((_, times) => (times - 200).abs() < 60)
}
