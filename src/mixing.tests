test "ballots are held back only while more may come" {
  expect number_to_count(10, 3, expects_more: false) == 10
  expect number_to_count(10, 3, expects_more: true) == 7
  expect number_to_count(6, 3, expects_more: true) == 3
  expect number_to_count(5, 3, expects_more: true) == 0
  expect number_to_count(2, 3, expects_more: false) == 0
}

test "a shuffle gives each order about as often as any other" {
  var seen = Map<List<Int>, Int>()
  for _ in 0..24_000 {
    var items: List<Int> = [1, 2, 3]
    shuffle(edit items)
    seen.increment(items)
  }

  // 300 is five standard deviations. Swapping each item with any other would be off by 444.
  expect seen.size == 6 and seen.all((_, times) => (times - 4_000).abs() < 300)
}
