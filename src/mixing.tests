fn combined(sizes: [Size], smallest: Size) -> Text {
  piles = List.filled_by(sizes.size, at => {
    Pile { groups: ["{Char(u8('a' + at))}"], ballots: List.filled(sizes[at], at) }
  })

  combine(piles, smallest).map(pile => "{pile.groups.join("+")}={pile.ballots.size}").join(" ")
}

test "groups that are too small are combined" {
  expect combined([3, 4], 3) == "a=3 b=4"
  expect combined([2, 9, 0, 1], 3) == "b=9 a+d=3"
  expect combined([9, 1, 4], 3) == "a=9 c+b=5"
  expect combined([1, 1, 1, 2, 2, 1], 3) == "a+b+c+f=4 d+e=4"
  expect combined([0, 0], 3) == ""
}

test "ballots are held back only while more may come" {
  expect number_to_count(10, 3, expects_more: false) == 10
  expect number_to_count(10, 3, expects_more: true) == 7
  expect number_to_count(6, 3, expects_more: true) == 3
  expect number_to_count(5, 3, expects_more: true) == 0
  expect number_to_count(2, 3, expects_more: false) == 0
}

test "a shuffle gives each order about as often as any other" {
  var seen = Map<List<Int>, Int>()
  for _ in 0..24_000 {
    var items: List<Int> = [1, 2, 3]
    shuffle(edit items)
    seen.increment(items)
  }

  // 300 is five standard deviations. Swapping each item with any other would be off by 444.
  expect seen.size == 6 and seen.all((_, times) => (times - 4_000).abs() < 300)
}
