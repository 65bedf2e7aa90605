fn combined(sizes: [Size], smallest: Size) -> Text {
  piles = List.filled_by(sizes.size, at => {
    Pile { groups: ["{Char(u8('a' + at))}"], ballots: sizes[at] }
  })

  combine(piles, smallest).map(pile => "{pile.groups.join("+")}={pile.ballots}").join(" ")
}

test "groups that are too small are combined" {
  expect combined([3, 4], 3) == "a=3 b=4"
  expect combined([2, 9, 0, 1], 3) == "b=9 a+d=3"
  expect combined([9, 1, 4], 3) == "a=9 c+b=5"
  expect combined([1, 1, 1, 2, 2, 1], 3) == "a+b+c+f=4 d+e=4"
  expect combined([0, 0], 3) == ""
}
