test "protobuf's numbers skip its own range, and end" {
  protobuf = Numbering.protobuf()
  expect protobuf.next_after(none) == 1
  expect protobuf.next_after(18_998) == 18_999
  expect protobuf.next_after(18_999) == 20_000
  expect protobuf.next_after(536_870_910) == 536_870_911
  expect protobuf.next_after(536_870_911) is none
}

test "numbers run out at the largest Int, and don't overflow" {
  expect Numbering {}.next_after(Int.max_value()) is none
  expect Numbering { excluded: [Span { first: 5, last: Int.max_value() }] }.next_after(4) is none
}

type Small = Int where -2 <= it <= 12

test "the next number is the first that's allowed" (spans: List<(Small, Small)>, highest: Small) {
  excluded = spans.map(((first, last)) => Span { first, last })
  numbering = Numbering { first: 0, last: 10, excluded }
  above = List.filled_by(15, offset => highest + 1 + offset)
  expect numbering.next_after(highest) == above.filter(number => numbering.allows(number)).min()
}
