test "a span can start in the recent text and end in the next chunk" {
  var recent = RecentText.new()
  recent.add("aé", none)
  expect recent.text_of(Span { start: 1, end: 4 }, "bcd") == "éb"
  expect recent.text_of(Span { start: 4, end: 6 }, "bcd") == "cd"
  expect recent.text_of(Span { start: 0, end: 3 }, "") == "aé"
}

test "offsets stay those of the whole input as text is dropped at either end" {
  var recent = RecentText.new()
  recent.add("ab", none)
  recent.add("cdé€😀", 3)
  expect recent.end() == 13 and recent.text_from(3) == "dé€😀"

  recent.remove_last(2)
  expect recent.end() == 6 and recent.text_from(4) == "é"
}
