test "a mark reads back as it was written" (tallies: List<Tally>) {
  expect Mark.read(Mark(tallies).text()) == Mark(tallies)
}

test "a mark that's been cut short isn't read" (tallies: List<Tally>) {
  text = Mark(tallies).text()
  for size in 0..text.size { expect Mark.read(text[..size]) is none }
}
