test "it copies what a plain copy would, wherever it's told to fetch" (upcoming: Upcoming) {
  at = each(0, 1, 300)
  size = each(0, step - 1, step, 2 * step + 7)
  var memory = List.filled_by(1000, i => u8(i % 251)), bytes = List.filled(size, u8(0))
  read(memory, at, edit bytes, upcoming)
  expect bytes == memory[at..at + size]

  bytes.reverse()
  var expected = copy memory
  expected[at..at + size].copy_from(bytes)
  write(edit memory, at, bytes, upcoming)
  expect memory == expected
}
