test "it finds the numbers that were added, and no others" (numbers: List<Size>, other: Size) {
  var directory = Directory.new(), added = List<Size>()
  for number in numbers {
    if directory.find(number) != missing { continue }
    added.push(number)
    expect directory.add(number) == added.size
  }

  for number in numbers + [other] {
    expect Int(directory.find(number)) == (added.find(number) else -1) + 1
  }
}

test "it grows, and finds numbers that share a bucket" {
  // Multiples of a large Fibonacci number all hash to nearly the same value.
  stride = each(1, 1 << 20, 1_836_311_903)
  var directory = Directory.new()
  for i in 0..200 { _ = directory.add(i * stride) }
  for i in 0..200 { expect directory.find(i * stride) == i + 1 }
  expect directory.find(200 * stride) == missing
}
