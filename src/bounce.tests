test "a released page is used again before the pool grows" {
  var pool = BouncePool.new()
  first = pool.allocate()
  expect pool.allocate() != first and pool.pages_in_use() == 2
  pool.release(first)
  expect pool.pages_in_use() == 1 and pool.allocate() == first
}

test "only what the device wrote is collected, and only once" {
  var pool = BouncePool.new(), buffer = copy "........".bytes
  _ = pool.allocate()
  pool.fill(60, "oldbytes")
  pool.write(62, "NEW")
  pool.collect(60, edit buffer)
  expect buffer == "..NEW...".bytes

  buffer.fill('-')
  pool.collect(60, edit buffer)
  expect buffer == "--------".bytes
}

type Step = write(u8, u8) | collect(u8, u8)

test "it agrees with a list of the bytes that are waiting" (steps: List<Step>) {
  var pool = BouncePool.new(), waiting = List.filled(512, u8(0))
  _ = pool.allocate()
  for number, step in steps + [:collect(0, 255), :collect(255, 255)] {
    match step {
      :write(at, size) => {
        mark = u8(number % 255 + 1)
        pool.write(at, List.filled(size, mark))
        waiting[at..Int(at) + size].fill(mark)
      }
      :collect(at, size) => {
        var buffer = List.filled(size, u8(0))
        pool.collect(at, edit buffer)
        expect buffer == waiting[at..Int(at) + size]
        waiting[at..Int(at) + size].fill(0)
      }
    }
  }
}
