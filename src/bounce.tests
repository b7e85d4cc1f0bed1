test "a released block is used again before the pool grows" {
  var pool = BouncePool.new()
  first = pool.allocate(1500)
  expect pool.allocate(1500) != first
  pool.release(first, 1500)
  expect pool.allocate(10) != first and pool.allocate(2048) == first
}

test "a class has room for its sizes, and wastes less than half of a large block" {
  for size in 1..20_000 {
    capacity = capacity_of(class_of(size))
    expect size <= capacity < max(2 * size, size + grain)
  }
}

test "blocks that are in use never overlap" (steps: List<(u16, Bool)>) {
  var pool = BouncePool.new(), live = List<(Size, Size)>()
  for (number, is_release) in steps {
    if is_release and not live.is_empty() {
      (block, size) = live.remove(number % live.size)
      pool.release(block, size)
    } else {
      size = number % 5000 + 1
      block = pool.allocate(size)
      expect block + size <= pool.bytes.size
      expect live.all(((other, length)) => other + length <= block or block + size <= other)
      live.push((block, size))
    }
  }
}

test "only what the device wrote is collected, and only once" {
  var pool = BouncePool.new(), buffer = copy "........".bytes
  _ = pool.allocate(512)
  pool.fill(60, "oldbytes")
  pool.write(62, "NEW")
  pool.collect(60, edit buffer)
  expect buffer == "..NEW...".bytes

  buffer.fill('-')
  pool.collect(60, edit buffer)
  expect buffer == "--------".bytes
}

test "filling in around what the device wrote loses none of it, and marks nothing more" {
  var pool = BouncePool.new(), buffer = copy "........".bytes
  _ = pool.allocate(512)
  pool.fill(59, "<oldbytes>")
  (offset, size) = each((0, 0), (0, 3), (3, 2), (5, 3), (0, 8))
  pool.write(60 + offset, List.filled(size, u8('W')))
  pool.fill_unwritten(60, "abcdefgh")

  var expected = copy "<abcdefgh>".bytes
  expected[1 + offset..][..size].fill('W')
  expect pool.bytes[59..69] == expected
  pool.collect(60, edit buffer)
  expect buffer == expected[1..9].map(byte => if byte == 'W' { byte } else { '.' })
}

type Step = write(u8, u8) | collect(u8, u8)

test "it agrees with a list of the bytes that are waiting" (steps: List<Step>) {
  var pool = BouncePool.new(), waiting = List.filled(512, u8(0))
  _ = pool.allocate(512)
  for number, step in steps + [:collect(0, 255), :collect(255, 255)] {
    match step {
      :write(at, size) => {
        mark = u8(number % 255 + 1)
        pool.write(at, List.filled(size, mark))
        waiting[at..Int(at) + size].fill(mark)
      }
      :collect(at, size) => {
        var buffer = List.filled(size, u8(0))
        pool.collect(at, edit buffer)
        expect buffer == waiting[at..Int(at) + size]
        waiting[at..Int(at) + size].fill(0)
      }
    }
  }
}
