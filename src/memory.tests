fn buffer_of(address: Int, size: Int) -> Buffer { Buffer { address, size } }

fn lent_pages(memory: Memory) -> List<Int> { [-1, 0, 1, 2, 3].filter(page => memory.is_lent(page)) }

test "a buffer has to lie wholly in memory" {
  memory = Memory.new(2)
  expect memory.contains(buffer_of(0, 8192)) and memory.contains(buffer_of(8192, 0))
  (address, size) = each((1, 8192), (-1, 2), (5, -1), (8193, 0), (1, Int.max_value()))
  expect not memory.contains(buffer_of(address, size))
}

test "a page stays lent until every buffer in it is handed back" {
  var memory = Memory.new(3)
  for page in [0, 1, 1] { memory.count(page, :lend) }
  expect lent_pages(memory) == [0, 1]
  for page in [0, 1] { memory.count(page, :hand_back) }
  expect lent_pages(memory) == [1]
  memory.count(1, :hand_back)
  expect lent_pages(memory).is_empty()
}

test "buffers are joined only when the next one carries on in memory" {
  pieces = [buffer_of(10, 5), buffer_of(99, 0), buffer_of(15, 5), buffer_of(5, 5)]
  expect join_neighbors(pieces) == [buffer_of(10, 10), buffer_of(5, 5)]
}

test "a new memory is all zeros" {
  pages = each(0, 1, 3)
  expect Memory.new(pages).bytes == List.filled(pages * page_size, u8(0))
}
