import ./memory { max_memory_size }

fn tag_of(slot: Size) -> Tag { Tag { device: 0, slot, serial: slot } }

fn buffer_of(pair: (u8, u8)) -> Buffer { Buffer { address: pair.0, size: Int(pair.1) + 1 } }

test "an index finds just the buffers that overlap a range" (pairs: List<(u8, u8)>, aim: (u8, u8)) {
  var index = Index.new()
  for slot, pair in pairs { index.add(buffer_of(pair), tag_of(slot)) }

  range = each(buffer_of(aim), Buffer { address: Int(aim.0) + aim.1, size: 1 })
  found = index.find(range)
  for slot, pair in pairs {
    expect found.any(note => note.tag == tag_of(slot)) == buffer_of(pair).overlaps(range)
  }

  // With no devices, every note is stale.
  if each(false, true) { index.sweep([]) } else { index.remove(found) }
  expect index.find(range).is_empty()
}

test "a buffer is found by each of its bytes, and not by its neighbors" {
  var index = Index.new()
  size = each(1, 2, 3, 63, 64, 65)
  index.add(Buffer { address: 7, size }, tag_of(0))
  for address in 0..80 {
    expect index.find(Buffer { address, size: 1 }).is_empty() != (7 <= address < 7 + size)
  }
}

test "buffers at both ends of the largest memory aren't confused" {
  var index = Index.new()
  index.add(Buffer { address: max_memory_size - 1, size: 1 }, tag_of(0))
  index.add(Buffer { address: 0, size: 2 }, tag_of(1))
  index.add(Buffer { address: 0, size: max_memory_size }, tag_of(2))
  expect tags_in(index.find(Buffer { address: 0, size: 1 })) == [tag_of(1), tag_of(2)]
  expect tags_in(index.find(Buffer { address: max_memory_size - 1, size: 1 }))
    == [tag_of(0), tag_of(2)]
}
