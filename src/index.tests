import ./memory { max_memory_size }

fn index_for(devices: Size) -> Index {
  var index = Index.new()
  for _ in 0..devices { index.add_device() }
  index
}

fn tag_of(slot: Size) -> Tag { Tag { device: 0, slot, serial: slot } }

fn buffer_of(pair: (u8, u8)) -> Buffer { Buffer { address: pair.0, size: Int(pair.1) + 1 } }

test "an index finds just the buffers that overlap a range" (pairs: List<(u8, u8)>, aim: (u8, u8)) {
  var index = index_for(1)
  for slot, pair in pairs { index.add(buffer_of(pair), tag_of(slot)) }

  range = each(buffer_of(aim), Buffer { address: Int(aim.0) + aim.1, size: 1 })
  found = index.find(range)
  for slot, pair in pairs {
    expect found.any(note => note.tag == tag_of(slot)) == buffer_of(pair).overlaps(range)
  }

  // With no devices, every note is stale.
  if each(false, true) { index.sweep([]) } else { index.remove(found) }
  expect index.find(range).is_empty()
}

test "a buffer is found by each of its bytes, and not by its neighbors" {
  var index = index_for(1)
  size = each(1, 2, 3, 63, 64, 65)
  index.add(Buffer { address: 7, size }, tag_of(0))
  for address in 0..80 {
    expect index.find(Buffer { address, size: 1 }).is_empty() != (7 <= address < 7 + size)
  }
}

test "buffers at both ends of the largest memory aren't confused" {
  var index = index_for(1)
  index.add(Buffer { address: max_memory_size - 1, size: 1 }, tag_of(0))
  index.add(Buffer { address: 0, size: 2 }, tag_of(1))
  index.add(Buffer { address: 0, size: max_memory_size }, tag_of(2))
  expect tags_in(index.find(Buffer { address: 0, size: 1 })) == [tag_of(1), tag_of(2)]
  expect tags_in(index.find(Buffer { address: max_memory_size - 1, size: 1 }))
    == [tag_of(0), tag_of(2)]
}

test "removing a device's notes leaves the index as if it had never had them" (
  buffers: List<((u8, u8), Bool)>,
) {
  var index = index_for(3), without = index_for(3)
  for slot, (pair, is_removed) in buffers {
    tag = Tag { ..tag_of(slot), device: if is_removed { 1 } else { slot % 2 * 2 } }
    index.add(buffer_of(pair), tag)
    if not is_removed { without.add(buffer_of(pair), tag) }
  }

  index.remove_device_notes(1)
  expect index.notes.keys() == without.notes.keys()
  expect index.scales.sorted() == without.scales.sorted()
  for device in 0..3 {
    expect index.tiles.list_of(device) == without.tiles.list_of(device)
  }
}
