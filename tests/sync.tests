import gatekeeper { NotMapped, page_size }
import random
import /test/fixtures { span }
import ./helpers { machine, pattern, seen_by }

test "a sync exchanges both sides' changes, and the device wins a tie" {
  var (gate, nic) = machine()
  ring = gate.map(nic, 0, [span(10, 6)], :read_write)
  gate.memory()[10..13].copy_from("OWN")
  gate.device_write(nic, 2, "dev")
  expect seen_by(edit gate, nic, 0, 6) == "..dev.".bytes

  gate.sync(ring)
  expect gate.memory()[10..16] == "OWdev.".bytes
  expect seen_by(edit gate, nic, 0, 6) == "OWdev.".bytes
}

test "a write is delivered once, so the owner can reuse its bytes" {
  var (gate, nic) = machine()
  status = gate.map(nic, 0, [span(10, 1)], each(:write_only, :read_write))
  gate.device_write(nic, 0, "1")
  gate.sync(status)
  expect gate.memory()[10] == '1'
  gate.memory()[10] = '0'
  gate.unmap(status)
  expect gate.memory()[10] == '0'
  expect gate.sync(status) fails NotMapped {}
}

test "two devices can fill different parts of one bounced buffer" {
  var (gate, left) = machine()
  right = gate.attach()
  mappings = [left, right].map(id => gate.map(id, 0, [span(10, 4)], :read_write))
  gate.device_write(left, 0, "LL")
  gate.device_write(right, 2, "RR")
  for mapping in mappings { gate.unmap(mapping) }
  expect gate.memory()[10..14] == "LLRR".bytes
}

test "a receive buffer delivers just what was written, in whatever order" {
  var (gate, nic) = machine()
  mapping = gate.map(nic, 4090, [span(20, 4), span(10, 6)], :write_only)
  var expected = copy "..........".bytes
  for round in 0..2 {
    for letter in "ab".bytes {
      (offset, size) = each((0, 2), (0, 7), (2, 3), (8, 2))
      gate.device_write(nic, u64(4090 + offset), List.filled(size, letter + u8(round)))
      expected[offset..offset + size].fill(letter + u8(round))
    }

    if round == 0 { gate.sync(mapping) } else { gate.unmap(mapping) }
    expect gate.memory()[20..24] + gate.memory()[10..16] == expected
    gate.memory()[10..24].fill('.')
    expected.fill('.')
  }
}

test "a transfer can run from one receive buffer into the next" {
  var (gate, nic) = machine()
  mappings = [
    gate.map(nic, 4093, [span(10, 3)], :write_only),
    gate.map(nic, 4096, [span(14, 3)], :write_only),
  ]

  gate.device_write(nic, 4094, "abcd")
  for mapping in mappings { gate.unmap(mapping) }
  expect gate.memory()[10..17] == ".ab.cd.".bytes
}

test "a byte that a mapping lists twice gets what was written at the later address" {
  var (gate, nic) = machine()
  size = each(4, page_size)
  count = each(2, 3)
  mapping = gate.map(nic, 0, List.filled(count, span(page_size, size)), :write_only)
  gate.device_write(nic, 0, List.filled_by(count * size, i => u8(i / size)))
  gate.unmap(mapping)
  expect gate.memory()[page_size..page_size + size] == List.filled(size, u8(count - 1))
}

test "a byte that a mapping has both bounced and in place gets what was bounced" {
  var (gate, nic) = machine()
  mapping = gate.map(nic, 0, [span(0, 1), span(0, page_size)], :write_only)
  gate.device_write(nic, 0, "BP")
  expect gate.memory()[0] == 'P'
  gate.unmap(mapping)
  expect gate.memory()[0] == 'B'
}

test "however scattered a device's writes are, just those bytes are kept and copied back" (
  seed: u64,
) {
  var (gate, nic) = machine(), rng = random.new(seed)

  // Another mapping's block comes first, so that this one's marks may start partway through a word.
  _ = gate.map(nic, 1 << 20, [span(0, 1 + rng.below(64))], :read_only)
  size = [1 + rng.below(200), 1500, page_size + 200][rng.below(3)]
  mapping = gate.map(nic, 0, [span(100, size)], :write_only)
  var expected = List.filled(size, u8('.'))
  one_in = [1, 2, 3, 100][rng.below(4)]
  for offset, value in pattern(size) {
    if rng.below(one_in) != 0 { continue }
    gate.device_write(nic, u64(offset), [value])
    expected[offset] = value
  }

  if each(false, true) {
    gate.set_access(mapping, :read_write)
    expect seen_by(edit gate, nic, 0, size) == expected
  }

  gate.sync(mapping)
  expect gate.memory()[99..][..size + 2] == ".".bytes + expected + ['.']
}
