// Changing the access of a live mapping.
import gatekeeper { Access, DeviceId, Fault, Gatekeeper, Holding, NotMapped, page_size }
import /test/fixtures { buffers_of_every_shape, span, two_devices, whole_page }
import ./helpers { machine, mappings_of, seen_by }

fn fault_messages(edit gate: Gatekeeper, id: DeviceId) -> List<Text> {
  gate.take_faults(id).records.map(fault => "{fault}")
}

test "a page that was read only can be made writable" {
  var (gate, nic, _) = two_devices()
  mapping = gate.map(nic, 0x8000, [whole_page(3)], :read_only)
  gate.set_access(mapping, :read_write)
  gate.device_write(nic, 0x8000, "body")
  expect seen_by(edit gate, nic, 0x8000, 4) == "body".bytes
  expect gate.memory()[12288..12292] == "body".bytes
}

test "a mapping that's made read only is still lent, and can't be written" {
  var (gate, nic, _) = two_devices()
  gate.memory()[100..106].copy_from("HEADER")
  mapping = gate.map(nic, 0x8000, [span(100, 6), whole_page(8)], :read_write)
  gate.set_access(mapping, :read_only)
  expect gate.is_page_lent(0) and gate.is_page_lent(8) and gate.bounce_pages_in_use(nic) == 1
  expect seen_by(edit gate, nic, 0x8000, 6) == "HEADER".bytes
  expect gate.device_write(nic, 0x8006, "stray") fails Fault { .. }
  expect fault_messages(edit gate, nic)
    == ["device 0 tried to write 5 bytes at 0x8006, but byte 0 wasn't lent for that"]

  gate.unmap(mapping)
  expect not gate.is_page_lent(0) and not gate.is_page_lent(8)
}

test "a bounced buffer that's made write only can't be read, and gets what's written" {
  var (gate, nic, _) = two_devices()
  mapping = gate.map(nic, 0x1000, [span(100, 6)], :read_only)
  gate.set_access(mapping, :write_only)
  gate.device_write(nic, 0x1000, "HEADER")
  expect seen_by(edit gate, nic, 0x1000, 1) fails Fault { .. }
  expect fault_messages(edit gate, nic)
    == ["device 0 tried to read 1 byte at 0x1000, but byte 0 wasn't lent for that"]

  gate.unmap(mapping)
  expect gate.memory()[100..106] == "HEADER".bytes
}

test "other mappings of the same bytes keep their access" {
  var (gate, nic, disk) = two_devices()
  low = gate.map(nic, 0x2000, [whole_page(3)], :read_write)
  high = gate.map(nic, 0x3000, [whole_page(3)], :read_write)
  disks = gate.map(disk, 0x3000, [whole_page(3)], :read_write)
  gate.set_access(high, :read_only)

  holders = gate.holders(12288, 1)
  expect mappings_of(holders) == [low, high, disks]
  expect holders.map(entry => entry.access) == [:read_write, :read_only, :read_write]
  expect gate.device_write(nic, 0x2fff, "AB") fails Fault { .. }
  expect fault_messages(edit gate, nic)
    == ["device 0 tried to write 2 bytes at 0x2fff, but byte 1 wasn't lent for that"]

  gate.device_write(nic, 0x2fff, "A")
  gate.device_write(disk, 0x3000, "B")
  expect gate.memory()[12288] == 'B' and gate.memory()[16383] == 'A'
}

test "a mapping that has ended is refused, and its successor is left alone" {
  var (gate, nic, _) = two_devices()
  ended = gate.map(nic, 0x8000, [whole_page(3)], :read_only)
  gate.unmap(ended)
  live = gate.map(nic, 0x8000, [whole_page(3)], :read_only)
  expect gate.set_access(ended, :read_write) fails NotMapped {}
  expect gate.list(nic) == [Holding { mapping: live, access: :read_only, buffers: [whole_page(3)] }]

  _ = gate.detach(nic)
  expect gate.set_access(live, :read_only) fails NotMapped {}
  expect "{NotMapped {}}" == "the device has no such mapping"
}

test "any copy of a mapping can set its access, and the faults are kept" {
  var (gate, nic, _) = two_devices()
  expect gate.device_write(nic, 0, "x") fails Fault { .. }
  buffer = span(12288, 8192)
  mapping = gate.map(nic, 0xffff_ffff_ffff_e000, [buffer], :write_only)
  gate.set_access(mapping, :write_only)
  gate.set_access(gate.list(nic)[0].mapping, :read_only)
  gate.set_access(mapping, :read_write)
  expect gate.reset(nic) == [Holding { mapping, access: :read_write, buffers: [buffer] }]

  faults = gate.take_faults(nic)
  expect faults.records == [
    Fault { device: nic, direction: :write, address: 0, size: 1, offset: 0, reason: :not_mapped },
  ]
  expect faults.dropped == 0
}

test "what a device remembers doesn't let it keep its old access" {
  var (gate, nic, _) = two_devices(40)
  buffer = each(buffers_of_every_shape + [span(0, 40 * page_size)])
  mapping = gate.map(nic, each(u64(0), 4093), [buffer], :read_write)
  address = mapping.address + u64(each(0, buffer.size - 1))
  gate.device_write(nic, address, "a")

  gate.set_access(mapping, :read_only)
  expect gate.device_write(nic, address, "b") fails Fault { reason: :not_permitted, .. }
  expect seen_by(edit gate, nic, address, 1) == "a".bytes

  gate.set_access(mapping, :write_only)
  expect seen_by(edit gate, nic, address, 1) fails Fault { reason: :not_permitted, .. }
  gate.device_write(nic, address, "c")
}

test "what a device wrote reaches its buffer as the mapping turns read only, and never again" {
  var (gate, nic) = machine()
  buffer = span(100, each(6, 2 * page_size))
  mapping = gate.map(nic, 0, [buffer], each(:write_only, :read_write))
  at = each(0, 2)
  gate.device_write(nic, u64(at), "new")
  gate.set_access(mapping, :read_only)

  var expected = copy "......".bytes
  expected[at..at + 3].copy_from("new")
  expect seen_by(edit gate, nic, 0, 6) == expected
  expect gate.memory()[100..106] == expected

  gate.memory()[100..106].fill('.')
  match each(0..5) {
    0 => gate.sync(mapping)
    1 => gate.unmap(mapping)
    2 => _ = gate.reclaim(100, 1)
    3 => _ = gate.reset(nic)
    else => _ = gate.detach(nic)
  }

  expect gate.memory().all(byte => byte == '.')
}

test "a byte that's listed twice reads as it did before it was copied back" {
  var (gate, nic) = machine()
  mapping = gate.map(nic, 0, List.filled(each(2, 3), span(100, 1)), :write_only)
  gate.device_write(nic, 0, "a")
  gate.set_access(mapping, :read_only)
  expect gate.memory()[100] == 'a' and seen_by(edit gate, nic, 0, 2) == "a.".bytes
}

test "a mapping that becomes readable shows its own buffer, and not what its block held before" {
  var (gate, nic) = machine()
  count = each(1, 2, 3)
  gate.memory()[..6].copy_from("SECRET")
  gate.unmap(gate.map(nic, 0, [span(0, 6)], :read_only))

  pieces = List.filled_by(count, i => span(100 * (i + 1), 6 / count))
  mapping = gate.map(nic, each(u64(0), 4093), pieces, :write_only)
  (at, written) = each((0, ""), (0, "ab"), (2, "cd"))
  gate.device_write(nic, mapping.address + u64(at), written)
  gate.set_access(mapping, each(:read_only, :read_write))

  var expected = copy "......".bytes
  expected[at..at + written.size].copy_from(written)
  expect seen_by(edit gate, nic, mapping.address, 6) == expected
}

test "the owner's bytes are copied in only when a mapping becomes readable, and aren't copied back" {
  var (gate, nic) = machine()
  (before, after) = (each(Access.all), each(Access.read_only, :read_write))
  mapping = gate.map(nic, 0, [span(100, each(6, 2 * page_size))], before)
  gate.memory()[100] = 'A'
  gate.set_access(mapping, after)
  gate.memory()[100] = 'B'
  gate.set_access(mapping, after)
  expect seen_by(edit gate, nic, 0, 1) == (if before == :write_only { "A" } else { "." }).bytes

  gate.unmap(mapping)
  expect gate.memory()[100] == 'B'
}

test "a mapping that has been made read only doesn't overwrite the owner's newer bytes" {
  var (gate, nic, _) = two_devices()
  mapping = gate.map(nic, 0x8000, [span(4096, each(6, page_size))], :write_only)
  gate.device_write(nic, 0x8000, "DEVICE")
  gate.set_access(mapping, :read_only)
  expect gate.memory()[4096..4102] == "DEVICE".bytes

  gate.memory()[4096..4102].copy_from("OWNER!")
  gate.sync(mapping)
  expect gate.memory()[4096..4102] == "OWNER!".bytes
  expect seen_by(edit gate, nic, 0x8000, 6) == "OWNER!".bytes
}

test "ending a read-only mapping doesn't overwrite what another device wrote later" {
  var (gate, nic, disk) = two_devices()
  first = gate.map(nic, 0x1000, [span(100, 6)], :read_write)
  second = gate.map(disk, 0x1000, [span(100, 6)], :read_write)
  gate.device_write(nic, 0x1000, "first!")
  gate.set_access(first, :read_only)
  gate.device_write(disk, 0x1000, "second")
  gate.unmap(second)
  _ = gate.reset(nic)
  expect gate.memory()[100..106] == "second".bytes
}

test "only turning read only copies back, and only what was written, and only once" {
  var (gate, nic, _) = two_devices()
  gate.memory()[100..106].copy_from("abcdef")
  mapping = gate.map(nic, 0x1000, [span(100, 6)], :read_write)
  gate.device_write(nic, 0x1002, "XY")
  gate.memory()[100] = 'z'
  gate.set_access(mapping, :write_only)
  gate.set_access(mapping, :read_write)
  expect gate.memory()[100..106] == "zbcdef".bytes
  expect seen_by(edit gate, nic, 0x1000, 6) == "zbXYef".bytes

  gate.memory()[105] = 'q'
  gate.set_access(mapping, :read_only)
  expect gate.memory()[100..106] == "zbXYeq".bytes
  expect seen_by(edit gate, nic, 0x1000, 6) == "zbXYef".bytes
  expect gate.bounce_pages_in_use(nic) == 1

  gate.memory()[102] = '!'
  gate.set_access(mapping, :read_write)
  gate.unmap(mapping)
  expect gate.memory()[100..106] == "zb!Yeq".bytes
}

test "once its write has been copied back, a device that becomes readable again sees the buffer" {
  var (gate, nic, _) = two_devices()
  gate.memory()[100..106].copy_from("abcdef")
  mapping = gate.map(nic, 0x1000, [span(100, 6)], :read_write)
  gate.device_write(nic, 0x1002, "XY")
  gate.set_access(mapping, :read_only)
  expect gate.memory()[100..106] == "abXYef".bytes

  gate.memory()[102] = '!'
  expect seen_by(edit gate, nic, 0x1000, 6) == "abXYef".bytes
  gate.set_access(mapping, :write_only)
  gate.set_access(mapping, :read_write)
  expect seen_by(edit gate, nic, 0x1000, 6) == "ab!Yef".bytes

  gate.unmap(mapping)
  expect gate.memory()[100..106] == "ab!Yef".bytes
}

test "what's copied back is seen at once in place, and through a bounce page after a sync" {
  var (gate, nic, disk) = two_devices()
  gate.memory()[4096..4102].copy_from("abcdef")
  written = gate.map(nic, 0x1000, [span(4096, 6)], :write_only)
  _ = gate.map(disk, 0x1000, [whole_page(1)], :read_only)
  bounced = gate.map(disk, 0x3000, [span(4096, 6)], :read_only)
  gate.device_write(nic, 0x1000, "DEVICE")
  expect seen_by(edit gate, disk, 0x1000, 6) == "abcdef".bytes

  gate.set_access(written, :read_only)
  expect seen_by(edit gate, disk, 0x1000, 6) == "DEVICE".bytes
  expect seen_by(edit gate, disk, 0x3000, 6) == "abcdef".bytes
  gate.sync(bounced)
  expect seen_by(edit gate, disk, 0x3000, 6) == "DEVICE".bytes
}
