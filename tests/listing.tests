// Finding out who has what.
import gatekeeper { Access, Buffer, Holding, NotMapped, OutsideMemory, page_size }
import /test/fixtures { buffers_of_every_shape, span, two_devices, whole_page }
import ./helpers { mappings_of }

test "a device's list has its live mappings in order of address, and they can be used" {
  var (gate, nic, disk) = two_devices()
  top = gate.map(nic, 0xffff_ffff_ffff_f000, [whole_page(5)], :read_write)
  pieces = [span(100, 6), span(0, 0), span(106, 4), span(32768, 4096)]
  middle = gate.map(nic, 0x9000, pieces, :read_only)
  low = gate.map(nic, 0x2000, [whole_page(3), whole_page(4)], :write_only)
  gate.unmap(gate.map(nic, 0x5000, [whole_page(6)], :read_write))

  listed = gate.list(nic)
  expect listed == [
    Holding { mapping: low, access: :write_only, buffers: [span(12288, 8192)] },
    Holding { mapping: middle, access: :read_only, buffers: [span(100, 10), span(32768, 4096)] },
    Holding { mapping: top, access: :read_write, buffers: [span(20480, 4096)] },
  ]
  expect gate.list(disk).is_empty()

  gate.unmap(listed[0].mapping)
  expect gate.unmap(low) fails NotMapped {}
}

fn listed_buffers(buffers: [Buffer]) -> List<Buffer> {
  var (gate, nic, _) = two_devices()
  mapping = gate.map(nic, each(u64(0), 4090), buffers, :read_write)
  [only] = gate.list(nic) else panic("there's one mapping")
  expect only.mapping == mapping
  only.buffers
}

test "small buffers are joined if they follow each other both in the list and in memory" {
  expect listed_buffers([span(100, 6), span(106, 4)]) == [span(100, 10)]
  expect listed_buffers([span(106, 4), span(100, 6)]) == [span(106, 4), span(100, 6)]
  expect listed_buffers([span(0, 6), span(0, 6)]) == [span(0, 6), span(0, 6)]
  expect listed_buffers([span(7, 0), span(0, 6)]) == [span(0, 6)]
}

test "so are whole pages" {
  pages = [whole_page(2), span(0, 0), span(3 * page_size, 2 * page_size), whole_page(1)]
  expect listed_buffers(pages) == [span(2 * page_size, 3 * page_size), whole_page(1)]
  expect listed_buffers([whole_page(1), whole_page(1)]) == [whole_page(1), whole_page(1)]
}

test "the holders of a range have a byte of it, and come in order of device and then of address" {
  var (gate, nic, disk) = two_devices()
  disks = gate.map(disk, 0x1000, [span(100, 50)], :read_write)
  high = gate.map(nic, 0x7000, [span(120, 10), span(125, 10)], :read_write)
  low = gate.map(nic, 0x3000, [span(150, 50)], :read_write)

  expect gate.holders(149, 1) == gate.list(disk)
  expect mappings_of(gate.holders(125, 30)) == [low, high, disks]
  expect gate.holders(200, 3896).is_empty() and gate.holders(125, 0).is_empty()
  expect gate.is_page_lent(0)

  (start, size) = each((-1, 2), (5, -1), (1, 65536), (65537, 0), (1, Int.max_value()))
  expect gate.holders(start, size) fails OutsideMemory {}
  expect gate.reclaim(start, size) fails OutsideMemory {}
  expect gate.holders(65536, 0).is_empty() and gate.reclaim(65536, 0).is_empty()
  expect mappings_of(gate.list(nic) + gate.list(disk)) == [low, high, disks]
  expect "{OutsideMemory {}}" == "the range isn't inside memory"
}

test "a mapping of any shape holds its first and last bytes, and neither of their neighbors" {
  var (gate, nic, _) = two_devices()
  buffer = each(buffers_of_every_shape)
  mapping = gate.map(nic, 0, [buffer], each(Access.all))

  expect gate.holders(0, buffer.address).is_empty()
  expect mappings_of(gate.holders(0, buffer.address + 1)) == [mapping]
  expect mappings_of(gate.holders(buffer.end() - 1, 5 * page_size)) == [mapping]
  expect gate.holders(buffer.end(), 5 * page_size).is_empty()
}
