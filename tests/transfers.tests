import gatekeeper { Fault, page_size }
import /test/fixtures { span, whole_page }
import ./helpers { machine, memory_pages, pattern, seen_by }

const scattered = [
  span(20_000, 100),
  span(4000, 96 + 2 * page_size + 50),
  span(7, 3),
  whole_page(6),
]

test "a device reads scattered buffers as one range" {
  var (gate, disk) = machine()
  gate.memory().copy_from(pattern(memory_pages * page_size))
  address = each(u64(0), 3900, 4095)
  mapping = gate.map(disk, address, scattered, :read_only)
  expected = scattered.flat_map(buffer => copy gate.memory()[buffer.address..buffer.end()])
  expect seen_by(edit gate, disk, address, mapping.size) == expected
}

test "a write is scattered over the buffers, and changes nothing else" {
  var (gate, disk) = machine()
  address = each(u64(0), 3900, 4095)
  mapping = gate.map(disk, address, scattered, :write_only)
  bytes = pattern(mapping.size)
  var expected = copy gate.memory(), done = 0
  for buffer in scattered {
    expected[buffer.address..buffer.end()].copy_from(bytes[done..done + buffer.size])
    done += buffer.size
  }

  gate.device_write(disk, address, bytes)
  gate.unmap(mapping)
  expect gate.memory() == expected
}

test "a whole page is shared at once, and a bounced byte arrives at the unmap" {
  var (gate, nic) = machine()
  mapping = gate.map(nic, 0, [span(4094, 2 + page_size)], :read_write)
  gate.device_write(nic, 0, "abcd")
  expect gate.memory()[4093..4099] == "...cd.".bytes
  gate.memory()[4098] = 'E'
  expect seen_by(edit gate, nic, 0, 5) == "abcdE".bytes
  gate.unmap(mapping)
  expect gate.memory()[4093..4099] == ".abcdE".bytes
}

test "the rest of a bounce page is out of reach" {
  var (gate, nic) = machine()
  _ = gate.map(nic, 100, [span(100, 10)], :read_write)
  expect seen_by(edit gate, nic, 99, 2) fails Fault { reason: :not_mapped, offset: 0, .. }
  expect seen_by(edit gate, nic, 100, 11) fails Fault { reason: :not_mapped, offset: 10, .. }
  expect gate.device_write(nic, 110, "x") fails Fault { reason: :not_mapped, offset: 0, .. }
}

test "copying back keeps what the owner has changed meanwhile, and leaks no earlier data" {
  var (gate, nic) = machine()
  earlier = gate.map(nic, 0, [span(500, 6)], :read_write)
  gate.device_write(nic, 0, "secret")
  gate.unmap(earlier)

  mapping = gate.map(nic, 0, [span(101, 6)], each(:write_only, :read_write))
  gate.device_write(nic, 1, "hi")
  gate.memory()[100] = '<'
  gate.memory()[106..108].copy_from("!>")
  gate.unmap(mapping)
  expect gate.memory()[100..108] == "<.hi..!>".bytes
}

test "a transfer that strays partway moves no bytes" {
  var (gate, nic) = machine()
  _ = gate.map(nic, 0, [whole_page(1)], :read_write)
  _ = gate.map(nic, 4096, [whole_page(2)], :read_only)
  expect gate.device_write(nic, 4094, "abcd") fails Fault { reason: :not_permitted, offset: 2, .. }
  expect gate.memory().all(byte => byte == '.')

  var into = [u8(0); 4]
  expect gate.device_read(nic, 8190, edit into) fails Fault { reason: :not_mapped, offset: 2, .. }
  expect into == [0, 0, 0, 0]
  expect seen_by(edit gate, nic, 4094, 4) == "....".bytes
}

test "a device can't read what it may only write, or use another's mapping" {
  var (gate, nic) = machine()
  disk = gate.attach()
  _ = gate.map(nic, 0, [each(whole_page(1), span(5, 5))], :write_only)
  expect seen_by(edit gate, nic, 0, 1) fails Fault { reason: :not_permitted, .. }
  expect gate.device_write(disk, 0, "x") fails Fault { reason: :not_mapped, .. }
}

test "a translation that the device has used doesn't outlive its mapping" {
  var (gate, nic) = machine()
  mapping = gate.map(nic, 0, [whole_page(1)], :write_only)
  gate.device_write(nic, 0, "a")
  gate.unmap(mapping)
  expect gate.device_write(nic, 0, "b") fails Fault { reason: :not_mapped, .. }

  _ = gate.map(nic, 0, [whole_page(2)], :write_only)
  gate.device_write(nic, 0, "c")
  expect gate.memory()[4096] == 'a' and gate.memory()[8192] == 'c'
}

test "a transfer doesn't wrap around from the last address to the first" {
  var (gate, nic) = machine()
  _ = gate.map(nic, 0, [whole_page(1)], :read_write)
  _ = gate.map(nic, u64.max_value(), [span(0, 1)], :read_write)
  expect gate.device_write(nic, u64.max_value(), "a") succeeds
  expect gate.device_write(nic, u64.max_value(), "ab") fails Fault { offset: 1, .. }
}

test "an empty transfer touches nothing, so it isn't a fault" {
  var (gate, nic) = machine()
  expect gate.device_write(nic, 12_345, "") succeeds
}
