import gatekeeper { Access, Buffer, Gatekeeper, Holding, MapError, NotMapped, page_size }
import /test/fixtures { Shape, span, two_devices, whole_page }
import ./helpers { lent_pages, machine, mappings_of, memory_pages, refusal_of, seen_by }

test "whole pages are never bounced, wherever the device sees them" {
  var (gate, nic) = machine()
  address = each(u64(0), 1, 4095, 0xffff_0000_0000_0123)
  mapping = gate.map(nic, address, [whole_page(5), whole_page(2)], :read_write)
  expect mapping.size == 2 * page_size and mapping.bounced_size == 0
  expect gate.bounce_pages_in_use(nic) == 0
}

test "a page that's listed in consecutive pieces is whole" {
  var (gate, nic) = machine()
  expect gate.map(nic, 0, [span(4096, 100), span(4196, 3996)], :read_only).bounced_size == 0
}

test "an empty buffer doesn't part a page's pieces, but another order does" {
  var (gate, nic, _) = two_devices()
  (front, back) = (span(4096, 100), span(4196, 3996))
  whole = gate.map(nic, 0, [front, span(9000, 0), back], :read_write)
  expect whole.bounced_size == 0

  swapped = gate.map(nic, 0x8000, [back, front], :read_write)
  expect swapped.bounced_size == 4096 and gate.bounce_pages_in_use(nic) == 1
  expect gate.list(nic) == [
    Holding { mapping: whole, access: :read_write, buffers: [span(4096, 4096)] },
    Holding { mapping: swapped, access: :read_write, buffers: [back, front] },
  ]
}

test "unmapping hands back the owner's pages and the bounce pages" {
  var (gate, nic) = machine()
  mapping = gate.map(nic, 4000, [span(4000, 4200), span(30_000, 5), span(9000, 0)], :read_write)
  expect mapping.bounced_size == 96 + 8 + 5 and gate.bounce_pages_in_use(nic) == 2
  expect lent_pages(gate) == [0, 1, 2, 7]
  gate.unmap(mapping)
  expect lent_pages(gate).is_empty() and gate.bounce_pages_in_use(nic) == 0
}

test "a page that two devices hold is handed back by the second" {
  var (gate, camera) = machine()
  encoder = gate.attach()
  filling = gate.map(camera, 0, [whole_page(3)], :write_only)
  reading = gate.map(encoder, 0, [whole_page(3)], :read_only)
  gate.unmap(filling)
  expect lent_pages(gate) == [3]
  gate.unmap(reading)
  expect lent_pages(gate).is_empty()
}

test "a stale mapping can't end the one that took its address" {
  var (gate, nic) = machine()
  stale = gate.map(nic, 0, [whole_page(1)], :read_only)
  gate.unmap(stale)
  fresh = gate.map(nic, 0, [whole_page(1)], :read_only)
  expect fresh != stale
  expect gate.unmap(stale) fails NotMapped {}
  expect lent_pages(gate) == [1]
}

test "another machine's mapping can't end or sync one at a different address" {
  var (other, other_nic) = machine()
  foreign = other.map(other_nic, 0x1000, [span(0, 10)], :read_write)
  var (gate, nic) = machine()
  own = gate.map(nic, 0x9000, [span(page_size, 10)], :read_write)
  gate.device_write(nic, own.address, "half")

  expect gate.sync(foreign) fails NotMapped {}
  expect gate.unmap(foreign) fails NotMapped {}
  expect lent_pages(gate) == [1] and gate.memory()[page_size] == '.'
  expect gate.unmap(own) succeeds
}

test "a live mapping from another machine is refused in the same words as one that has ended" {
  var a = Gatekeeper.new(16), b = Gatekeeper.new(16)
  mapping = a.map(a.attach(), 0x1000, [whole_page(0)], :read_write)
  _ = b.map(b.attach(), 0x9000, [whole_page(1)], :read_write)

  expect refusal_of(() => b.sync(mapping)) == "the device has no such mapping"
  expect refusal_of(() => b.unmap(mapping)) == "the device has no such mapping"
  expect a.is_page_lent(0) and b.is_page_lent(1)

  a.unmap(mapping)
  expect refusal_of(() => a.unmap(mapping)) == "the device has no such mapping"
}

test "another machine's mapping can't end one whose range differs by a byte" {
  size = each(Shape.all).size(odd_bytes: 10)
  (shift, extra) = each((u64(1), 0), (0, 1))
  var (other, other_nic) = machine()
  foreign = other.map(other_nic, shift, [span(0, size + extra)], :read_only)
  var (gate, nic) = machine()
  _ = gate.map(nic, 0, [span(0, size)], :read_only)
  expect gate.unmap(foreign) fails NotMapped {}
}

test "a mapping that was undone by restoring a saved machine can't end a later one" {
  var (gate, nic) = machine()
  saved = copy gate
  undone = gate.map(nic, 0x1000, [whole_page(1)], :read_write)
  gate = saved
  _ = gate.map(nic, 0x9000, [whole_page(2)], :read_write)

  expect gate.unmap(undone) fails NotMapped {}
  expect lent_pages(gate) == [2]
}

test "a refused mapping says why, and lends nothing" {
  var (gate, nic) = machine()
  _ = gate.map(nic, 0x5000, [span(0, 10)], :read_only)
  good = span(5000, 10)
  bad = each(span(-1, 5), span(5, -1), span(memory_pages * page_size, 1), span(1, Int.max_value()))
  expect gate.map(nic, 0, [good, bad], :read_only) fails :outside_memory(1)
  expect gate.map(nic, 0, [], :read_only) fails :empty
  expect gate.map(nic, 0, [span(5000, 0)], :read_only) fails :empty
  expect gate.map(nic, u64.max_value() - 8, [good], :read_only) fails :past_last_address
  expect gate.map(nic, 0x5000 - 9, [good], :read_only) fails :address_in_use
  expect gate.map(nic, 0x5fff, [good], :read_only) fails :address_in_use
  expect lent_pages(gate) == [0] and gate.bounce_pages_in_use(nic) == 1
}

test "a mapping that's wrong in several ways is refused for the first of them" {
  var (gate, nic, _) = two_devices()
  first = gate.map(nic, 0xffff_ffff_ffff_f000, [span(100, 6)], :read_write)
  last = u64.max_value()
  expect refusal_of(
    () => gate.map(nic, last, [span(0, 2), span(65537, 0), span(-1, 1)], :read_write)
  ) == "buffer 1 isn't inside memory"
  expect refusal_of(() => gate.map(nic, last, [span(65536, 0)], :read_write))
    == "there are no bytes to map"
  expect refusal_of(() => gate.map(nic, last, [span(0, 2)], :read_write))
    == "the range would run past the last 64-bit address"
  expect refusal_of(() => gate.map(nic, last, [span(0, 1)], :read_write))
    == "the range shares a device page with another mapping"
  expect mappings_of(gate.list(nic)) == [first]
}

test "a memory with no pages has nothing to lend" {
  var (gate, nic, _) = two_devices(0)
  expect refusal_of(() => gate.map(nic, 0, [span(0, 0)], :read_write))
    == "there are no bytes to map"
  expect refusal_of(() => gate.map(nic, 0, [span(0, 1)], :read_write))
    == "buffer 0 isn't inside memory"
  expect gate.holders(0, 0).is_empty() and gate.reclaim(0, 0).is_empty()
  expect refusal_of(() => gate.reclaim(0, 1)) == "the range isn't inside memory"
  expect not gate.is_page_lent(0)
  expect refusal_of(() => seen_by(edit gate, nic, 0, 1))
    == "device 0 tried to read 1 byte at 0x0, but byte 0 isn't mapped"
}

test "a mapping may end where another starts, or at the last address" {
  var (gate, nic) = machine()
  _ = gate.map(nic, 0x5000, [span(0, 10)], :read_only)
  expect gate.map(nic, 0x5000 - 10, [span(0, 10)], :read_only) succeeds
  expect gate.map(nic, u64.max_value() - 9, [span(0, 10)], :read_only) succeeds
}

test "each refusal has a message" {
  errors = [MapError.outside_memory(2), :empty, :past_last_address, :address_in_use]
  expect errors.map(error => "{error}") == [
    "buffer 2 isn't inside memory",
    "there are no bytes to map",
    "the range would run past the last 64-bit address",
    "the range shares a device page with another mapping",
  ]

  expect "{NotMapped {}}" == "the device has no such mapping"
}

test "a page that's lent hundreds of times is handed back by the last" {
  var (gate, nic) = machine()
  count = each(254, 255, 256, 257, 600)
  mappings = List.filled_by(count, i => gate.map(nic, u64(i * page_size), [span(i, 1)], :read_only))
  for mapping in mappings {
    expect lent_pages(gate) == [0]
    gate.unmap(mapping)
  }

  expect lent_pages(gate).is_empty()
}

// No claim rules out a panic in map, so it gets numbers of every size.
test "map, sync and unmap don't panic, whatever a driver asks for" (
  address: u64,
  likely: List<(u16, u8)>,
  wild: Buffer?,
  access: Access,
) {
  var (gate, nic) = machine()
  var buffers = likely.map(((at, size)) => span(at / 3, Int(size) * 33))
  if wild is some(buffer) { buffers.push(buffer) }
  mapping = gate.map(nic, address, buffers, access) catch _ {
    expect lent_pages(gate).is_empty()
    return
  }

  if access != :read_only { gate.device_write(nic, address + u64(mapping.size - 1), ".") }
  gate.sync(mapping)
  gate.unmap(mapping)
  expect lent_pages(gate).is_empty() and gate.bounce_pages_in_use(nic) == 0
}
