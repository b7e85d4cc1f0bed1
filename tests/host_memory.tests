// Mappings that have ended don't pile up in the host's memory.
import gatekeeper { Access, Buffer, DeviceId, Gatekeeper, page_size }
import sim
import /test/fixtures { buffers_of_every_shape, keep_reclaiming, span, two_devices, whole_page }

test "mapping and unmapping a packet takes no more memory after the first ten times" {
  var (gate, nic, _) = two_devices()
  packet = [span(100, 1500)]
  for _ in 0..10 { gate.unmap(gate.map(nic, 0x8000, packet, :write_only)) }

  allocated = sim.bytes_allocated(() => {
    for _ in 0..10_000 { gate.unmap(gate.map(nic, 0x8000, packet, :write_only)) }
  })

  expect allocated == 0
}

// Has two mappings of the buffers at once, and ends the older first. The device writes if it may,
// since a receive buffer gets no room in the bounce pool until then.
fn lend_twice(edit gate: Gatekeeper, id: DeviceId, buffers: [Buffer], access: Access) {
  mappings = [gate.map(id, 0x8000, buffers, access), gate.map(id, 1 << 40, buffers, access)]
  for mapping in mappings {
    if access != :read_only { gate.device_write(id, mapping.address, "data") }
  }

  for mapping in mappings { gate.unmap(mapping) }
}

// A mapping that isn't short allocates lists of its own, which end with it. Anything that grew from
// one round to the next would be allocated on top of those.
test "no shape of mapping allocates more in later rounds" {
  var (gate, nic, _) = two_devices()
  buffers = [each(buffers_of_every_shape)]
  access = each(Access.all)
  for _ in 0..10 { lend_twice(edit gate, nic, buffers, access) }

  in_one = sim.bytes_allocated(() => lend_twice(edit gate, nic, buffers, access))
  in_many = sim.bytes_allocated(() => {
    for _ in 0..1000 { lend_twice(edit gate, nic, buffers, access) }
  })

  expect in_many == 1000 * in_one
}

test "changing an access over and over takes no more memory after the first round" {
  var (gate, nic, _) = two_devices()
  buffer = each(buffers_of_every_shape)
  mapping = gate.map(nic, 0x8000, [buffer], each(Access.all))
  for access in Access.all { gate.set_access(mapping, access) }

  allocated = sim.bytes_allocated(() => {
    for i in 0..1000 { gate.set_access(mapping, Access.all[i % 3]) }
  })

  expect allocated == 0
}

// A copy allocates room for all that the original has in its lists.
fn bytes_in(gate: Gatekeeper) -> Int {
  var copies = List<Gatekeeper>()
  sim.bytes_allocated(() => copies.push(gate))
}

test "a detached device holds no more than a new one" {
  var (gate, nic, _) = two_devices()
  when_new = bytes_in(gate)
  for i in 0..1000 {
    buffer = buffers_of_every_shape[i % buffers_of_every_shape.size]
    _ = gate.map(nic, u64(i) << 30, [buffer], :read_write)
  }

  _ = gate.reset(nic)
  expect bytes_in(gate) > when_new
  _ = gate.detach(nic)
  expect bytes_in(gate) == when_new
}

// The index has notes for each buffer, so these mappings have two. They too are of every shape.
fn each_pair_of_buffers() -> List<Buffer> {
  [
    [span(100, 1500), span(0, 0)],
    [span(100, 1500), span(3000, 7)],
    [span(0, 3 * page_size), span(4 * page_size, 3 * page_size)],
    [span(100, 2 * page_size), span(7, 7)],
  ][each(0..4)]
}

test "mappings that outlast some reclaims leave nothing that piles up" {
  var (gate, nic, _) = two_devices()
  buffers = each_pair_of_buffers()
  is_reset = each(false, true)
  var sizes = List<Int>()
  for _ in 0..50 {
    mapping = gate.map(nic, 0x8000, buffers, :read_write)
    keep_reclaiming(edit gate, nic)
    if is_reset { _ = gate.reset(nic) } else { gate.unmap(mapping) }
    sizes.push(bytes_in(gate))
  }

  expect sizes[10..].max() == sizes[..10].max()
}

test "a detached device holds no more than a new one, even if its mappings outlasted some reclaims" {
  var (gate, nic, _) = two_devices()
  when_new = bytes_in(gate)
  buffers = each_pair_of_buffers()
  mappings = List.filled_by(100, i => gate.map(nic, u64(i + 1) << 30, buffers, :read_write))
  keep_reclaiming(edit gate, nic)
  for mapping in mappings[..each(0, 50, 100)] { gate.unmap(mapping) }
  _ = gate.detach(nic)
  expect bytes_in(gate) == when_new
}

// The index is kept within one block of its SortedMap. A block that has been split isn't always
// joined again, which makes the remaining notes take a few more bytes. src/index.tests has more.
test "a detached device holds no more than a new one, beside another that has far more filed" {
  var (gate, nic, disk) = two_devices()
  for i in 1..=40 {
    _ = gate.map(nic, u64(i) << 30, [whole_page(1)], :read_write)
  }

  keep_reclaiming(edit gate, nic)
  when_new = bytes_in(gate)

  buffers = each_pair_of_buffers()
  mappings = List.filled_by(2, i => gate.map(disk, u64(i) << 30, buffers, :read_write))
  keep_reclaiming(edit gate, nic)
  for mapping in mappings[..each(0, 1, 2)] { gate.unmap(mapping) }
  _ = gate.detach(disk)
  expect bytes_in(gate) == when_new
}

test "devices whose notes were among another's leave nothing that piles up" {
  var (gate, nic, _) = two_devices()
  buffers = each_pair_of_buffers()
  for i in 1..=200 { _ = gate.map(nic, u64(i) << 30, buffers, :read_write) }

  var sizes = List<Int>()
  for id in List.filled_by(30, _ => gate.attach()) {
    _ = gate.map(id, 0, buffers, :read_write)
    keep_reclaiming(edit gate, nic)
    _ = gate.detach(id)
    sizes.push(bytes_in(gate))
  }

  expect sizes.max() == sizes[0]
}
