// Ending loans without the mappings that they were made with.
import gatekeeper { Access, Buffer, Fault, FaultLog, Holding, MapError, NotMapped, page_size }
import random { Rng }
import /test/fixtures { buffers_of_every_shape, keep_reclaiming, span, two_devices, whole_page }
import ./helpers { mappings_of, seen_by }

test "reclaiming one byte ends the whole of its mapping, and leaves a neighbor's alone" {
  var (gate, nic, disk) = two_devices()
  packet = gate.map(nic, 0x8000, [span(100, 6), whole_page(8)], :read_write)
  gate.device_write(nic, 0x8000, "HEADERbody")
  neighbor = gate.map(disk, 0x1000, [span(106, 4)], :read_write)
  gate.device_write(disk, 0x1000, "next")

  expect mappings_of(gate.reclaim(36863, 1)) == [packet]
  expect gate.memory()[100..110] == "HEADER".bytes + [0, 0, 0, 0]
  expect gate.memory()[32768..32772] == "body".bytes
  expect not gate.is_page_lent(8) and gate.is_page_lent(0)
  expect seen_by(edit gate, nic, 0x8006, 1) fails Fault { reason: :not_mapped, .. }
  expect gate.reclaim(36863, 1).is_empty()

  gate.sync(neighbor)
  expect gate.memory()[106..110] == "next".bytes
}

test "where reclaimed mappings wrote the same bounced byte, the later entry's value is kept" {
  var (gate, nic, disk) = two_devices()
  disks = gate.map(disk, 0x1000, [span(100, 4)], :read_write)
  high = gate.map(nic, 0x9000, [span(100, 4)], :read_write)
  low = gate.map(nic, 0x2000, [span(100, 4)], :read_write)
  gate.device_write(disk, 0x1000, "C")
  gate.device_write(nic, 0x9000, "BB")
  gate.device_write(nic, 0x2000, "AAA")
  gate.memory()[103] = 'z'

  expect mappings_of(gate.reclaim(103, 1)) == [low, high, disks]
  expect gate.memory()[100..104] == "CBAz".bytes
  expect not gate.is_page_lent(0)
  expect gate.bounce_pages_in_use(nic) == 0 and gate.bounce_pages_in_use(disk) == 0
}

test "reclaimed memory is out of reach, even once its address has been mapped again" {
  var (gate, nic, _) = two_devices(32)
  buffer = each(buffers_of_every_shape)
  stale = gate.map(nic, 0x8000, [buffer], each(Access.write_only, :read_write))
  gate.device_write(nic, 0x8000, "device")
  expect mappings_of(gate.reclaim(buffer.address, 1)) == [stale]

  gate.memory()[buffer.address..][..6].copy_from("secret")
  expect gate.device_write(nic, 0x8000, "device") fails Fault { reason: :not_mapped, .. }
  fresh = gate.map(nic, 0x8000, [span(buffer.address + 8 * page_size, buffer.size)], :read_write)
  expect seen_by(edit gate, nic, 0x8000, 6) == [0, 0, 0, 0, 0, 0]
  expect gate.sync(stale) fails NotMapped {}
  expect gate.unmap(stale) fails NotMapped {}

  gate.unmap(fresh)
  expect gate.memory()[buffer.address..][..6] == "secret".bytes
}

test "reclaim finds filed and recent mappings together, and none that has ended" {
  var (gate, nic, _) = two_devices()
  buffers: List<Buffer> = [span(100, 3), span(200, 3)]
  filed = gate.map(nic, 0x9000, buffers, :write_only)
  ended = gate.map(nic, 0x1000, [span(300, 6)], :read_write)
  keep_reclaiming(edit gate, nic)
  gate.set_access(filed, :read_write)
  gate.unmap(ended)
  recent = gate.map(nic, 0x1000, [span(100, 6)], :read_write)
  gate.device_write(nic, 0x9000, "OLD")
  gate.device_write(nic, 0x1000, "newest")

  expect gate.reclaim(300, 6).is_empty()
  expect gate.reclaim(0, 4096) == [
    Holding { mapping: recent, access: :read_write, buffers: [span(100, 6)] },
    Holding { mapping: filed, access: :read_write, buffers },
  ]
  expect gate.memory()[100..106] == "OLDest".bytes and not gate.is_page_lent(0)
}

test "a saved machine can reclaim a filed mapping whose device was detached in the original" {
  var (gate, nic, _) = two_devices()
  mapping = gate.map(nic, 0x1000, [span(100, 6)], :read_write)
  gate.device_write(nic, 0x1000, "before")
  keep_reclaiming(edit gate, nic)
  saved = copy gate
  gate.device_write(nic, 0x1000, "later!")
  _ = gate.detach(nic)
  expect gate.memory()[100..106] == "later!".bytes

  gate = saved
  expect gate.memory()[100..106] == [0, 0, 0, 0, 0, 0]
  expect seen_by(edit gate, nic, 0x1000, 6) == "before".bytes
  expect mappings_of(gate.reclaim(105, 1)) == [mapping]
  expect gate.memory()[100..106] == "before".bytes
}

test "a reset ends one device's mappings for good, and keeps its faults" {
  var (gate, nic, disk) = two_devices()
  page = gate.map(nic, 0x8000, [whole_page(3)], :read_write)
  _ = gate.map(disk, 0x8000, [whole_page(3)], :read_write)
  header = gate.map(nic, 0x1000, [span(100, 6)], :read_write)
  gate.device_write(nic, 0x1000, "HEADER")
  _ = seen_by(edit gate, nic, 0x8000, 1)
  expect gate.device_write(nic, 0, "x") fails Fault { .. }

  listed = gate.list(nic)
  expect gate.reset(nic) == listed and mappings_of(listed) == [header, page]
  expect gate.memory()[100..106] == "HEADER".bytes
  expect not gate.is_page_lent(0) and gate.is_page_lent(3)
  expect seen_by(edit gate, nic, 0x8000, 1) fails Fault { reason: :not_mapped, .. }
  expect seen_by(edit gate, disk, 0x8000, 1) == [0]

  new_page = gate.map(nic, 0x8000, [whole_page(3)], :read_write)
  new_header = gate.map(nic, 0x1000, [span(100, 6)], :read_write)
  for stale in [page, header] {
    expect gate.sync(stale) fails NotMapped {}
    expect gate.unmap(stale) fails NotMapped {}
  }

  expect mappings_of(gate.list(nic)) == [new_header, new_page]
  log = gate.take_faults(nic)
  expect log.records.map(fault => (fault.direction, fault.address))
    == [(:write, 0), (:read, 0x8000)]
  expect log.dropped == 0
}

test "a reset keeps the count of dropped faults, and the limit" {
  var (gate, _, _) = two_devices()
  nic = gate.attach(max_faults: 1)
  for _ in 0..2 {
    gate.device_write(nic, 0, "x") catch _ {}
  }

  expect gate.reset(nic).is_empty()

  gate.device_write(nic, 0, "x") catch _ {}
  log = gate.take_faults(nic)
  expect log.records.size == 1 and log.dropped == 2
}

test "a detached device is gone for good, but its faults are still recorded" {
  var (gate, _, _) = two_devices()
  card = gate.attach(max_faults: 1)
  header = gate.map(card, 0x8000, [span(100, 6)], :read_write)
  gate.device_write(card, 0x8000, "HEADER")
  expect mappings_of(gate.detach(card)) == [header]
  expect gate.memory()[100..106] == "HEADER".bytes

  fault = Fault {
    device: card,
    direction: :write,
    address: 0x8000,
    size: 5,
    offset: 0,
    reason: :detached,
  }

  var failures = List<Fault>()
  gate.device_write(card, 0x8000, "stray") catch failure { failures.push(failure) }
  expect failures == [fault]
  expect "{fault}" == "device 2 tried to write 5 bytes at 0x8000, but it has been detached"
  expect seen_by(edit gate, card, 0, 1) fails Fault { offset: 0, reason: :detached, .. }
  gate.device_write(card, 0x8000, "")

  expect gate.map(card, 0x8000, [whole_page(3)], :read_write) fails :detached
  expect gate.map(card, 0x8000, [], :read_write) fails :detached
  expect gate.map(card, 0x8000, [span(100, 6)], :read_write) fails :detached
  expect gate.map(card, 0x8000, [span(-1, 6)], :read_write) fails :detached
  expect "{MapError.detached}" == "the device has been detached"
  expect not gate.is_page_lent(3)
  expect gate.unmap(header) fails NotMapped {}
  expect gate.sync(header) fails NotMapped {}
  expect gate.take_faults(card) == FaultLog { records: [fault], dropped: 1 }

  expect gate.list(card).is_empty() and gate.reset(card).is_empty() and gate.detach(card).is_empty()
  expect gate.map(card, 0x8000, [whole_page(3)], :read_write) fails :detached
  expect gate.attach().number == 3
}

test "detaching keeps the faults from before" {
  var (gate, _, _) = two_devices()
  card = gate.attach(max_faults: 1)
  for _ in 0..2 {
    gate.device_write(card, 0, "x") catch _ {}
  }

  _ = gate.detach(card)

  gate.device_write(card, 0, "x") catch _ {}
  log = gate.take_faults(card)
  expect log.records.map(fault => fault.reason) == [:not_mapped] and log.dropped == 2
}

// These are whole pages, a few bytes, or anything up to three pages.
fn some_buffer(edit rng: Rng) -> Buffer {
  match rng.below(3) {
    0 => span(rng.below(13) * page_size, rng.below(4) * page_size)
    1 => span(rng.below(13 * page_size), rng.below(40))
    else => span(rng.below(13 * page_size), rng.below(3 * page_size))
  }
}

// `reclaim` goes by an index once mappings have lasted a while, and `holders` never does. The runs
// against the model have too few mappings and reclaims to go far into that.
test "reclaim ends what holders gives, however long the mappings have lasted" (seed: u64) {
  set_time_limit(120s)
  var (gate, nic, disk) = two_devices(), rng = random.new(seed)
  var ids = [nic, disk, gate.attach()]
  for step in 0..300 {
    place = rng.below(ids.size)
    buffers = List.filled_by(rng.below(3), _ => some_buffer(edit rng))
    address = u64(step << 16) + u64(rng.below(2))
    _ = gate.map(
      ids[place],
      address,
      buffers + [span(rng.below(100), rng.below(2))],
      :read_write,
    ) catch :empty {}

    entry = rng.choice(gate.list(ids[place])) else continue
    match rng.below(60) {
      0 => _ = gate.reset(ids[place])
      1 => {
        _ = gate.detach(ids[place])
        ids[place] = gate.attach()
      }
      2..=12 => gate.unmap(entry.mapping)
      13..=20 => gate.set_access(entry.mapping, Access.all[rng.below(3)])
      else => {
        // This is at either edge of a buffer, on either side, or anywhere at all.
        buffer = entry.buffers[0]
        edges = [max(buffer.address - 1, 0), buffer.address, buffer.end() - 1, buffer.end()]
        start = if rng.below(2) == 0 { edges[rng.below(4)] } else { rng.below(16 * page_size) }
        size = min([1, 1, 1, 2, rng.below(page_size)][rng.below(5)], 16 * page_size - start)
        holders = gate.holders(start, size)
        expect gate.reclaim(start, size) == holders
        expect gate.holders(start, size).is_empty()
      }
    }
  }
}
