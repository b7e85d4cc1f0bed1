import gatekeeper { DeviceId, Fault, FaultLog, Gatekeeper, page_size }
import /test/fixtures { span, two_devices, whole_page }
import ./helpers { machine, seen_by }

// The fault for writing one byte at an address that isn't mapped.
fn fault_at(device: DeviceId, address: Int) -> Fault {
  Fault {
    device,
    direction: :write,
    address: u64(address),
    size: 1,
    offset: 0,
    reason: :not_mapped,
  }
}

// Writes a byte at each address below `times`. Each has to fail with its own fault.
fn stray(edit gate: Gatekeeper, id: DeviceId, times: Size) {
  var faults = List<Fault>()
  for address in 0..times {
    gate.device_write(id, u64(address), "x") catch fault { faults.push(fault) }
  }

  expect faults == first_faults(id, times)
}

fn first_faults(id: DeviceId, count: Size) -> List<Fault> {
  List.filled_by(count, address => fault_at(id, address))
}

test "each stray transfer leaves a record, even if the device ignores its failure" {
  var (gate, nic) = machine()
  _ = gate.map(nic, 0x1000, [span(0, 4)], :write_only)
  gate.device_write(nic, 0x1002, "abc") catch _ {}
  gate.device_write(nic, 0x1002, "ab")
  _ = seen_by(edit gate, nic, 0x1000, 1) catch _ { [] }

  log = gate.take_faults(nic)
  expect log.dropped == 0
  expect log.records == [
    Fault {
      device: nic,
      direction: :write,
      address: 0x1002,
      size: 3,
      offset: 2,
      reason: :not_mapped,
    },
    Fault {
      device: nic,
      direction: :read,
      address: 0x1000,
      size: 1,
      offset: 0,
      reason: :not_permitted,
    },
  ]

  expect log.records.map(fault => "{fault}") == [
    "device 0 tried to write 3 bytes at 0x1002, but byte 2 isn't mapped",
    "device 0 tried to read 1 byte at 0x1000, but byte 0 wasn't lent for that",
  ]

  expect gate.take_faults(nic) == FaultLog {}
}

test "a full log keeps the first faults and counts the rest, for that device alone" {
  var (gate, _) = machine()
  unlimited = gate.attach(max_faults: none)
  limited = gate.attach(max_faults: 2)
  for address in 0..5000 {
    for id in [unlimited, limited] {
      expect gate.device_write(id, u64(address), "x") fails Fault { .. }
    }
  }

  log = gate.take_faults(limited)
  expect log.records.map(fault => fault.address) == [0, 1] and log.dropped == 4998
  expect gate.take_faults(unlimited).records.size == 5000

  // Taking the records makes room again.
  gate.device_write(limited, 7, "x") catch _ {}
  expect gate.take_faults(limited).records.size == 1
}

test "by default there's room for 1,024 records" {
  var (gate, nic, _) = two_devices()
  stray(edit gate, nic, 1024)
  expect gate.take_faults(nic) == FaultLog { records: first_faults(nic, 1024), dropped: 0 }
}

test "by default later faults are counted, until the records are taken" {
  var (gate, nic, _) = two_devices()
  stray(edit gate, nic, 5000)
  expect gate.take_faults(nic) == FaultLog { records: first_faults(nic, 1024), dropped: 3976 }

  expect gate.device_write(nic, 7, "x") fails Fault { .. }
  expect gate.take_faults(nic) == FaultLog { records: [fault_at(nic, 7)], dropped: 0 }
}

test "a driver may choose another limit, or none" {
  var (gate, _, _) = two_devices()
  ids = [gate.attach(max_faults: none), gate.attach(max_faults: 2000), gate.attach(max_faults: 0)]
  for id in ids { stray(edit gate, id, 5000) }

  expect gate.take_faults(ids[0]) == FaultLog { records: first_faults(ids[0], 5000), dropped: 0 }
  expect gate.take_faults(ids[1]) == FaultLog { records: first_faults(ids[1], 2000), dropped: 3000 }
  expect gate.take_faults(ids[2]) == FaultLog { records: [], dropped: 5000 }
}

test "a device whose log is full still works, and takes no room from another's" {
  var (gate, nic, disk) = two_devices()
  _ = gate.map(nic, 0x8000, [whole_page(3)], :write_only)
  stray(edit gate, nic, 1025)
  expect gate.device_write(nic, 0x8000, "ok") succeeds
  expect gate.memory()[3 * page_size..].starts_with("ok")
  stray(edit gate, disk, 1)

  expect gate.take_faults(nic) == FaultLog { records: first_faults(nic, 1024), dropped: 1 }
  expect gate.take_faults(disk) == FaultLog { records: first_faults(disk, 1), dropped: 0 }
}
