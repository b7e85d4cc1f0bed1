import gatekeeper { Fault, FaultLog }
import ./helpers { machine, seen_by, span }

test "each stray transfer leaves a record, even if the device ignores its failure" {
  var (gate, nic) = machine()
  _ = gate.map(nic, 0x1000, [span(0, 4)], :write_only)
  gate.device_write(nic, 0x1002, "abc") catch _ {}
  gate.device_write(nic, 0x1002, "ab")
  _ = seen_by(edit gate, nic, 0x1000, 1) catch _ { [] }

  log = gate.take_faults(nic)
  expect log.dropped == 0
  expect log.records == [
    Fault {
      device: nic,
      direction: :write,
      address: 0x1002,
      size: 3,
      offset: 2,
      reason: :not_mapped,
    },
    Fault {
      device: nic,
      direction: :read,
      address: 0x1000,
      size: 1,
      offset: 0,
      reason: :not_permitted,
    },
  ]

  expect log.records.map(fault => "{fault}") == [
    "device 0 tried to write 3 bytes at 0x1002, but byte 2 isn't mapped",
    "device 0 tried to read 1 byte at 0x1000, but byte 0 wasn't lent for that",
  ]

  expect gate.take_faults(nic) == FaultLog {}
}

test "a full log keeps the first faults and counts the rest, for that device alone" {
  var (gate, unlimited) = machine()
  limited = gate.attach(max_faults: 2)
  for address in 0..5000 {
    for id in [unlimited, limited] {
      expect gate.device_write(id, u64(address), "x") fails Fault { .. }
    }
  }

  log = gate.take_faults(limited)
  expect log.records.map(fault => fault.address) == [0, 1] and log.dropped == 4998
  expect gate.take_faults(unlimited).records.size == 5000

  // Taking the records makes room again.
  gate.device_write(limited, 7, "x") catch _ {}
  expect gate.take_faults(limited).records.size == 1
}
