// Lemmas about all of the devices together.
part of gatekeeper

proof fn unlent_range_has_no_holders(gate: Gatekeeper, range: Buffer) {
  require range.address >= 0
  require every page: Int { not range.touches(page) or gate.ram.loans_on(page) <= 0 }
  claim every mapping: Mapping { not gate.lends(mapping, range) }

  prove every page: Int {
    every each in gate.devices { each.loans_on(page) <= gate.ram.loans_on(page) }
  } by {
    // No device's count is negative, so none is more than their sum.
    prove every other in gate.devices { other.loans_on(page) >= 0 }
  }

  prove every mapping: Mapping { not gate.lends(mapping, range) } by {
    if gate.lends(mapping, range) {
      device.lent_range_has_a_counted_page(gate.devices[mapping.device.number], mapping, range)
    }
  }
}

// What `unmap` claims, when it succeeds.
spec fn Gatekeeper.has_unmapped(self, before: Gatekeeper, mapping: Mapping) -> Bool {
  @others_are_unchanged(before, mapping.device)
    and before.devices.get(mapping.device.number) is some(was)
    and @devices.get(mapping.device.number) is some(now)
    and was.has(mapping)
    and was.is_copied_back(mapping, before.ram.bytes, @ram.bytes)
    and now.has_none_of(mapping.address, mapping.size)
    and now.is_same_outside(was, mapping.address, mapping.size)
    and now.has_same_loans_except(was, mapping)
    and now.has_ended(mapping)
    and now.keeps_ended(was)
}

proof fn one_more_is_taken_back(
  first: Gatekeeper,
  earlier: Gatekeeper,
  later: Gatekeeper,
  entries: [Holding],
  index: Int,
) {
  require 0 <= index < entries.size and later.has_unmapped(earlier, entries[index].mapping)
  require are_in_order(entries) and every entry in entries { first.has(entry.mapping) }
  require earlier.has_taken_back(first, entries[..index])
  claim later.has_taken_back(first, entries[..index + 1])

  mapping = entries[index].mapping
  number = mapping.device.number
  prove every other: Mapping {
    later.has(other)
      == (earlier.has(other)
        and not (other.device == mapping.device and other.address == mapping.address))
  } by {
    if earlier.devices[number].has(other) {
      device.mappings_are_apart(earlier.devices[number], mapping, other)
    }
  }

  prove later.has_same_addresses_except(first, entries[..index + 1])

  // The earlier entries didn't disturb this one's stand-ins.
  prove every entry in entries[..index] {
    entry.mapping.device != mapping.device
      or entry.mapping.address + entry.mapping.size <= mapping.address
  } by {
    if entry.mapping.device == mapping.device {
      device.mappings_are_apart(first.devices[number], mapping, entry.mapping)
    }
  }

  prove every address in mapping.address..mapping.address + mapping.size {
    earlier.devices[number].byte_at(address) == first.devices[number].byte_at(address)
  }

  one_more_is_copied_back(
    first,
    earlier.devices[number],
    entries[..index + 1],
    earlier.ram.bytes,
    later.ram.bytes,
  )
}

proof fn one_more_is_copied_back(
  first: Gatekeeper,
  holder: Device,
  entries: [Holding],
  earlier: [u8],
  later: [u8],
) {
  require entries.size > 0 and first.is_copied_back(entries[..entries.size - 1], earlier)

  spec mapping = entries[entries.size - 1].mapping

  require first.devices.get(mapping.device.number) is some(was)
    and every address in mapping.address..mapping.address + mapping.size {
      holder.byte_at(address) == was.byte_at(address)
    }

  require holder.is_copied_back(mapping, earlier, later)

  claim first.is_copied_back(entries, later)

  prove every at, value in later {
    if any other: u8 { first.owes(mapping, at, other) } {
      first.owes(mapping, at, value)
    } else {
      value == earlier[at]
    }
  }
}

proof fn reclaimed_range_is_out_of_reach(
  before: Gatekeeper,
  after: Gatekeeper,
  entries: [Holding],
  range: Buffer,
) {
  require before.are_holders_of(entries, range) and after.has_same_addresses_except(before, entries)
  claim every number, now in after.devices { now.has_nothing_in(range) } by {
    was = before.devices[number]
    prove every address: i128 {
      if now.byte_at(address) is some(byte) { not range.has(byte.home) }
    } by {
      device.byte_has_a_mapping(was, address, range)
      listed_mappings_are_covered(before, entries)
    }
  }
}

proof fn reset_device_has_nothing(
  before: Gatekeeper,
  after: Gatekeeper,
  entries: [Holding],
  id: DeviceId,
) {
  require before.is_list_of(entries, id) and after.has_same_addresses_except(before, entries)
  require id.number < after.devices.size
  claim every address: i128 { after.devices[id.number].byte_at(address) is none } by {
    device.byte_has_a_mapping(before.devices[id.number], address, Buffer { address: 0, size: 0 })
    listed_mappings_are_covered(before, entries)
  }
}

// A live mapping is as large as the entry that has its address.
proof fn listed_mappings_are_covered(gate: Gatekeeper, entries: [Holding]) {
  require every entry in entries { gate.has(entry.mapping) }
  claim every mapping: Mapping {
    every entry in entries {
      if gate.has(mapping)
          and entry.mapping.device == mapping.device
          and entry.mapping.address == mapping.address {
        entry.mapping.size == mapping.size
      }
    }
  } by {
    device.mappings_are_apart(gate.devices[mapping.device.number], mapping, entry.mapping)
  }
}
