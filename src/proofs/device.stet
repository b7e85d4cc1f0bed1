// Lemmas that turn what's known of a device's loans into the words of its claims.
part of device

proof fn loan_is_shown(
  device: Device,
  mapping: Mapping,
  buffers: [Buffer],
  access: Access,
  memory: [u8],
) {
  require are_well_formed(buffers) and mapping.size == total_size(buffers)
  require device.has_fresh(mapping, access, memory)
    and device.loan_in(mapping.slot) is some(loan)
    and every offset in 0..mapping.size {
      addresses_of(buffers).get(offset) == loan.shape.home_of(offset)
    }

  claim device.shows(mapping.address, buffers, access, memory)

  addresses_are_the_bytes(buffers)
  if device.loan_in(mapping.slot) is some(loan) {
    whole_pages_are_in_place(loan, device.pool, addresses_of(buffers))
  }
}

spec fn Device.has_fresh(self, mapping: Mapping, access: Access, memory: [u8]) -> Bool {
  @has(mapping)
    and @loan_in(mapping.slot) is some(loan)
    and loan.access == access
    and loan.is_fresh(@pool, memory)
}

proof fn loan_is_copied_back(device: Device, mapping: Mapping, before: [u8], after: [u8]) {
  require device.loan_in(mapping.slot) is some(loan)
    and loan.is_copied_back(device.pool, before, after)
  claim if device.has(mapping) { device.is_copied_back(mapping, before, after) }

  ledger.loan_has_its_bytes(device.loans, device.pool, mapping.slot)
}

pub proof fn only_writable_mappings_owe(device: Device, mapping: Mapping, at: Int, value: u8) {
  claim if device.is_read_only(mapping) { not device.owes(mapping, at, value) }

  ledger.loan_fits(device.loans, device.pool, mapping.slot)
  ledger.loan_has_its_bytes(device.loans, device.pool, mapping.slot)
}

proof fn table_shows_lent_bytes(device: Device, memory: [u8], start: u64, values: [u8]) {
  require every i, value in values {
    ledger.reads_as(device.space, device.loans, memory, device.pool, start + i, value)
  }

  claim device.sees(memory, start, values)

  prove every i, value in values {
    device.byte_at(start + i) is some(byte) and byte.shows(memory, value)
  } by {
    ledger.place_is_lent_byte(device.space, device.loans, device.pool, :read, start + i)
  }
}

pub proof fn counted_page_has_a_lent_byte(device: Device, page: Int) {
  claim (device.loans_on(page) > 0) == device.has_byte_of(page)

  prove every slot, held in device.loans {
    if held is some(loan) {
      loan.shape.count_on(page) == 0 or (loan.shape.count_on(page) > 0 and device.has_byte_of(page))
    }
  } by {
    if held is some(loan) {
      count_follows_homes(loan.shape, page)
      if range_list(0, loan.shape.size())
            .first_where(offset => is_in_page(loan.shape.home_of(offset), page))
          is some(offset) {
        ledger.byte_is_in_one_loan(device.loans, device.pool, slot, loan.address() + offset)
      }
    }
  }

  prove every address: i128 {
    if device.byte_at(address) is some(byte) and is_in_page(byte.home, page) {
      device.loans_on(page) > 0
    }
  }
}

pub proof fn unlent_page_is_out_of_reach(device: Device, page: Int) {
  claim device.loans_on(page) >= 0
  claim if device.loans_on(page) == 0 { not device.remembers_way_to(page) }
}

proof fn stray_is_fault(
  device: Device,
  stray: Stray,
  direction: Direction,
  address: u64,
  size: Size,
) {
  require stray.is_true_of(device.space, device.loans, direction, address, size)

  spec fault = Fault {
    device: device.id,
    direction,
    address,
    size,
    offset: stray.offset,
    reason: if device.is_detached { :detached } else { stray.reason },
  }

  claim device.is_fault(fault, direction, address, size)

  ledger.allowed_is_permitted(
    device.space, device.loans, device.pool, direction, address, stray.offset,
  )
  ledger.place_is_lent_byte(device.space, device.loans, device.pool, :read, address + stray.offset)
  ledger.place_is_lent_byte(device.space, device.loans, device.pool, :write, address + stray.offset)
}

// No two of a device's mappings share an address.
pub proof fn mappings_are_apart(device: Device, a: Mapping, b: Mapping) {
  require device.has(a) and device.has(b)
  claim a.size > 0
  claim if a.address == b.address {
    a.size == b.size
  } else {
    a.address + a.size <= b.address or b.address + b.size <= a.address
  }

  claim (a.address == b.address) == (a.slot == b.slot)

  ledger.byte_is_in_one_loan(device.loans, device.pool, a.slot, max(a.address, b.address))
  ledger.byte_is_in_one_loan(device.loans, device.pool, b.slot, max(a.address, b.address))
}

pub proof fn mapping_lends_memory(device: Device, mapping: Mapping, memory: [u8]) {
  require device.is_within(memory)
  claim device.has(mapping) == device.lends(mapping, Buffer { address: 0, size: memory.size })

  if device.loan_in(mapping.slot) is some(loan) {
    // Any of its bytes would do, but `is_within` only covers those whose addresses fit an Int.
    at = if loan.shape is :mixed(mixed) { mixed.buffers[0].address } else { loan.shape.home_of(0) }
    prove loan.shape.has(at)
  }
}

pub proof fn lent_range_has_a_counted_page(device: Device, mapping: Mapping, range: Buffer) {
  require device.lends(mapping, range)
  require range.address >= 0
  claim any page: Int { range.touches(page) and device.loans_on(page) > 0 }

  if device.loan_in(mapping.slot) is some(loan) {
    prove every at in range.address..range.address + range.size {
      if loan.shape.has(at) {
        range.touches(at / page_size) and device.loans_on(at / page_size) > 0
      }
    } by {
      held_page_is_counted(loan.shape, at)
    }
  }
}

// Each mapped address belongs to a mapping, which has the byte that it stands for.
pub proof fn byte_has_a_mapping(device: Device, address: Int, range: Buffer) {
  claim if device.byte_at(address) is some(byte) {
    any mapping: Mapping {
      device.has(mapping)
        and mapping.covers(address)
        and (not range.has(byte.home) or device.lends(mapping, range))
    }
  }

  slot = ledger.slot_of(device.loans, address)
  ledger.byte_is_in_one_loan(device.loans, device.pool, slot, address)
  if device.byte_at(address) is some(byte) and device.loan_in(slot) is some(loan) {
    buffers_have_the_homes(loan.shape, byte.home)
    mapping = new_mapping(device.id, u64(loan.address()), loan.shape.size(), 0, slot, loan.serial)
    prove device.has(mapping) and mapping.covers(address)
    prove not range.has(byte.home) or device.lends(mapping, range)
  }
}

proof fn empty_device_has_no_loans(device: Device) {
  require device.has_nothing()
  claim every slot, held in device.loans { held is none } by {
    if held is some(loan) {
      ledger.byte_is_in_one_loan(device.loans, device.pool, slot, loan.address())
    }
  }
}
