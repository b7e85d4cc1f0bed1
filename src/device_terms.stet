// The words that the claims on a Device, and on a Gatekeeper, are written in. None of this is
// built.
part of device

// What the device's addresses stand for.

// What one of the device's addresses stands for, if it's mapped.
pub spec fn Device.byte_at(self, address: Int) -> LentByte? {
  ledger.byte_at(@loans, @pool, address)
}

// Whether none of these addresses is mapped.
pub spec fn Device.has_none_of(self, start: Int, size: Int) -> Bool {
  every address in start..start + size { @byte_at(address) is none }
}

// Whether no address at all is mapped.
pub spec fn Device.has_nothing(self) -> Bool {
  every address: i128 { @byte_at(address) is none }
}

// Whether none of the device's addresses stands for a byte in this range of memory.
pub spec fn Device.has_nothing_in(self, range: Buffer) -> Bool {
  every address: i128 {
    if @byte_at(address) is some(byte) { not range.has(byte.home) }
  }
}

// Whether the device's addresses stand for what they did, apart from these.
pub spec fn Device.is_same_outside(self, before: Device, start: Int, size: Int) -> Bool {
  every address: i128 {
    start <= address < start + size or @byte_at(address) == before.byte_at(address)
  }
}

// Whether the device has the same loans, with the same bytes in their stand-ins.
pub spec fn Device.has_same_bytes(self, before: Device) -> Bool {
  identical(@loans, before.loans) and identical(@pool, before.pool)
}

// Whether the device has these buffers end to end from an address, with what they hold now. Their
// whole pages are in place, and the rest is bounced.
pub spec fn Device.shows(
  self,
  start: Int,
  buffers: [Buffer],
  access: Access,
  memory: [u8],
) -> Bool {
  homes = addresses_of(buffers)
  homes.size == total_size(buffers) and every address in start..start + homes.size {
    @byte_at(address) is some(byte)
      and byte.home == homes[address - start]
      and byte.access == access
      and (byte.stand_in is :in_place) == is_in_whole_page(homes, address - start)
      and byte.is_fresh(memory)
  }
}

// Whether the device has been lent each of these addresses, for use in this direction.
pub spec fn Device.permits(self, direction: Direction, start: Int, size: Int) -> Bool {
  ledger.are_permitted(@loans, @pool, direction, start, size)
}

// Whether these are the values of the bytes that the device has from an address on.
pub spec fn Device.sees(self, memory: [u8], start: Int, values: [u8]) -> Bool {
  every i, value in values {
    @byte_at(start + i) is some(byte) and byte.shows(memory, value)
  }
}

pub spec fn Device.snapshot(self, memory: [u8]) -> Snapshot {
  Snapshot { loans: @loans, pool: @pool, memory }
}

// Whether the device has written this value to one of a mapping's stand-ins for this byte of
// memory.
pub spec fn Device.owes(self, mapping: Mapping, at: Int, value: u8) -> Bool {
  any address in mapping.address..mapping.address + mapping.size {
    owes(@byte_at(address), at, value)
  }
}

pub spec fn Device.is_read_only(self, mapping: Mapping) -> Bool {
  @has(mapping) and @byte_at(mapping.address)?.access == :read_only
}

// Whether memory has gained all that the device wrote to a mapping's stand-ins, and nothing else. A
// byte that the mapping lists twice gets one of the values that were written for it.
pub spec fn Device.is_copied_back(self, mapping: Mapping, before: [u8], after: [u8]) -> Bool {
  after.size == before.size
    and (every at, value in after { value == before[at] or @owes(mapping, at, value) })
    and every address in mapping.address..mapping.address + mapping.size {
      if @byte_at(address) is some(byte) and byte.stand_in is :written(_) {
        after.get(byte.home) is some(value) and @owes(mapping, byte.home, value)
      }
    }
}

// Whether a mapping has the bytes that it had, and its stand-ins hold what the buffers do now.
pub spec fn Device.has_refreshed(self, before: Device, mapping: Mapping, memory: [u8]) -> Bool {
  every address in mapping.address..mapping.address + mapping.size {
    @byte_at(address) is some(byte)
      and before.byte_at(address) is some(earlier)
      and byte.has_same_terms(earlier)
      and byte.is_fresh(memory)
  }
}

// Whether a mapping has the bytes that it had, each with this access.
pub spec fn Device.has_set_access(
  self,
  before: Device,
  mapping: Mapping,
  access: Access,
  memory: [u8],
) -> Bool {
  every address in mapping.address..mapping.address + mapping.size {
    @byte_at(address) is some(byte)
      and before.byte_at(address) is some(earlier)
      and byte.has_new_access(earlier, access, memory)
  }
}

// Whether one of the device's addresses stands for a byte in this page of memory.
pub spec fn Device.has_byte_of(self, page: Int) -> Bool {
  any address: i128 {
    @byte_at(address) is some(byte) and is_in_page(byte.home, page)
  }
}

// Which mappings are valid.

// Whether the device has no byte in any of the pages that these addresses are in.
pub spec fn Device.has_room(self, start: Int, size: Int) -> Bool {
  first = start - start % page_size
  @has_none_of(first, (start + size).ceil_div(page_size) * page_size - first)
}

// Whether a mapping is valid.
pub spec fn Device.can_map(self, memory: [u8], address: Int, buffers: [Buffer]) -> Bool {
  size = total_size(buffers)
  not @is_detached
    and (every buffer in buffers { buffer.is_inside(memory) })
    and size > 0
    and address + size <= 1 << 64
    and @has_room(address, size)
}

// Whether an error is true of a mapping. Being detached comes ahead of any other reason.
pub spec fn Device.is_reason(
  self,
  error: MapError,
  memory: [u8],
  address: Int,
  buffers: [Buffer],
) -> Bool {
  size = total_size(buffers)
  if @is_detached { return error == :detached }
  match error {
    :outside_memory(index) => buffers.get(index) is some(buffer) and not buffer.is_inside(memory)
    :empty => size == 0
    :past_last_address => address + size > 1 << 64
    :address_in_use => not @has_room(address, size)
    :detached => false
  }
}

// Which mappings the device has.

spec fn Device.loan_in(self, slot: Int) -> Loan? { ledger.loan_in(@loans, slot) }

// Whether a Mapping names one of the device's loans.
pub spec fn Device.has(self, mapping: Mapping) -> Bool {
  mapping.device == @id
    and @loan_in(mapping.slot) is some(loan)
    and loan.serial == mapping.serial
    and loan.address() == mapping.address
    and loan.shape.size() == mapping.size
}

pub spec fn Device.is_recent(self, mapping: Mapping) -> Bool {
  @live_slots.has_recent(mapping.slot)
}

pub spec fn Device.has_recent_mappings(self) -> Bool {
  any slot: Size { @live_slots.has_recent(slot) }
}

// Whether a tag is of a live mapping that has this byte of memory.
pub spec fn Device.has_byte(self, tag: Tag, at: Int) -> Bool {
  tag.device == @id.number
    and @loan_in(tag.slot) is some(loan)
    and loan.serial == tag.serial
    and loan.shape.has(at)
}

pub spec fn Device.has_filed_byte(self, tag: Tag, at: Int) -> Bool {
  @has_byte(tag, at) and @live_slots.has_filed(tag.slot)
}

pub spec fn Device.has_no_new_filed_bytes(self, before: Device) -> Bool {
  every tag: Tag {
    every at: Int {
      before.has_filed_byte(tag, at) or not @has_filed_byte(tag, at)
    }
  }
}

// Whether the two differ only in which of their mappings are filed.
pub spec fn Device.differs_only_in_filing(self, before: Device) -> Bool {
  identical(self, Device { ..before, live_slots: @live_slots })
}

// Whether first..end are the device's pages that a mapping has.
spec fn Device.has_pages(self, mapping: Mapping, first: Int, end: Int) -> Bool {
  @loan_in(mapping.slot) is some(loan)
    and first == loan.first_page
    and end == first + loan.shape.device_pages()
}

// Whether a Mapping names a loan that the device once had.
pub spec fn Device.has_ended(self, mapping: Mapping) -> Bool {
  mapping.serial < @next_serial and @loan_in(mapping.slot)?.serial != mapping.serial
}

pub spec fn Device.keeps_mappings(self, before: Device) -> Bool {
  every mapping: Mapping { not before.has(mapping) or @has(mapping) }
}

pub spec fn Device.keeps_ended(self, before: Device) -> Bool {
  every mapping: Mapping { not before.has_ended(mapping) or @has_ended(mapping) }
}

// Whether this mapping's loan is gone, and the others are as they were.
pub spec fn Device.has_same_loans_except(self, before: Device, mapping: Mapping) -> Bool {
  every slot in 0..max(@loans.size, before.loans.size) {
    is_ended = slot == mapping.slot and before.has(mapping)
    identical(@loan_in(slot), if is_ended { none } else { before.loan_in(slot) })
  }
}

// Whether the device has no more slots than before, or else has a live mapping in every one.
spec fn Device.adds_no_needless_slot(self, before: Device) -> Bool {
  @loans.size <= before.loans.size or every held in @loans { held is not none }
}

// The entries that describe mappings.

// Whether an entry is of a live mapping, and says what each of its addresses stands for.
pub spec fn Device.is_described_by(self, entry: Holding) -> Bool {
  @has(entry.mapping) and are_joined(entry.buffers) and @has_bytes_of(entry)
}

spec fn Device.has_bytes_of(self, entry: Holding) -> Bool {
  opaque
  homes = addresses_of(entry.buffers)
  start = entry.mapping.address
  homes.size == entry.mapping.size and every address in start..start + homes.size {
    @byte_at(address) is some(byte)
      and byte.home == homes[address - start]
      and byte.access == entry.access
  }
}

// Whether the device has a mapping, and one of its buffers has a byte in this range of memory.
pub spec fn Device.lends(self, mapping: Mapping, range: Buffer) -> Bool {
  @has(mapping) and @loan_in(mapping.slot) is some(loan) and loan.shape.has_part_of(range)
}

// Whether the device's addresses stand for what they did, except that those of its entries lead
// nowhere.
pub spec fn Device.has_same_addresses_except(self, before: Device, entries: [Holding]) -> Bool {
  every address: i128 {
    is_lost = any entry in entries {
      entry.mapping.device == @id and entry.mapping.covers(address)
    }

    @byte_at(address) == if is_lost { none } else { before.byte_at(address) }
  }
}

// What memory is on loan, going by the buffers and the page table.

// Whether a byte of memory is in a buffer that the device has on loan, for use in this direction.
pub spec fn Device.holds(self, at: Int, direction: Direction) -> Bool {
  is_lent(@loans, at, direction)
}

pub spec fn Device.is_within(self, memory: [u8]) -> Bool { ledger.are_within(@loans, memory.size) }

pub spec fn Device.is_within_limit(self) -> Bool { ledger.are_within(@loans, max_memory_size) }

// How many of the buffers that the device has on loan have a byte in this page of memory.
pub spec fn Device.loans_on(self, page: Int) -> Int {
  @loans.sum(held => if held is some(loan) { loan.shape.count_on(page) } else { 0 })
}

// Whether the device remembers a translation that leads to this page of memory.
pub spec fn Device.remembers_way_to(self, target: Int) -> Bool {
  any page: Size {
    entry = @space.entry(page)
    @space.remembers(page)
      and if entry.is_in_place() {
        entry.page() == target
      } else {
        entry.is_via_loan() and @loan_in(entry.slot()) is some(loan) and loan.shape.reaches(target)
      }
  }
}

// Whether the memory changed only in bytes that were lent to the device for writing.
pub spec fn Device.may_write_every_changed_byte(self, before: [u8], after: [u8]) -> Bool {
  after.size == before.size
    and every at in 0..after.size { after[at] == before[at] or @holds(at, :write) }
}

// Faults.

// Whether a fault describes this transfer, its first bad byte, and what's wrong with that byte.
pub spec fn Device.is_fault(
  self,
  fault: Fault,
  direction: Direction,
  address: Int,
  size: Int,
) -> Bool {
  byte = @byte_at(address + fault.offset)
  fault.device == @id
    and fault.direction == direction
    and fault.address == address
    and fault.offset < fault.size == size
    and @permits(direction, address, fault.offset)
    and not permits(byte, direction)
    and match fault.reason {
      :not_mapped => not @is_detached and byte is none
      :not_permitted => not @is_detached and byte is not none
      :detached => @is_detached and fault.offset == 0
    }
}

pub spec fn Device.fault_log(self) -> FaultLog { @faults.log }

pub spec fn Device.fault_limit(self) -> Size? { @faults.limit }

pub spec fn Device.has_no_faults(self) -> Bool { identical(@faults.log, FaultLog {}) }

pub spec fn Device.has_same_faults(self, before: Device) -> Bool {
  identical(@faults, before.faults)
}

pub spec fn Device.has_recorded(self, before: Device, fault: Fault) -> Bool {
  @faults.has_recorded(before.faults, fault)
}
