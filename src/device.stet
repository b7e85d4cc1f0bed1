// All that the gatekeeper keeps for one device, and the rules that hold of it. Its transfers are
// here, and the parts have the rest of what it does.
part device_mapping, device_search, device_terms, proofs/device

import ./address_space { AddressSpace }
import ./bounce { BouncePool, no_block }
import ./entry { Entry, vacant }
import ./faults { Fault, FaultLog, FaultRecorder, count_dropped }
import ./handles {
  DeviceId, Holding, MapError, Mapping, NotMapped, Tag, are_in_order, device_id, is_listed,
  new_mapping,
}
import ./ledger { Snapshot, have_same_terms, is_lent, is_on_loan, own_the_blocks }
import ./lent_byte { LentByte, owes, permits }
import ./loan {
  Loan, Shape, buffers_have_the_homes, count_follows_homes, held_page_is_counted,
  listed_buffers_have_its_bytes, long_shape_of, shape_is_copied_back, whole_pages_are_in_place,
}
import ./memory {
  Buffer, Memory, addresses_are_the_bytes, addresses_of, are_joined, are_well_formed, have_byte,
  is_in_page, is_in_whole_page, max_memory_size, total_partial_size, total_size,
}
import ./roster { Roster }
import ./short_loan { ShortLoan }
import ./transfer { Stray }
import ./translation { Access, Direction, allows, page_limit, page_size }

// A loan stays in one slot of `loans` for as long as it lasts, so that entries can name it.
pub type Device {
  pub readonly id: DeviceId,
  space: AddressSpace = AddressSpace.new(),
  pool: BouncePool = BouncePool.new(),
  loans: List<Loan?> = [],
  live_slots: Roster = Roster.new(),
  next_serial: Int = 0,
  pub readonly bounce_pages_in_use: Int = 0,
  faults: FaultRecorder,
  pub readonly is_detached: Bool = false,
}
  claim every held in @loans {
    if held is some(loan) { loan.serial < @next_serial }
  }

  claim every held in @loans {
    if held is some(loan) {
      loan.shape.size() > 0 and Size.of(loan.shape.size()) is not none
    }
  }

  // Ended mappings don't pile up. Searches leave out the empty slots, and each of those is used
  // again before one is added.
  claim @live_slots.limit() == @loans.size
  claim every slot, held in @loans { @live_slots.has(slot) == (held is not none) }
  claim every pub method { @adds_no_needless_slot(old self) }

  // Whatever is in the page table, and so whatever the device remembers, is still on loan.
  claim is_on_loan(@space, @loans)

  claim @bounce_pages_in_use
    == @loans.sum(held => if held is some(loan) { loan.bounce_pages() } else { 0 })

  // No two mappings share a byte of the bounce pool, and none that has ended still holds any.
  claim own_the_blocks(@loans, @pool)

  // A detached device never holds anything again.
  claim if @is_detached { @loans.is_empty() }
  claim every pub method except [detach] { @is_detached == old @is_detached }

  // A mapping lasts until it's unmapped, and then never comes back.
  claim every pub method except [unmap] { @keeps_mappings(old self) }
  claim every pub method { @keeps_ended(old self) }
  claim every pub method except [read, write, take_faults] { @has_same_faults(old self) }

  // A mapping is recent until `mark_filed`, and gains no bytes after that.
  claim every pub method except [mark_filed] { @has_no_new_filed_bytes(old self) }
  claim every pub method except [map] {
    if @has_recent_mappings() { (old self).has_recent_mappings() }
  }

pub fn Device.new(number: Size, max_faults: Size?) -> Device {
  claim every address: i128 { result.byte_at(address) is none }
  claim every at: Int {
    every direction: Direction { not result.holds(at, direction) }
  }

  Device { id: device_id(number), faults: FaultRecorder.new(max_faults) }
}

// Starts again as a new device, to give the host back all of the room that mappings took.
pub fn Device.detach(edit self) {
  proved require @has_nothing()
  claim @is_detached and @has_nothing() and @id == old @id
  claim every page: Int { @loans_on(page) == (old self).loans_on(page) }

  proof empty_device_has_no_loans(self)
  self = Device {
    id: @id,
    next_serial: @next_serial,
    faults: replace(edit @faults, FaultRecorder.new(none)),
    is_detached: true,
  }
}

pub fn Device.has_mappings(self) -> Bool {
  claim result == any held in @loans { held is not none }

  @live_slots.size > 0
}

pub fn Device.read(edit self, memory: Memory, address: u64, edit into: [u8]) fails Fault {
  proved require @is_within(memory.bytes)
  claim never panics except [count_dropped]
  claim @has_same_bytes(old self)
  claim succeeds == (old self).permits(:read, address, into.size)
  claim if succeeds { (old self).sees(memory.bytes, address, into) } else { into == old into }
  claim if fails fault {
    (old self).is_fault(fault, :read, address, into.size) and @has_recorded(old self, fault)
  } else {
    @has_same_faults(old self)
  }

  // The transfer goes by the page table, and the claims by what was lent.
  proof ledger.allowed_is_permitted(@space, @loans, @pool, :read, address, into.size)
  transfer.read(edit @space, @loans, memory.bytes, @pool, address, edit into) catch stray {
    proof stray_is_fault(old self, stray, :read, address, into.size)
    fail @record(:read, address, into.size, stray)
  }

  proof table_shows_lent_bytes(old self, memory.bytes, address, into)
}

pub fn Device.write(edit self, edit memory: Memory, address: u64, bytes: [u8]) fails Fault {
  proved require @is_within(memory.bytes)
  claim never panics except [count_dropped]
  claim (old self).may_write_every_changed_byte(old memory.bytes, memory.bytes)
    and have_same_terms(@loans, old @loans)
  claim succeeds == (old self).permits(:write, address, bytes.size)
  claim if succeeds {
    @snapshot(memory.bytes)
      .has_written((old self).snapshot(old memory.bytes), address, bytes, 0, bytes.size)
  } else {
    memory.bytes == old memory.bytes and @has_same_bytes(old self)
  }

  claim if fails fault {
    (old self).is_fault(fault, :write, address, bytes.size) and @has_recorded(old self, fault)
  } else {
    @has_same_faults(old self)
  }

  proof ledger.allowed_is_permitted(@space, @loans, @pool, :write, address, bytes.size)
  transfer.write(
    edit @space,
    edit @loans,
    edit memory.bytes,
    edit @pool,
    address,
    bytes,
  ) catch stray {
    proof stray_is_fault(old self, stray, :write, address, bytes.size)
    fail @record(:write, address, bytes.size, stray)
  }
}

fn Device.record(edit self, direction: Direction, address: u64, size: Size, stray: Stray) -> Fault {
  fault = Fault {
    device: @id,
    direction,
    address,
    size,
    offset: stray.offset,
    reason: if @is_detached { :detached } else { stray.reason },
  }

  @faults.record(fault)
  fault
}

pub fn Device.take_faults(edit self) -> FaultLog {
  claim identical(result, (old self).fault_log()) and @has_no_faults()
  claim @has_same_bytes(old self) and @fault_limit() == (old self).fault_limit()

  @faults.take_log()
}
