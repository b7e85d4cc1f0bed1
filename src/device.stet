// All that the gatekeeper keeps for one device, and the mappings that it holds.
import ./address_space { AddressSpace }
import ./bounce { BouncePool }
import ./entry { Entry, vacant }
import ./ledger { have_same_terms, is_allowed, is_lent, is_on_loan, own_the_blocks }
import ./loan { Loan, long_shape_of }
import ./memory { Buffer, Memory, have_byte, total_partial_size, total_size }
import ./short_loan { ShortLoan }
import ./transfer { FaultReason, Stray }
import ./translation { Access, Direction, allows, page_limit, page_size }

pub type DeviceId { pub readonly number: Size }
pub DeviceId is Equal

// Names a mapping. A device never uses a serial twice, so a stale one finds nothing.
pub type Mapping {
  pub readonly device: DeviceId,
  pub readonly address: u64,
  pub readonly size: Size,
  // How many of the bytes go through bounce pages.
  pub readonly bounced_size: Size,
  slot: Size,
  serial: Int,
}

pub Mapping is Equal

// `outside_memory` holds the buffer's index in the list.
pub type MapError = outside_memory(Size) | empty | past_last_address | address_in_use

MapError is Shown {
  fn text(self) -> Text {
    match self {
      :outside_memory(index) => "buffer {index} isn't inside memory"
      :empty => "there are no bytes to map"
      :past_last_address => "the range would run past the last 64-bit address"
      :address_in_use => "the range shares a device page with another mapping"
    }
  }
}

pub data NotMapped {}

NotMapped is Shown {
  fn text(self) -> Text { "the mapping has already been unmapped" }
}

// A transfer that was refused. None of its bytes moved.
pub data Fault {
  device: DeviceId,
  direction: Direction,
  address: u64,
  size: Size,
  // How far into the transfer the first bad byte is, and what's wrong with that byte.
  offset: Size,
  reason: FaultReason,
}

Fault is Shown {
  fn text(self) -> Text {
    attempt = "{@direction.name} {@size.with_noun("byte", "bytes")} at 0x{@address.hex(1)}"
    problem = match @reason {
      :not_mapped => "isn't mapped"
      :not_permitted => "wasn't lent for that"
    }

    "device {@device.number} tried to {attempt}, but byte {@offset} {problem}"
  }
}

// A device's faults, oldest first. `dropped` counts the later ones that there was no room for.
pub data FaultLog { records: List<Fault> = [], dropped: Int = 0 }

spec fn FaultLog.total(self) -> Int { @records.size + @dropped }

// A loan stays in one slot of `loans` for as long as it lasts, so that entries can name it.
pub type Device {
  pub readonly id: DeviceId,
  space: AddressSpace = AddressSpace.new(),
  pool: BouncePool = BouncePool.new(),
  loans: List<Loan?> = [],
  free_slots: List<Size> = [],
  next_serial: Int = 0,
  pub readonly bounce_pages_in_use: Int = 0,
  faults: FaultLog = FaultLog {},
  max_faults: Size?,
}
  claim every held in @loans {
    if held is some(loan) { loan.serial < @next_serial }
  }

  claim every slot in @free_slots { slot < @loans.size and @loans[slot] is none }
  claim every i in 0..@free_slots.size {
    every j in 0..i { @free_slots[i] != @free_slots[j] }
  }

  // Whatever is in the page table, and so whatever the device remembers, is still on loan.
  claim is_on_loan(@space, @loans)

  // No two mappings share a byte of the bounce pool, and none that has ended still holds any.
  claim own_the_blocks(@loans, @pool)

// Whether a byte of memory is in a buffer that the device has on loan, for use in this direction.
pub spec fn Device.holds(self, at: Int, direction: Direction) -> Bool {
  is_lent(@loans, at, direction)
}

// How many of the buffers that the device has on loan have a byte in this page of memory.
pub spec fn Device.loans_on(self, page: Int) -> Int {
  @loans.sum(held => if held is some(loan) { loan.shape.count_on(page) } else { 0 })
}

// Whether the device remembers a translation that leads to this page of memory.
pub spec fn Device.remembers_way_to(self, target: Int) -> Bool {
  any page: Size {
    entry = @space.entry(page)
    @space.remembers(page)
      and if entry.is_in_place() {
        entry.page() == target
      } else {
        entry.is_via_loan() and @loan_in(entry.slot()) is some(loan) and loan.shape.reaches(target)
      }
  }
}

pub proof fn unlent_page_is_out_of_reach(device: Device, page: Int) {
  claim device.loans_on(page) >= 0
  claim if device.loans_on(page) == 0 { not device.remembers_way_to(page) }
}

// Whether this mapping's loan is gone, and the others are as they were.
pub spec fn Device.has_only_ended(self, before: Device, mapping: Mapping) -> Bool {
  every slot in 0..max(@loans.size, before.loans.size) {
    is_ended = slot == mapping.slot and before.loan_in(slot)?.serial == mapping.serial
    identical(@loan_in(slot), if is_ended { none } else { before.loan_in(slot) })
  }
}

spec fn Device.loan_in(self, slot: Int) -> Loan? { ledger.loan_in(@loans, slot) }

// Whether the memory changed only in bytes that were lent to the device for writing.
pub spec fn Device.may_have_made(self, before: [u8], after: [u8]) -> Bool {
  after.size == before.size
    and every at in 0..after.size { after[at] == before[at] or @holds(at, :write) }
}

// Whether a byte that was read at one of the device's addresses came from where the page table
// says, which is a bounce page or a byte that was lent for reading.
pub spec fn Device.may_have_read(self, memory: [u8], address: Int, value: u8) -> Bool {
  ledger.reads_as(@space, @loans, memory, @pool, address, value)
}

pub fn Device.new(number: Size, max_faults: Size?) -> Device {
  claim every at: Int {
    every direction: Direction { not result.holds(at, direction) }
  }

  Device { id: DeviceId { number }, max_faults }
}

pub fn Device.map(
  edit self,
  edit memory: Memory,
  address: u64,
  pieces: [Buffer],
  access: Access,
) -> Mapping fails MapError {
  claim if fails { identical(self, old self) and identical(memory, old memory) }
  claim memory.bytes == old memory.bytes
  claim every page: Int {
    memory.loans_on(page) - (old memory).loans_on(page)
      == @loans_on(page) - (old self).loans_on(page)
  }

  // The result names the new loan, so that unmapping it undoes just this call.
  claim if succeeds {
    result.device == @id and (old self).has_only_ended(self, result)
  }

  // Whole pages are never copied.
  claim if succeeds {
    result.size == total_size(pieces) and result.bounced_size <= total_partial_size(pieces)
  }

  // The device gains these pieces, with this access, and nothing else.
  claim every at: Int {
    every direction: Direction {
      is_granted = succeeds and allows(access, direction) and have_byte(pieces, at)
      @holds(at, direction) == ((old self).holds(at, direction) or is_granted)
    }
  }

  if ShortLoan.of(pieces, u16(address % page_size), memory) is some(short) {
    return @map_short(edit memory, address, short, access)
  }

  @map_long(edit memory, address, pieces, access)
}

// This does what map_long would, without its loops.
inline fn Device.map_short(
  edit self,
  edit memory: Memory,
  address: u64,
  take short: ShortLoan,
  access: Access,
) -> Mapping fails MapError {
  proved require short.is_unused()

  if allows(access, :read) { short.prefetch(memory.bytes, 0, short.size()) }
  first_page = Int(address / page_size)
  if short.has_two_pages() {
    if first_page + 1 == page_limit { fail :past_last_address }
    if @space.look_up(first_page + 1) != vacant { fail :address_in_use }
  }

  if @space.look_up(first_page) != vacant { fail :address_in_use }

  if allows(access, :read) { short.allocate(edit @pool) }
  slot = take_slot(edit @loans, edit @free_slots)
  @space.insert_page(first_page, short.entry_at(access, slot, 0))
  if short.has_two_pages() {
    @space.insert_page(first_page + 1, short.entry_at(access, slot, 1))
  }

  short.count(edit memory, :lend)
  @bounce_pages_in_use += short.device_pages()

  serial = @next_serial
  @next_serial += 1
  @loans[slot] = Loan { serial, first_page, access, shape: :short(short) }
  spec added = Loan { serial, first_page, access, shape: :short(short) }
  proof ledger.adding_keeps_on_loan(old @space, old @loans, @space, @loans, slot, added)
  if allows(access, :read) { short.copy_in(memory.bytes, edit @pool) }
  proof ledger.one_loan_changes(old @loans, old @pool, @loans, @pool, slot)
  Mapping { device: @id, address, size: short.size(), bounced_size: short.size(), slot, serial }
}

fn Device.map_long(
  edit self,
  edit memory: Memory,
  address: u64,
  pieces: [Buffer],
  access: Access,
) -> Mapping fails MapError {
  if pieces.find_where(piece => not memory.contains(piece)) is some(index) {
    fail :outside_memory(index)
  }

  size = pieces.sum(piece => piece.size)
  if size == 0 { fail :empty }
  start = u16(address % page_size)
  first_page = Int(address / page_size)
  end_page = first_page + (start + size).ceil_div(page_size)
  if end_page > page_limit { fail :past_last_address }
  if not @space.is_vacant(first_page, end_page) { fail :address_in_use }

  serial = @next_serial
  @next_serial += 1
  loan = Loan {
    serial,
    first_page,
    access,
    shape: long_shape_of(pieces, size, start, access, edit @pool),
  }

  loan.copy_in(memory.bytes, edit @pool)
  loan.count(edit memory, :lend)
  @bounce_pages_in_use += loan.bounce_pages()

  bounced_size = loan.shape.bounced_size()
  slot = take_slot(edit @loans, edit @free_slots)
  @space.insert(first_page, end_page, index => loan.entry_at(slot, index))
  spec added = loan
  @loans[slot] = loan
  proof ledger.adding_keeps_on_loan(old @space, old @loans, @space, @loans, slot, added)
  proof ledger.one_loan_changes(old @loans, old @pool, @loans, @pool, slot)
  Mapping { device: @id, address, size, bounced_size, slot, serial }
}

inline fn take_slot(edit loans: List<Loan?>, edit free_slots: List<Size>) -> Size {
  if free_slots.pop() is some(slot) { return slot }
  loans.push(none)
  loans.size - 1
}

pub fn Device.unmap(edit self, edit memory: Memory, mapping: Mapping) fails NotMapped {
  claim (old self).may_have_made(old memory.bytes, memory.bytes)
  claim every page: Int {
    memory.loans_on(page) - (old memory).loans_on(page)
      == @loans_on(page) - (old self).loans_on(page)
  }

  claim @has_only_ended(old self, mapping)

  // Nothing is handed back or released until the device has forgotten all of the mapping's pages.
  claim before Memory.count(_, _, _) { AddressSpace.revoke returned _ }
  claim before BouncePool.release(_, _, _) { AddressSpace.revoke returned _ }
  claim if succeeds and (old self).loan_in(mapping.slot) is some(ended) {
    every page in ended.first_page..ended.first_page + ended.shape.device_pages() {
      not @space.remembers(page)
    }
  }

  proof ledger.loan_fits(@loans, @pool, mapping.slot)
  some(some(loan)) = edit @loans.get(mapping.slot) else fail NotMapped {}
  if loan.serial != mapping.serial { fail NotMapped {} }

  if edit loan.shape is :short(short) {
    // This has to come first. A remembered translation would outlive the loan.
    @space.revoke(loan.first_page, loan.first_page + short.device_pages())
    if allows(loan.access, :write) { short.copy_back(edit memory.bytes, edit @pool) }
    short.release(edit @pool)
    @bounce_pages_in_use -= short.device_pages()
    short.count(edit memory, :hand_back)
  } else {
    @bounce_pages_in_use -= loan.bounce_pages()
    end_long(edit loan, edit @space, edit @pool, edit memory)
  }

  @loans[mapping.slot] = none
  @free_slots.push(mapping.slot)
  proof ledger.one_loan_changes(old @loans, old @pool, @loans, @pool, mapping.slot)
}

fn end_long(edit loan: Loan, edit space: AddressSpace, edit pool: BouncePool, edit memory: Memory) {
  proved require loan.fits(pool)

  // This has to come first. A remembered translation would outlive the loan.
  space.revoke(loan.first_page, loan.end_page())
  loan.copy_back(edit memory.bytes, edit pool)
  loan.release(edit pool)
  loan.count(edit memory, :hand_back)
}

pub fn Device.sync(edit self, edit memory: Memory, mapping: Mapping) fails NotMapped {
  claim (old self).may_have_made(old memory.bytes, memory.bytes)
    and have_same_terms(@loans, old @loans)

  proof ledger.loan_fits(@loans, @pool, mapping.slot)
  some(some(loan)) = edit @loans.get(mapping.slot) else fail NotMapped {}
  if loan.serial != mapping.serial { fail NotMapped {} }

  // In the other order, the owner's bytes would overwrite the device's.
  loan.copy_back(edit memory.bytes, edit @pool)
  loan.copy_in(memory.bytes, edit @pool)
  proof ledger.one_loan_changes(old @loans, old @pool, @loans, @pool, mapping.slot)
}

pub fn Device.read(edit self, memory: Memory, address: u64, edit into: [u8]) fails Fault {
  claim identical(@loans, old @loans)
  claim succeeds == is_allowed(old @space, old @loans, :read, address, into.size)
  claim if succeeds {
    every i in 0..into.size { (old self).may_have_read(memory.bytes, address + i, into[i]) }
  } else {
    into == old into
  }

  claim @faults.total() == (old @faults).total() + Int(fails)

  transfer.read(edit @space, @loans, memory.bytes, @pool, address, edit into) catch stray {
    fail @record(:read, address, into.size, stray)
  }
}

pub fn Device.write(edit self, edit memory: Memory, address: u64, bytes: [u8]) fails Fault {
  claim (old self).may_have_made(old memory.bytes, memory.bytes)
    and have_same_terms(@loans, old @loans)
  claim succeeds == is_allowed(old @space, old @loans, :write, address, bytes.size)
  claim if fails {
    memory.bytes == old memory.bytes and identical(@pool, old @pool)
  }

  claim @faults.total() == (old @faults).total() + Int(fails)

  transfer.write(
    edit @space,
    edit @loans,
    edit memory.bytes,
    edit @pool,
    address,
    bytes,
  ) catch stray {
    fail @record(:write, address, bytes.size, stray)
  }
}

fn Device.record(edit self, direction: Direction, address: u64, size: Size, stray: Stray) -> Fault {
  fault = Fault {
    device: @id,
    direction,
    address,
    size,
    offset: stray.offset,
    reason: stray.reason,
  }

  if @max_faults is some(limit) and @faults.records.size >= limit {
    @faults.dropped += 1
  } else {
    @faults.records.push(fault)
  }

  fault
}

pub fn Device.take_faults(edit self) -> FaultLog { replace(edit @faults, FaultLog {}) }
