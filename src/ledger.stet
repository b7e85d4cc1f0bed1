// What's true of all of a device's loans together, and of its page table and bounce pool. It's only
// for proofs, so none of it is built.
import ./address_space { AddressSpace }
import ./bounce { BouncePool, no_block }
import ./entry { vacant }
import ./lent_byte { LentByte, after_write, lands_on, permits }
import ./loan { Loan, block_is_written }
import ./memory { max_memory_size }
import ./translation { Direction, Place, Run, allows, page_limit, page_size }

pub spec fn loan_in(loans: [Loan?], slot: Int) -> Loan? { loans.get(slot) else none }

pub spec fn differ_only_in(loans: [Loan?], before: [Loan?], slot: Int) -> Bool {
  loans.size >= before.size
    and every other, held in loans { other == slot or identical(held, loan_in(before, other)) }
}

// Whether a byte of memory is in a buffer that's on loan, for use in this direction.
pub spec fn is_lent(loans: [Loan?], at: Int, direction: Direction) -> Bool {
  any held in loans {
    held is some(loan) and allows(loan.access, direction) and loan.shape.has(at)
  }
}

// Whether all that's on loan is in a memory of this many bytes.
pub spec fn are_within(loans: [Loan?], size: Int) -> Bool {
  size <= max_memory_size and every at: Int {
    every direction: Direction { 0 <= at < size or not is_lent(loans, at, direction) }
  }
}

pub spec fn have_same_terms(loans: [Loan?], before: [Loan?]) -> Bool {
  loans.size == before.size and every slot, held in loans {
    if held is some(loan) {
      before[slot] is some(earlier) and loan.has_same_terms(earlier)
    } else {
      before[slot] is none
    }
  }
}

// Whether some loan has this page of the device's addresses.
pub spec fn is_covered(loans: [Loan?], page: Int) -> Bool {
  any held in loans { held is some(loan) and loan.covers(page) }
}

// Whether each page of the device's addresses belongs to one loan at most.
pub spec fn are_apart(loans: [Loan?]) -> Bool {
  every slot, held in loans {
    every other_slot, other in loans {
      if slot != other_slot and held is some(a) and other is some(b) {
        every page: Size { not (a.covers(page) and b.covers(page)) }
      }
    }
  }
}

// Where one of the device's addresses leads, going by its page table and not by its cache.
pub spec fn place_of(
  space: AddressSpace,
  loans: [Loan?],
  direction: Direction,
  address: Int,
) -> Place {
  page = Size.of(address / page_size) else return :forbidden
  offset = address % page_size
  entry = space.entry(page)
  if not entry.allows(direction) { return :forbidden }
  if entry.is_in_place() { return :in_memory(entry.page() * page_size + offset) }
  if entry.is_bounced() { return entry.bounced_place(offset) }
  some(some(loan)) = loans.get(entry.slot()) else return :forbidden
  loan.place_at(entry.slot(), address)
}

pub spec fn is_allowed(
  space: AddressSpace,
  loans: [Loan?],
  direction: Direction,
  address: Int,
  size: Int,
) -> Bool {
  every byte in address..address + size { place_of(space, loans, direction, byte) != :forbidden }
}

// Whether reading this address gives this value, from a bounce page or a byte that's lent for it.
pub spec fn reads_as(
  space: AddressSpace,
  loans: [Loan?],
  memory: [u8],
  pool: BouncePool,
  address: Int,
  value: u8,
) -> Bool {
  match place_of(space, loans, :read, address) {
    :in_memory(at) => is_lent(loans, at, :read) and memory.get(at) == value
    :in_pool(at) => pool.contents().get(at) == value
    :in_loan(_, _) | :forbidden => false
  }
}

// Whether the page table has just the loans' pages, and each entry leads where its loan says.
pub spec fn is_on_loan(space: AddressSpace, loans: [Loan?]) -> Bool {
  are_apart(loans)
    and (every page: Size { space.entry(page) == vacant or is_covered(loans, page) })
    and every slot, held in loans {
      if held is some(loan) {
        loan.first_page + loan.shape.device_pages() <= page_limit and every page: Size {
          if loan.covers(page) { loan.explains(slot, page, space.entry(page)) }
        }
      }
    }
}

// A new loan can take vacant pages.
pub proof fn adding_keeps_on_loan(
  old_space: AddressSpace,
  old_loans: [Loan?],
  space: AddressSpace,
  loans: [Loan?],
  slot: Size,
  loan: Loan,
) {
  require is_on_loan(old_space, old_loans) and loan_in(old_loans, slot) is none
  require differ_only_in(loans, old_loans, slot) and identical(loan_in(loans, slot), loan)
  require loan.first_page + loan.shape.device_pages() <= page_limit
  require every page: Size {
    if loan.covers(page) {
      old_space.entry(page) == vacant and loan.explains(slot, page, space.entry(page))
    } else {
      space.entry(page) == old_space.entry(page)
    }
  }

  claim is_on_loan(space, loans)

  prove every page: Size { not (loan.covers(page) and is_covered(old_loans, page)) }
  prove are_apart(loans)
  prove every page: Size { space.entry(page) == vacant or is_covered(loans, page) }
}

pub spec fn block_in(loans: [Loan?], slot: Int) -> Int {
  if loan_in(loans, slot) is some(loan) { loan.shape.block() } else { no_block }
}

// Whether each loan has a block of its own, and the pool has no others in use.
pub spec fn own_the_blocks(loans: [Loan?], pool: BouncePool) -> Bool {
  opaque
  (every held in loans {
    if held is some(loan) { loan.fits(pool) }
  })
    and (every slot in 0..loans.size {
      block = block_in(loans, slot)
      block == no_block
        or every other in 0..loans.size { other == slot or block_in(loans, other) != block }
    })
    and every block: Int {
      pool.size_of(block) == 0 or any slot in 0..loans.size { block_in(loans, slot) == block }
    }
}

pub proof fn loan_fits(loans: [Loan?], pool: BouncePool, slot: Int) {
  require own_the_blocks(loans, pool)
  claim if loan_in(loans, slot) is some(loan) { loan.fits(pool) }
}

// What one of the device's addresses stands for.
pub spec fn byte_at(loans: [Loan?], pool: BouncePool, address: Int) -> LentByte? {
  opaque
  loan = try loan_in(loans, slot_of(loans, address))
  loan.byte_at(pool, address)
}

// Whether the loan in this slot has a byte at this address.
pub spec fn is_in_slot(loans: [Loan?], slot: Int, address: Int) -> Bool {
  loan_in(loans, slot) is some(loan) and loan.address() <= address < loan.end()
}

// A byte belongs to one loan, which is the one that has its page.
pub proof fn byte_is_in_one_loan(loans: [Loan?], pool: BouncePool, slot: Int, address: Int) {
  require are_apart(loans)
  claim if is_in_slot(loans, slot, address) {
    slot_of(loans, address) == slot
      and byte_at(loans, pool, address) == loan_in(loans, slot)?.byte_at(pool, address)
  }

  claim (byte_at(loans, pool, address) is not none)
    == is_in_slot(loans, slot_of(loans, address), address)

  unfold byte_at(loans, pool, address)
}

pub proof fn loan_has_its_bytes(loans: [Loan?], pool: BouncePool, slot: Int) {
  require are_apart(loans)
  claim if loan_in(loans, slot) is some(loan) {
    every address in loan.address()..loan.end() {
      byte_at(loans, pool, address) == loan.byte_at(pool, address)
    }
  }

  if loan_in(loans, slot) is some(loan) {
    prove every address in loan.address()..loan.end() {
      byte_at(loans, pool, address) == loan.byte_at(pool, address)
    } by {
      byte_is_in_one_loan(loans, pool, slot, address)
    }
  }
}

// A loan can begin, change or end without disturbing the others, if it keeps to its own block.
pub proof fn one_loan_changes(
  old_loans: [Loan?],
  old_pool: BouncePool,
  loans: [Loan?],
  pool: BouncePool,
  slot: Int,
) {
  require own_the_blocks(old_loans, old_pool) and differ_only_in(loans, old_loans, slot)
  require pool.has_only_changed(old_pool, block_in(old_loans, slot), block_in(loans, slot))
  require if loan_in(loans, slot) is some(loan) { loan.fits(pool) }
  require are_apart(old_loans) and are_apart(loans)
  claim own_the_blocks(loans, pool)
  claim every address: i128 {
    byte_at(loans, pool, address)
      == if is_in_slot(loans, slot, address) {
        loan_in(loans, slot)?.byte_at(pool, address)
      } else if is_in_slot(old_loans, slot, address) {
        none
      } else {
        byte_at(old_loans, old_pool, address)
      }
  } by {
    was = slot_of(old_loans, address)
    now = slot_of(loans, address)
    byte_is_in_one_loan(loans, pool, slot, address)
    byte_is_in_one_loan(loans, pool, was, address)
    byte_is_in_one_loan(old_loans, old_pool, slot, address)
    byte_is_in_one_loan(old_loans, old_pool, was, address)
    byte_is_in_one_loan(old_loans, old_pool, now, address)
    if was != slot {
      other_loan_is_undisturbed(old_loans, old_pool, loans, pool, slot, was, address)
    }
  }

  unfold own_the_blocks(old_loans, old_pool)
  unfold own_the_blocks(loans, pool)
}

proof fn other_loan_is_undisturbed(
  old_loans: [Loan?],
  old_pool: BouncePool,
  loans: [Loan?],
  pool: BouncePool,
  slot: Int,
  other: Int,
  address: Int,
) {
  require own_the_blocks(old_loans, old_pool) and other != slot
  require pool.has_only_changed(old_pool, block_in(old_loans, slot), block_in(loans, slot))
  claim if loan_in(old_loans, other) is some(loan) {
    loan.byte_at(pool, address) == loan.byte_at(old_pool, address)
  }

  loan_fits(old_loans, old_pool, other)
  block = block_in(old_loans, other)
  prove block == no_block
      or (block != block_in(old_loans, slot) and block != block_in(loans, slot)) by {
    unfold own_the_blocks(old_loans, old_pool)
  }
}

// The slot of the loan that has one of the device's addresses in its pages, or else -1.
pub spec fn slot_of(loans: [Loan?], address: Int) -> Int {
  opaque

  claim if loan_in(loans, result) is some(loan) {
    loan.covers(address.floor_div(page_size))
  } else {
    not is_covered(loans, address.floor_div(page_size))
  }

  loans.find_where(held => held is some(loan) and loan.covers(address.floor_div(page_size))) else -1
}

// The page table says what the loans do.
pub proof fn table_follows_loans(
  space: AddressSpace,
  loans: [Loan?],
  direction: Direction,
  address: Int,
) {
  require is_on_loan(space, loans) and address >= 0

  spec slot = slot_of(loans, address)
  claim place_of(space, loans, direction, address)
    == if loan_in(loans, slot) is some(loan) and allows(loan.access, direction) {
      loan.place_at(slot, address)
    } else {
      :forbidden
    }

  page = address / page_size
  if loan_in(loans, slot) is some(loan) {
    prove page < page_limit
    prove loan.explains(slot, page, space.entry(page))
  } else {
    prove page >= 1 << 56 or space.entry(page) == vacant
  }
}

// Whether the addresses from here on belong to one loan, and lead to the bytes of this run.
pub spec fn leads_to(loans: [Loan?], direction: Direction, address: Int, run: Run) -> Bool {
  slot = slot_of(loans, address)
  loan_in(loans, slot) is some(loan)
    and allows(loan.access, direction)
    and every byte in address..address + run.size {
      loan.place_at(slot, byte) == run.place_at(byte - address)
    }
}

// A run that stays in one page of the table stays in one loan.
pub proof fn run_in_page_is_lent(
  space: AddressSpace,
  loans: [Loan?],
  direction: Direction,
  address: Int,
  run: Run,
) {
  require is_on_loan(space, loans)
    and address >= 0
    and 0 < run.size <= page_size - address % page_size
  require every byte in address..address + run.size {
    place_of(space, loans, direction, byte) == run.place_at(byte - address)
  }

  claim leads_to(loans, direction, address, run)

  slot = slot_of(loans, address)
  table_follows_loans(space, loans, direction, address)
  prove every byte in address..address + run.size {
    loan_in(loans, slot) is some(loan) and loan.place_at(slot, byte) == run.place_at(byte - address)
  } by {
    prove slot_of(loans, byte) == slot
    table_follows_loans(space, loans, direction, byte)
  }
}

// An entry that's in place leads where its loan does.
pub proof fn first_run_is_lent(space: AddressSpace, loans: [Loan?], address: u64, run: Run) {
  spec entry = space.entry(address / page_size)

  require is_on_loan(space, loans) and entry.allows(:write) and entry.is_in_place()
  require run.store is :memory and run.at == entry.page() * page_size + address % page_size
  require run.size <= page_size - address % page_size

  claim leads_to(loans, :write, address, run)

  table_follows_loans(space, loans, :write, address)
  if run.size > 0 { run_in_page_is_lent(space, loans, :write, address, run) }
}

// A bounced entry leads where its loan does, even past the end of its page.
pub proof fn bounced_run_is_lent(
  space: AddressSpace,
  loans: [Loan?],
  direction: Direction,
  address: u64,
  run: Run,
) {
  spec entry = space.entry(address / page_size)

  require is_on_loan(space, loans) and entry.allows(direction) and entry.is_bounced()
  require entry.bounced_run(address % page_size) is some(whole)
    and whole.at == run.at
    and run.size <= whole.size
  require run.store is :pool

  claim leads_to(loans, direction, address, run)
}

// A run in the pool stays inside its loan's block.
pub proof fn run_is_in_block(loans: [Loan?], pool: BouncePool, address: Int, run: Run) {
  require own_the_blocks(loans, pool) and leads_to(loans, :write, address, run)
  require run.store is :pool

  spec block = block_in(loans, slot_of(loans, address))
  claim every at in run.at..run.at + run.size {
    block <= at < block + pool.size_of(block) and pool.is_in_use(at)
  }

  slot = slot_of(loans, address)
  loan_fits(loans, pool, slot)
  if loan_in(loans, slot) is some(loan) {
    prove every at in run.at..run.at + run.size {
      loan.place_at(slot, address + at - run.at) == :in_pool(at)
    }
  }
}

// A run lies inside its store.
pub proof fn run_is_in_bounds(
  loans: [Loan?],
  pool: BouncePool,
  memory_size: Int,
  direction: Direction,
  address: Int,
  run: Run,
) {
  require own_the_blocks(loans, pool) and leads_to(loans, direction, address, run) and run.size > 0
  require are_within(loans, memory_size)
  require run.store is not :memory or is_lent(loans, run.at + run.size - 1, direction)
  claim if run.store is :memory { run.at + run.size <= memory_size <= max_memory_size }
  claim if run.store is :pool { run.at + run.size <= pool.contents().size }
  claim if run.store is :loan(slot) {
    direction == :write
      and loan_in(loans, slot) is some(Loan { shape: :short(short), .. })
      and run.at + run.size <= short.size()
  }

  slot = slot_of(loans, address)
  loan_fits(loans, pool, slot)
  if loan_in(loans, slot) is some(loan) {
    prove loan.place_at(slot, address + run.size - 1) == run.place_at(run.size - 1)
  }
}

// An entry leads to nothing outside memory, the pool or the list of loans.
pub proof fn entry_is_in_bounds(
  space: AddressSpace,
  loans: [Loan?],
  pool: BouncePool,
  memory_size: Int,
  page: Size,
) {
  require is_on_loan(space, loans)
    and own_the_blocks(loans, pool)
    and are_within(loans, memory_size)

  spec entry = space.entry(page)
  claim if entry.is_in_place() { (entry.page() + 1) * page_size <= memory_size }
  claim if entry.is_bounced() { entry.bounced_end() <= pool.contents().size }

  slot = slot_of(loans, page * page_size)
  loan_fits(loans, pool, slot)
  if loan_in(loans, slot) is some(loan) {
    prove loan.explains(slot, page, entry)
    last = (entry.page() + 1) * page_size - 1
    prove not entry.is_in_place() or is_lent(loans, last, :read) or is_lent(loans, last, :write)
  }
}

// The page table allows what was lent, and leads to it.
pub proof fn place_is_lent_byte(
  space: AddressSpace,
  loans: [Loan?],
  pool: BouncePool,
  direction: Direction,
  address: Int,
) {
  require is_on_loan(space, loans) and own_the_blocks(loans, pool) and address >= 0

  spec place = place_of(space, loans, direction, address)
  spec byte = byte_at(loans, pool, address)
  claim permits(byte, direction) == (place is not :forbidden)
  claim if place is :in_memory(at) { lands_on(byte) == at }
  claim if place is :in_pool(at) and direction == :read {
    byte?.stand_in is some(:copied(value) | :written(value)) and value == pool.byte_at(at)
  }

  table_follows_loans(space, loans, direction, address)
  loan_fits(loans, pool, slot_of(loans, address))
  unfold byte_at(loans, pool, address)
}

// Whether the device has been lent each of these addresses, for use in this direction.
pub spec fn are_permitted(
  loans: [Loan?],
  pool: BouncePool,
  direction: Direction,
  start: Int,
  size: Int,
) -> Bool {
  every address in start..start + size { permits(byte_at(loans, pool, address), direction) }
}

pub proof fn allowed_is_permitted(
  space: AddressSpace,
  loans: [Loan?],
  pool: BouncePool,
  direction: Direction,
  start: u64,
  size: Int,
) {
  require is_on_loan(space, loans) and own_the_blocks(loans, pool)
  claim is_allowed(space, loans, direction, start, size)
    == are_permitted(loans, pool, direction, start, size)

  prove every address in start..start + size {
    permits(byte_at(loans, pool, address), direction)
      == (place_of(space, loans, direction, address) is not :forbidden)
  } by {
    place_is_lent_byte(space, loans, pool, direction, address)
  }
}

// A page of the table is vacant just when none of its addresses is mapped.
pub proof fn vacant_is_unmapped(
  space: AddressSpace,
  loans: [Loan?],
  pool: BouncePool,
  first: Size,
  end: Size,
) {
  require is_on_loan(space, loans)
  claim (every page in first..end { space.entry(page) == vacant })
    == every address in first * page_size..end * page_size { byte_at(loans, pool, address) is none }

  prove every address in first * page_size..end * page_size {
    byte_at(loans, pool, address) is none or space.entry(address / page_size) != vacant
  } by {
    byte_is_in_one_loan(loans, pool, slot_of(loans, address), address)
  }

  prove every page in first..end {
    space.entry(page) == vacant or any address in first * page_size..end * page_size {
      byte_at(loans, pool, address) is not none
    }
  } by {
    slot = slot_of(loans, page * page_size)
    if loan_in(loans, slot) is some(loan) {
      byte_is_in_one_loan(loans, pool, slot, max(loan.address(), page * page_size))
    }
  }
}

// All that a device's write can change.
pub spec data Snapshot { loans: List<Loan?>, pool: BouncePool, memory: List<u8> }

pub spec fn Snapshot.byte_at(self, address: Int) -> LentByte? { byte_at(@loans, @pool, address) }

// Whether the device has written the part of `bytes` in start..end, where all of them would go from
// `address` on, and nothing else has changed. If two land on one byte of memory, it has the later.
pub spec fn Snapshot.has_written(
  self,
  before: Snapshot,
  address: Int,
  bytes: [u8],
  start: Int,
  end: Int,
) -> Bool {
  opaque
  0 <= start <= end <= bytes.size
    and @memory.size == before.memory.size
    and (every each: i128 {
      @byte_at(each)
        == if address + start <= each < address + end {
          after_write(before.byte_at(each), bytes[each - address])
        } else {
          before.byte_at(each)
        }
    })
    and (every at, value in @memory {
      value == before.memory[at] or before.has_in_place(at, address + start, address + end)
    })
    and every each in address + start..address + end {
      if lands_on(before.byte_at(each)) is some(at) {
        @memory.get(at) == bytes[each - address] or before.has_in_place(at, each + 1, address + end)
      }
    }
}

// Whether one of the addresses in start..end is this byte of memory, in place.
pub spec fn Snapshot.has_in_place(self, at: Int, start: Int, end: Int) -> Bool {
  any address in start..end { lands_on(@byte_at(address)) == at }
}

pub proof fn nothing_is_written(state: Snapshot, address: u64, bytes: [u8]) {
  claim state.has_written(state, address, bytes, 0, 0)
}

// One run after another adds up to a write of both.
pub proof fn writes_add_up(
  first: Snapshot,
  middle: Snapshot,
  last: Snapshot,
  address: u64,
  bytes: [u8],
  done: Size,
  end: Size,
) {
  require middle.has_written(first, address, bytes, 0, done)
  require last.has_written(middle, address, bytes, done, end)
  claim last.has_written(first, address, bytes, 0, end)

  unfold middle.has_written(first, address, bytes, 0, done)
  unfold last.has_written(middle, address, bytes, done, end)
  unfold last.has_written(first, address, bytes, 0, end)
  prove every each in address + done..address + end { middle.byte_at(each) == first.byte_at(each) }
}

// The next three are about writing a run of each kind, after a transfer's first `done` bytes.

pub proof fn run_in_memory_is_written(
  before: Snapshot,
  after: Snapshot,
  address: u64,
  bytes: [u8],
  done: Size,
  run: Run,
) {
  require are_apart(before.loans) and leads_to(before.loans, :write, address + done, run)
  require run.store is :memory
    and 0 <= run.size <= bytes.size - done
    and run.at + run.size <= before.memory.size
  require identical(after.loans, before.loans) and identical(after.pool, before.pool)
  require after.memory.size == before.memory.size and every at, value in after.memory {
    value
      == if run.at <= at < run.at + run.size {
        bytes[done + at - run.at]
      } else {
        before.memory[at]
      }
  }

  claim after.has_written(before, address, bytes, done, done + run.size)

  start = address + done
  prove every each in start..start + run.size {
    lands_on(before.byte_at(each)) == run.at + each - start
  } by {
    byte_is_in_one_loan(before.loans, before.pool, slot_of(before.loans, start), each)
  }

  prove every at in run.at..run.at + run.size {
    lands_on(before.byte_at(start + at - run.at)) == at
  }

  unfold after.has_written(before, address, bytes, done, done + run.size)
}

pub proof fn run_in_pool_is_written(
  before: Snapshot,
  after: Snapshot,
  address: u64,
  bytes: [u8],
  done: Size,
  run: Run,
) {
  require are_apart(before.loans) and own_the_blocks(before.loans, before.pool)
  require leads_to(before.loans, :write, address + done, run)
  require run.store is :pool and 0 <= run.size <= bytes.size - done
  require identical(after.loans, before.loans) and after.memory == before.memory
  require after.pool.has_stored(before.pool, run.at, bytes[done..done + run.size])
  claim own_the_blocks(after.loans, after.pool)
  claim after.has_written(before, address, bytes, done, done + run.size)

  start = address + done
  slot = slot_of(before.loans, start)
  loan_fits(before.loans, before.pool, slot)
  run_is_in_block(before.loans, before.pool, start, run)
  if loan_in(before.loans, slot) is some(loan) {
    prove run.size == 0 or loan.place_at(slot, start) == :in_pool(run.at)
    prove loan.fits(after.pool)
    block_is_written(
      loan,
      slot,
      before.pool,
      after.pool,
      start,
      run.at,
      bytes[done..done + run.size],
    )
  }

  stand_ins_are_written(before, after, address, bytes, done, run.size, slot)
}

pub proof fn run_in_loan_is_written(
  before: Snapshot,
  after: Snapshot,
  address: u64,
  bytes: [u8],
  done: Size,
  run: Run,
  slot: Size,
) {
  require are_apart(before.loans) and own_the_blocks(before.loans, before.pool)
  require leads_to(before.loans, :write, address + done, run)
  require run.store == :loan(slot) and 0 <= run.size <= bytes.size - done
  require slot_of(before.loans, address + done) == slot or run.size > 0
  require differ_only_in(after.loans, before.loans, slot)
    and have_same_terms(after.loans, before.loans)
  require after.memory == before.memory
  require loan_in(before.loans, slot) is some(Loan { shape: :short(earlier), .. })
    and loan_in(after.loans, slot) is some(Loan { shape: :short(short), .. })
    and short.has_written(after.pool, earlier, before.pool, run.at, bytes[done..done + run.size])
  claim own_the_blocks(after.loans, after.pool)
  claim after.has_written(before, address, bytes, done, done + run.size)

  start = address + done
  if loan_in(before.loans, slot_of(before.loans, start)) is some(loan) {
    prove run.size == 0
      or loan.place_at(slot_of(before.loans, start), start) == :in_loan(slot, run.at)
  }

  loan_fits(before.loans, before.pool, slot)
  prove are_apart(after.loans)
  stand_ins_are_written(before, after, address, bytes, done, run.size, slot)
}

proof fn stand_ins_are_written(
  before: Snapshot,
  after: Snapshot,
  address: u64,
  bytes: [u8],
  done: Size,
  size: Int,
  slot: Int,
) {
  require are_apart(before.loans)
    and are_apart(after.loans)
    and own_the_blocks(before.loans, before.pool)
  require 0 <= size <= bytes.size - done and after.memory == before.memory
  require differ_only_in(after.loans, before.loans, slot)
  require after.pool.has_only_changed(
    before.pool,
    block_in(before.loans, slot),
    block_in(after.loans, slot),
  )
  require loan_in(before.loans, slot) is some(earlier)
    and loan_in(after.loans, slot) is some(loan)
    and loan.fits(after.pool)
    and loan.has_written(after.pool, earlier, before.pool, address + done, bytes[done..done + size])
  claim own_the_blocks(after.loans, after.pool)
  claim after.has_written(before, address, bytes, done, done + size)

  one_loan_changes(before.loans, before.pool, after.loans, after.pool, slot)
  loan_has_its_bytes(before.loans, before.pool, slot)
  unfold after.has_written(before, address, bytes, done, done + size)
}
