// Lemmas about the runs that a transfer is made of.
part of ledger

// A run that stays in one page of the table stays in one loan.
pub proof fn run_in_page_is_lent(
  space: AddressSpace,
  loans: [Loan?],
  direction: Direction,
  address: Int,
  run: Run,
) {
  require is_on_loan(space, loans)
    and address >= 0
    and 0 < run.size <= page_size - address % page_size
  require every byte in address..address + run.size {
    place_of(space, loans, direction, byte) == run.place_at(byte - address)
  }

  claim leads_to(loans, direction, address, run)

  slot = slot_of(loans, address)
  prove every byte in address..address + run.size {
    loan_in(loans, slot) is some(loan) and loan.place_at(slot, byte) == run.place_at(byte - address)
  } by {
    table_follows_loans(space, loans, direction, byte)
  }
}

// An entry that's in place leads where its loan does.
pub proof fn first_run_is_lent(space: AddressSpace, loans: [Loan?], address: u64, run: Run) {
  spec entry = space.entry(address / page_size)

  require is_on_loan(space, loans) and entry.allows(:write) and entry.is_in_place()
  require run.store is :memory and run.at == entry.page() * page_size + address % page_size
  require run.size <= page_size - address % page_size

  claim leads_to(loans, :write, address, run)

  table_follows_loans(space, loans, :write, address)
}

// A bounced entry leads where its loan does, even past the end of its page.
pub proof fn bounced_run_is_lent(
  space: AddressSpace,
  loans: [Loan?],
  direction: Direction,
  address: u64,
  run: Run,
) {
  spec entry = space.entry(address / page_size)

  require is_on_loan(space, loans) and entry.allows(direction) and entry.is_bounced()
  require entry.bounced_run(address % page_size) is some(whole)
    and whole.at == run.at
    and run.size <= whole.size
  require run.store is :pool

  claim leads_to(loans, direction, address, run)
}

// A run in the pool stays inside its loan's block.
pub proof fn run_is_in_block(loans: [Loan?], pool: BouncePool, address: Int, run: Run) {
  require own_the_blocks(loans, pool) and leads_to(loans, :write, address, run)
  require run.store is :pool

  spec block = block_in(loans, slot_of(loans, address))
  claim every at in run.at..run.at + run.size {
    block <= at < block + pool.size_of(block) and pool.is_in_use(at)
  }

  slot = slot_of(loans, address)
  if loan_in(loans, slot) is some(loan) {
    prove every at in run.at..run.at + run.size {
      loan.place_at(slot, address + at - run.at) == :in_pool(at)
    }
  }
}

// A run lies inside its store.
pub proof fn run_is_in_bounds(
  loans: [Loan?],
  pool: BouncePool,
  memory_size: Int,
  direction: Direction,
  address: Int,
  run: Run,
) {
  require own_the_blocks(loans, pool) and leads_to(loans, direction, address, run) and run.size > 0
  require are_within(loans, memory_size)
  require run.store is not :memory or is_lent(loans, run.at + run.size - 1, direction)
  claim if run.store is :memory { run.at + run.size <= memory_size <= max_memory_size }
  claim if run.store is :pool { run.at + run.size <= pool.contents().size }
  claim if run.store is :loan(slot) {
    direction == :write
      and loan_in(loans, slot) is some(Loan { shape: :short(short), .. })
      and run.at + run.size <= short.size()
  }

  slot = slot_of(loans, address)
  loan_fits(loans, pool, slot)
  if loan_in(loans, slot) is some(loan) {
    prove loan.place_at(slot, address + run.size - 1) == run.place_at(run.size - 1)
  }
}

// One run after another adds up to a write of both.
pub proof fn writes_add_up(
  first: Snapshot,
  middle: Snapshot,
  last: Snapshot,
  address: u64,
  bytes: [u8],
  done: Size,
  end: Size,
) {
  require middle.has_written(first, address, bytes, 0, done)
  require last.has_written(middle, address, bytes, done, end)
  claim last.has_written(first, address, bytes, 0, end)
}

pub proof fn run_in_memory_is_written(
  before: Snapshot,
  after: Snapshot,
  address: u64,
  bytes: [u8],
  done: Size,
  run: Run,
) {
  require are_apart(before.loans) and leads_to(before.loans, :write, address + done, run)
  require run.store is :memory
    and 0 <= run.size <= bytes.size - done
    and run.at + run.size <= before.memory.size
  require identical(after.loans, before.loans) and identical(after.pool, before.pool)
  require after.memory.size == before.memory.size and every at, value in after.memory {
    value
      == if run.at <= at < run.at + run.size {
        bytes[done + at - run.at]
      } else {
        before.memory[at]
      }
  }

  claim after.has_written(before, address, bytes, done, done + run.size)

  start = address + done
  prove every each in start..start + run.size {
    lands_on(before.byte_at(each)) == run.at + each - start
  }

  prove every at in run.at..run.at + run.size {
    lands_on(before.byte_at(start + at - run.at)) == at
  }
}

pub proof fn run_in_pool_is_written(
  before: Snapshot,
  after: Snapshot,
  address: u64,
  bytes: [u8],
  done: Size,
  run: Run,
) {
  require are_apart(before.loans) and own_the_blocks(before.loans, before.pool)
  require leads_to(before.loans, :write, address + done, run)
  require run.store is :pool and 0 <= run.size <= bytes.size - done
  require identical(after.loans, before.loans) and after.memory == before.memory
  require after.pool.has_stored(before.pool, run.at, bytes[done..done + run.size])
  claim own_the_blocks(after.loans, after.pool)
  claim after.has_written(before, address, bytes, done, done + run.size)

  start = address + done
  slot = slot_of(before.loans, start)
  loan_fits(before.loans, before.pool, slot)
  run_is_in_block(before.loans, before.pool, start, run)
  if loan_in(before.loans, slot) is some(loan) {
    prove run.size == 0 or loan.place_at(slot, start) == :in_pool(run.at)
    prove loan.fits(after.pool)
    block_is_written(
      loan,
      slot,
      before.pool,
      after.pool,
      start,
      run.at,
      bytes[done..done + run.size],
    )
  }

  stand_ins_are_written(before, after, address, bytes, done, run.size, slot)
}

pub proof fn run_in_loan_is_written(
  before: Snapshot,
  after: Snapshot,
  address: u64,
  bytes: [u8],
  done: Size,
  run: Run,
  slot: Size,
) {
  require are_apart(before.loans) and own_the_blocks(before.loans, before.pool)
  require leads_to(before.loans, :write, address + done, run)
  require run.store == :loan(slot) and 0 <= run.size <= bytes.size - done
  require slot_of(before.loans, address + done) == slot or run.size > 0
  require differ_only_in(after.loans, before.loans, slot)
    and have_same_terms(after.loans, before.loans)
  require after.memory == before.memory
  require loan_in(before.loans, slot) is some(Loan { shape: :short(earlier), .. })
    and loan_in(after.loans, slot) is some(Loan { shape: :short(short), .. })
    and short.has_written(after.pool, earlier, before.pool, run.at, bytes[done..done + run.size])
  claim own_the_blocks(after.loans, after.pool)
  claim after.has_written(before, address, bytes, done, done + run.size)

  start = address + done
  if loan_in(before.loans, slot_of(before.loans, start)) is some(loan) {
    prove run.size == 0
      or loan.place_at(slot_of(before.loans, start), start) == :in_loan(slot, run.at)
  }

  loan_fits(before.loans, before.pool, slot)
  prove are_apart(after.loans)
  stand_ins_are_written(before, after, address, bytes, done, run.size, slot)
}

proof fn stand_ins_are_written(
  before: Snapshot,
  after: Snapshot,
  address: u64,
  bytes: [u8],
  done: Size,
  size: Int,
  slot: Int,
) {
  require are_apart(before.loans)
    and are_apart(after.loans)
    and own_the_blocks(before.loans, before.pool)
  require 0 <= size <= bytes.size - done and after.memory == before.memory
  require differ_only_in(after.loans, before.loans, slot)
  require after.pool.has_only_changed(
    before.pool,
    block_in(before.loans, slot),
    block_in(after.loans, slot),
  )
  require loan_in(before.loans, slot) is some(earlier)
    and loan_in(after.loans, slot) is some(loan)
    and loan.fits(after.pool)
    and loan.has_written(after.pool, earlier, before.pool, address + done, bytes[done..done + size])
  claim own_the_blocks(after.loans, after.pool)
  claim after.has_written(before, address, bytes, done, done + size)

  one_loan_changes(before.loans, before.pool, after.loans, after.pool, slot)
  loan_has_its_bytes(before.loans, before.pool, slot)
}
