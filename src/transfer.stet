// A device's reads and writes. Each is checked from end to end before any byte moves.
//
// Most lie within what one entry describes, and need only that. The rest go a run at a time.
import ./address_space { AddressSpace }
import ./bounce { BouncePool }
import ./entry { Entry, vacant }
import ./ledger {
  Snapshot, are_within, have_same_terms, is_allowed, is_lent, is_on_loan, own_the_blocks, place_of,
  reads_as,
}
import ./loan { Loan }
import ./memory { max_memory_size }
import ./streaming { Upcoming }
import ./translation { Direction, Run, page_size }

// A device that moves more than this at once is taken to be working through its mapping in order.
const max_plain_size = page_size / 2

// A detached device has nothing mapped, so this module finds `not_mapped`, and Device changes that.
pub type FaultReason = not_mapped | not_permitted | detached

// Why a transfer can't go ahead, and how far into it the first bad byte is.
pub data Stray { reason: FaultReason, offset: Size }

// Whether it names a transfer's first bad byte, and what's wrong with that byte.
pub spec fn Stray.is_true_of(
  self,
  space: AddressSpace,
  loans: [Loan?],
  direction: Direction,
  address: Int,
  size: Int,
) -> Bool {
  @offset < size
    and is_allowed(space, loans, direction, address, @offset)
    and @reason.is_true_of(space, loans, direction, address + @offset)
}

spec fn FaultReason.is_true_of(
  self,
  space: AddressSpace,
  loans: [Loan?],
  direction: Direction,
  address: Int,
) -> Bool {
  is_mapped = place_of(space, loans, :read, address) != :forbidden
    or place_of(space, loans, :write, address) != :forbidden
  place_of(space, loans, direction, address) == :forbidden
    and self == if is_mapped { :not_permitted } else { :not_mapped }
}

pub inline fn read(
  edit space: AddressSpace,
  loans: [Loan?],
  memory: [u8],
  pool: BouncePool,
  address: u64,
  edit into: [u8],
) fails Stray {
  proved require is_on_loan(space, loans) and own_the_blocks(loans, pool)
  proved require are_within(loans, memory.size)
  claim never panics
  claim space.has_same_table(old space)
  claim succeeds == is_allowed(old space, loans, :read, address, into.size)
  claim if fails stray {
    stray.is_true_of(old space, loans, :read, address, into.size)
  }

  claim if fails {
    into == old into
  } else {
    every i in 0..into.size {
      reads_as(old space, loans, memory, pool, address + i, into[i])
    }
  }

  entry = space.translate(Size(address / page_size))
  proof ledger.entry_is_in_bounds(space, loans, pool, memory.size, Size(address / page_size))
  offset = Size(address % page_size)
  if entry.allows(:read) {
    if entry.is_in_place() and into.size <= page_size - offset {
      at = Int(entry.page()) * page_size + offset
      if into.size <= max_plain_size { return into.copy_from(memory[at..at + into.size]) }
      return streaming.read(memory, at, edit into, pages_after(space, loans, address, 0, at))
    }

    if entry.is_bounced() and entry.bounced_run(offset) is some(run) and into.size <= run.size {
      return pool.read(run.at, edit into)
    }
  }

  read_runs(edit space, loans, memory, pool, address, edit into)
}

fn read_runs(
  edit space: AddressSpace,
  loans: [Loan?],
  memory: [u8],
  pool: BouncePool,
  address: u64,
  edit into: [u8],
) fails Stray {
  proved require is_on_loan(space, loans) and own_the_blocks(loans, pool)
  proved require are_within(loans, memory.size)
  claim never panics
  claim space.has_same_table(old space)
  claim succeeds == is_allowed(old space, loans, :read, address, into.size)
  claim if fails stray {
    stray.is_true_of(old space, loans, :read, address, into.size)
  }

  claim if fails {
    into == old into
  } else {
    every i in 0..into.size {
      reads_as(old space, loans, memory, pool, address + i, into[i])
    }
  }

  check(edit space, loans, :read, address, into.size)
  var done = 0
  while done < into.size {
    invariant every i in 0..done {
      reads_as(old space, loans, memory, pool, address + i, into[i])
    }

    run = next_run(edit space, loans, :read, address, done, into.size)
    proof ledger.run_in_page_is_lent(space, loans, :read, address + done, run)
    proof ledger.run_is_in_bounds(loans, pool, memory.size, :read, address + done, run)
    edit target = into[done..done + run.size]
    match run.store {
      :memory if into.size > max_plain_size => streaming.read(
        memory,
        run.at,
        edit target,
        pages_after(space, loans, address, done, run.at),
      )
      :memory => target.copy_from(memory[run.at..run.at + run.size])
      :pool => pool.read(run.at, edit target)
      :loan(_) => panic("a loan is given a marked block before it can be read")
    }

    done += run.size
  }
}

pub inline fn write(
  edit space: AddressSpace,
  edit loans: [Loan?],
  edit memory: [u8],
  edit pool: BouncePool,
  address: u64,
  bytes: [u8],
) fails Stray {
  proved require is_on_loan(space, loans) and own_the_blocks(loans, pool)
  proved require are_within(loans, memory.size)
  claim never panics
  claim own_the_blocks(loans, pool)
  spec before = Snapshot { loans: old loans, pool: old pool, memory: old memory }
  claim if succeeds {
    Snapshot { loans, pool, memory }.has_written(before, address, bytes, 0, bytes.size)
  }

  claim space.has_same_table(old space)
  claim if fails {
    memory == old memory and identical(pool, old pool) and identical(loans, old loans)
  }

  claim succeeds == is_allowed(old space, old loans, :write, address, bytes.size)
  claim if fails stray {
    stray.is_true_of(old space, old loans, :write, address, bytes.size)
  }

  claim have_same_terms(loans, old loans)
  claim every at in 0..memory.size {
    memory[at] == (old memory)[at] or is_lent(old loans, at, :write)
  }

  page = Size(address / page_size)
  offset = Size(address % page_size)
  entry = space.translate(page)
  proof ledger.entry_is_in_bounds(space, loans, pool, memory.size, page)
  if entry.allows(:write) {
    if entry.is_in_place() and bytes.size <= page_size - offset {
      at = Int(entry.page()) * page_size + offset
      if bytes.size <= max_plain_size {
        memory[at..at + bytes.size].copy_from(bytes)
      } else {
        streaming.write(edit memory, at, bytes, pages_after(space, loans, address, 0, at))
      }

      proof {
        run = Run { store: :memory, at, size: bytes.size }
        ledger.first_run_is_lent(space, loans, address, run)
        ledger.run_in_memory_is_written(
          before,
          Snapshot { loans, pool, memory },
          address,
          bytes,
          0,
          run,
        )
      }

      return
    }

    if entry.is_bounced() and entry.bounced_run(offset) is some(run) and bytes.size <= run.size {
      spec part = Run { ..run, size: bytes.size }
      proof ledger.bounced_run_is_lent(space, loans, :write, address, part)
      proof ledger.run_is_in_block(loans, pool, address, part)
      pool.write(run.at, bytes)
      proof ledger.run_in_pool_is_written(
        before,
        Snapshot { loans, pool, memory },
        address,
        bytes,
        0,
        part,
      )
      return
    }

    proof ledger.loan_fits(loans, pool, entry.slot())
    if entry.is_via_loan()
        and edit loans[entry.slot()] is some(loan)
        and edit loan.shape is :short(short)
        and short.run_from(entry.slot(), (page - loan.first_page) * page_size + offset) is some(run)
        and bytes.size <= run.size
        and run.store is :loan(_) {
      prove run.at + bytes.size < page_size
      short.prefetch(memory, run.at, run.at + bytes.size)  // They will be copied back soon.
      short.write(run.at, bytes, edit pool)
      proof {
        part = Run { ..run, size: bytes.size }
        prove ledger.slot_of(old loans, address) == entry.slot()
        prove ledger.leads_to(old loans, :write, address, part)
        ledger.run_in_loan_is_written(
          before,
          Snapshot { loans, pool, memory },
          address,
          bytes,
          0,
          part,
          entry.slot(),
        )
      }

      return
    }
  }

  write_runs(edit space, edit loans, edit memory, edit pool, address, bytes)
}

fn write_runs(
  edit space: AddressSpace,
  edit loans: [Loan?],
  edit memory: [u8],
  edit pool: BouncePool,
  address: u64,
  bytes: [u8],
) fails Stray {
  proved require is_on_loan(space, loans) and own_the_blocks(loans, pool)
  proved require are_within(loans, memory.size)
  claim never panics
  claim own_the_blocks(loans, pool)
  spec before = Snapshot { loans: old loans, pool: old pool, memory: old memory }
  claim if succeeds {
    Snapshot { loans, pool, memory }.has_written(before, address, bytes, 0, bytes.size)
  }

  claim space.has_same_table(old space) and have_same_terms(loans, old loans)
  claim succeeds == is_allowed(old space, old loans, :write, address, bytes.size)
  claim if fails stray {
    stray.is_true_of(old space, old loans, :write, address, bytes.size)
  }

  claim if fails {
    memory == old memory and identical(pool, old pool) and identical(loans, old loans)
  }

  claim every at in 0..memory.size {
    memory[at] == (old memory)[at] or is_lent(old loans, at, :write)
  }

  check(edit space, loans, :write, address, bytes.size)
  var done = 0
  while done < bytes.size {
    invariant space.has_same_table(old space) and have_same_terms(loans, old loans)
    invariant own_the_blocks(loans, pool)

    // The runs so far add up to a write of the first `done` bytes.
    invariant Snapshot { loans, pool, memory }.has_written(before, address, bytes, 0, done)

    run = next_run(edit space, loans, :write, address, done, bytes.size)
    proof ledger.run_in_page_is_lent(space, loans, :write, address + done, run)
    proof ledger.run_is_in_bounds(loans, pool, memory.size, :write, address + done, run)
    source = bytes[done..done + run.size]
    spec earlier = Snapshot { loans, pool, memory }
    match run.store {
      :memory if bytes.size > max_plain_size => streaming.write(
        edit memory,
        run.at,
        source,
        pages_after(space, loans, address, done, run.at),
      )
      :memory => memory[run.at..run.at + run.size].copy_from(source)
      :pool => {
        proof ledger.run_is_in_block(loans, pool, address + done, run)
        pool.write(run.at, source)
      }
      :loan(slot) => {
        some(Loan { shape: :short(short), .. }) =
          edit loans[slot] else panic("only a short loan sees its writes")
        short.write(run.at, source, edit pool)
      }
    }

    proof {
      later = Snapshot { loans, pool, memory }
      if run.store is :loan(slot) {
        ledger.run_in_loan_is_written(earlier, later, address, bytes, done, run, slot)
      } else if run.store is :pool {
        ledger.run_in_pool_is_written(earlier, later, address, bytes, done, run)
      } else {
        ledger.run_in_memory_is_written(earlier, later, address, bytes, done, run)
      }

      ledger.writes_add_up(before, earlier, later, address, bytes, done, done + run.size)
    }

    done += run.size
  }
}

// Fails unless the device may use every byte of a transfer.
fn check(edit space: AddressSpace, loans: [Loan?], direction: Direction, address: u64, size: Size)
    fails Stray {
  proved require is_on_loan(space, loans)
  claim never panics
  claim space.has_same_table(old space)
  claim succeeds == is_allowed(old space, loans, direction, address, size)
  claim if fails stray { stray.is_true_of(old space, loans, direction, address, size) }

  var checked = 0
  while checked < size {
    invariant is_allowed(old space, loans, direction, address, checked)

    checked += next_run(edit space, loans, direction, address, checked, size).size
  }
}

// The run that comes after a transfer's first `done` bytes. It stays in one device page.
fn next_run(
  edit space: AddressSpace,
  loans: [Loan?],
  direction: Direction,
  address: u64,
  done: Size,
  size: Size,
) -> Run fails Stray {
  proved require done < size and is_on_loan(space, loans)
  claim never panics
  claim space.has_same_table(old space)
  claim fails == (place_of(old space, loans, direction, address + done) == :forbidden)
  claim if fails stray {
    stray.offset == done and stray.reason.is_true_of(old space, loans, direction, address + done)
  }

  claim if succeeds { 1 <= result.size <= size - done }
  claim if succeeds { result.size <= page_size - (address + done) % page_size }
  claim if succeeds {
    every byte in address + done..address + done + result.size {
      place_of(old space, loans, direction, byte) == result.place_at(byte - address - done)
    }
  }

  claim if succeeds and result.store is :memory {
    every at in result.at..result.at + result.size { is_lent(loans, at, direction) }
  }

  // Counting in pages means that a transfer can't wrap around from the last address to 0.
  position = Int(address % page_size) + done
  page = Int(address / page_size) + position / page_size
  offset = position % page_size

  entry = space.translate(page)
  if entry == vacant { fail Stray { reason: :not_mapped, offset: done } }
  run = run_of(entry, loans, page, offset) else fail Stray { reason: :not_mapped, offset: done }
  if not entry.allows(direction) { fail Stray { reason: :not_permitted, offset: done } }
  Run { ..run, size: min(min(run.size, page_size - offset), size - done) }
}

inline fn run_of(entry: Entry, loans: [Loan?], page: Size, offset: Int) -> Run? {
  proved require 0 <= offset < page_size
  proved require entry.is_via_loan() == false
    or (loans.get(entry.slot()) is some(some(loan)) and loan.covers(page))

  if entry.is_in_place() { return Run.in_page(entry.page(), offset) }
  if entry.is_bounced() { return entry.bounced_run(offset) }
  loan = loans[entry.slot()] else panic("an entry outlived its loan")
  loan.run_from(entry.slot(), page, offset)
}

// The pages of memory that a device would reach next, if it carried on after a transfer's first
// `done` bytes. The next byte is at `at` in memory, and its page stands in where there's no other.
fn pages_after(
  space: AddressSpace,
  loans: [Loan?],
  address: u64,
  done: Size,
  at: Size,
) -> Upcoming {
  proved require is_on_loan(space, loans) and at < max_memory_size
  claim never panics

  position = Size(address % page_size) + done
  page = Size(address / page_size) + position / page_size
  var upcoming = [u32(at / page_size); streaming.depth]
  for k in 0..streaming.depth {
    later = page + 1 + k
    entry = space.look_up(later)
    if entry.is_in_place() {
      upcoming[k] = entry.page()
    } else if entry != vacant
        and entry.is_via_loan()
        and loans[entry.slot()] is some(loan)
        and loan.shape is :mixed(mixed) {
      // Its pages are out of step with the device's, and the rest are quicker to find in the loan.
      rest = mixed.translations[later - loan.first_page..]
      for i, translation in rest.first_items(streaming.depth - k) {
        if translation.page_at(position % page_size) is some(found) { upcoming[k + i] = found }
      }

      break
    } else {
      break
    }
  }

  upcoming
}
