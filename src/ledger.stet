// What's true of all of a device's loans together, and of its page table and bounce pool. It's only
// for proofs, so none of it is built.
part proofs/ledger, proofs/runs

import ./address_space { AddressSpace }
import ./bounce { BouncePool, no_block }
import ./entry { vacant }
import ./lent_byte { LentByte, after_write, lands_on, permits }
import ./loan { Loan, block_is_written }
import ./memory { max_memory_size }
import ./translation { Direction, Place, Run, allows, page_limit, page_size }

pub spec fn loan_in(loans: [Loan?], slot: Int) -> Loan? { loans.get(slot) else none }

pub spec fn differ_only_in(loans: [Loan?], before: [Loan?], slot: Int) -> Bool {
  loans.size >= before.size
    and every other, held in loans { other == slot or identical(held, loan_in(before, other)) }
}

pub spec fn have_same_terms(loans: [Loan?], before: [Loan?]) -> Bool {
  loans.size == before.size and every slot, held in loans {
    if held is some(loan) {
      before[slot] is some(earlier) and loan.has_same_terms(earlier)
    } else {
      before[slot] is none
    }
  }
}

// Whether a byte of memory is in a buffer that's on loan, for use in this direction.
pub spec fn is_lent(loans: [Loan?], at: Int, direction: Direction) -> Bool {
  any held in loans {
    held is some(loan) and allows(loan.access, direction) and loan.shape.has(at)
  }
}

// Whether all that's on loan is in a memory of this many bytes.
pub spec fn are_within(loans: [Loan?], size: Int) -> Bool {
  size <= max_memory_size and every at: Int {
    every direction: Direction { 0 <= at < size or not is_lent(loans, at, direction) }
  }
}

// Whether some loan has this page of the device's addresses.
pub spec fn is_covered(loans: [Loan?], page: Int) -> Bool {
  any held in loans { held is some(loan) and loan.covers(page) }
}

// Whether each page of the device's addresses belongs to one loan at most.
pub spec fn are_apart(loans: [Loan?]) -> Bool {
  every slot, held in loans {
    every other_slot, other in loans {
      if slot != other_slot and held is some(a) and other is some(b) {
        every page: Size { not (a.covers(page) and b.covers(page)) }
      }
    }
  }
}

// The slot of the loan that has one of the device's addresses in its pages, or else -1.
pub spec fn slot_of(loans: [Loan?], address: Int) -> Int {
  opaque

  claim if loan_in(loans, result) is some(loan) {
    loan.covers(address.floor_div(page_size))
  } else {
    not is_covered(loans, address.floor_div(page_size))
  }

  loans.find_where(held => held is some(loan) and loan.covers(address.floor_div(page_size))) else -1
}

// Whether the loan in this slot has a byte at this address.
pub spec fn is_in_slot(loans: [Loan?], slot: Int, address: Int) -> Bool {
  loan_in(loans, slot) is some(loan) and loan.address() <= address < loan.end()
}

pub spec fn block_in(loans: [Loan?], slot: Int) -> Int {
  if loan_in(loans, slot) is some(loan) { loan.shape.block() } else { no_block }
}

// Whether each loan has a block of its own, and the pool has no others in use.
pub spec fn own_the_blocks(loans: [Loan?], pool: BouncePool) -> Bool {
  opaque
  (every held in loans {
    if held is some(loan) { loan.fits(pool) }
  })
    and (every slot in 0..loans.size {
      block = block_in(loans, slot)
      block == no_block
        or every other in 0..loans.size { other == slot or block_in(loans, other) != block }
    })
    and every block: Int {
      pool.size_of(block) == 0 or any slot in 0..loans.size { block_in(loans, slot) == block }
    }
}

// What one of the device's addresses stands for.
pub spec fn byte_at(loans: [Loan?], pool: BouncePool, address: Int) -> LentByte? {
  opaque
  loan = try loan_in(loans, slot_of(loans, address))
  loan.byte_at(pool, address)
}

// Whether the device has been lent each of these addresses, for use in this direction.
pub spec fn are_permitted(
  loans: [Loan?],
  pool: BouncePool,
  direction: Direction,
  start: Int,
  size: Int,
) -> Bool {
  every address in start..start + size { permits(byte_at(loans, pool, address), direction) }
}

// Whether the page table has just the loans' pages, and each entry leads where its loan says.
pub spec fn is_on_loan(space: AddressSpace, loans: [Loan?]) -> Bool {
  are_apart(loans)
    and (every page: Size { space.entry(page) == vacant or is_covered(loans, page) })
    and every slot, held in loans {
      if held is some(loan) {
        loan.first_page + loan.shape.device_pages() <= page_limit and every page: Size {
          if loan.covers(page) { loan.explains(slot, page, space.entry(page)) }
        }
      }
    }
}

// Where one of the device's addresses leads, going by its page table and not by its cache.
pub spec fn place_of(
  space: AddressSpace,
  loans: [Loan?],
  direction: Direction,
  address: Int,
) -> Place {
  page = Size.of(address / page_size) else return :forbidden
  offset = address % page_size
  entry = space.entry(page)
  if not entry.allows(direction) { return :forbidden }
  if entry.is_in_place() { return :in_memory(entry.page() * page_size + offset) }
  if entry.is_bounced() { return entry.bounced_place(offset) }
  some(some(loan)) = loans.get(entry.slot()) else return :forbidden
  loan.place_at(entry.slot(), address)
}

pub spec fn is_allowed(
  space: AddressSpace,
  loans: [Loan?],
  direction: Direction,
  address: Int,
  size: Int,
) -> Bool {
  every byte in address..address + size { place_of(space, loans, direction, byte) != :forbidden }
}

// Whether reading this address gives this value, from a bounce page or a byte that's lent for it.
pub spec fn reads_as(
  space: AddressSpace,
  loans: [Loan?],
  memory: [u8],
  pool: BouncePool,
  address: Int,
  value: u8,
) -> Bool {
  match place_of(space, loans, :read, address) {
    :in_memory(at) => is_lent(loans, at, :read) and memory.get(at) == value
    :in_pool(at) => pool.contents().get(at) == value
    :in_loan(_, _) | :forbidden => false
  }
}

// Whether the addresses from here on belong to one loan, and lead to the bytes of this run.
pub spec fn leads_to(loans: [Loan?], direction: Direction, address: Int, run: Run) -> Bool {
  slot = slot_of(loans, address)
  loan_in(loans, slot) is some(loan)
    and allows(loan.access, direction)
    and every byte in address..address + run.size {
      loan.place_at(slot, byte) == run.place_at(byte - address)
    }
}

// All that a device's write can change.
pub spec data Snapshot { loans: List<Loan?>, pool: BouncePool, memory: List<u8> }

pub spec fn Snapshot.byte_at(self, address: Int) -> LentByte? { byte_at(@loans, @pool, address) }

// Whether the device has written the part of `bytes` in start..end, where all of them would go from
// `address` on, and nothing else has changed. If two land on one byte of memory, it has the later.
pub spec fn Snapshot.has_written(
  self,
  before: Snapshot,
  address: Int,
  bytes: [u8],
  start: Int,
  end: Int,
) -> Bool {
  opaque
  0 <= start <= end <= bytes.size
    and @memory.size == before.memory.size
    and (every each: i128 {
      @byte_at(each)
        == if address + start <= each < address + end {
          after_write(before.byte_at(each), bytes[each - address])
        } else {
          before.byte_at(each)
        }
    })
    and (every at, value in @memory {
      value == before.memory[at] or before.has_in_place(at, address + start, address + end)
    })
    and every each in address + start..address + end {
      if lands_on(before.byte_at(each)) is some(at) {
        @memory.get(at) == bytes[each - address] or before.has_in_place(at, each + 1, address + end)
      }
    }
}

// Whether one of the addresses in start..end is this byte of memory, in place.
pub spec fn Snapshot.has_in_place(self, at: Int, start: Int, end: Int) -> Bool {
  any address in start..end { lands_on(@byte_at(address)) == at }
}
