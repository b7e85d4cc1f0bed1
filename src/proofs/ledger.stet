// Lemmas that tie a device's loans, its page table and its pool together.
part of ledger

// A new loan can take vacant pages.
pub proof fn adding_keeps_on_loan(
  old_space: AddressSpace,
  old_loans: [Loan?],
  space: AddressSpace,
  loans: [Loan?],
  slot: Size,
  loan: Loan,
) {
  require is_on_loan(old_space, old_loans) and loan_in(old_loans, slot) is none
  require differ_only_in(loans, old_loans, slot) and identical(loan_in(loans, slot), loan)
  require loan.first_page + loan.shape.device_pages() <= page_limit
  require every page: Size {
    if loan.covers(page) {
      old_space.entry(page) == vacant and loan.explains(slot, page, space.entry(page))
    } else {
      space.entry(page) == old_space.entry(page)
    }
  }

  claim is_on_loan(space, loans)

  prove every page: Size { not (loan.covers(page) and is_covered(old_loans, page)) }
}

// A loan can change, if it keeps its pages and they get entries to match.
pub proof fn changing_keeps_on_loan(
  old_space: AddressSpace,
  old_loans: [Loan?],
  space: AddressSpace,
  loans: [Loan?],
  slot: Size,
) {
  require is_on_loan(old_space, old_loans) and differ_only_in(loans, old_loans, slot)
  require loan_in(old_loans, slot) is some(earlier)
    and loan_in(loans, slot) is some(loan)
    and loan.first_page == earlier.first_page
    and loan.shape.device_pages() == earlier.shape.device_pages()
    and every page: Size {
      if loan.covers(page) {
        loan.explains(slot, page, space.entry(page))
      } else {
        space.entry(page) == old_space.entry(page)
      }
    }

  claim is_on_loan(space, loans)
}

pub proof fn loan_fits(loans: [Loan?], pool: BouncePool, slot: Int) {
  require own_the_blocks(loans, pool)
  claim if loan_in(loans, slot) is some(loan) { loan.fits(pool) }
}

// A byte belongs to one loan, which is the one that has its page.
pub proof fn byte_is_in_one_loan(loans: [Loan?], pool: BouncePool, slot: Int, address: Int) {
  require are_apart(loans)
  claim if is_in_slot(loans, slot, address) {
    slot_of(loans, address) == slot
      and byte_at(loans, pool, address) == loan_in(loans, slot)?.byte_at(pool, address)
  }

  claim (byte_at(loans, pool, address) is not none)
    == is_in_slot(loans, slot_of(loans, address), address)
}

pub proof fn loan_has_its_bytes(loans: [Loan?], pool: BouncePool, slot: Int) {
  require are_apart(loans)
  claim if loan_in(loans, slot) is some(loan) {
    every address in loan.address()..loan.end() {
      byte_at(loans, pool, address) == loan.byte_at(pool, address)
    }
  }
}

// A loan can begin, change or end without disturbing the others, if it keeps to its own block.
pub proof fn one_loan_changes(
  old_loans: [Loan?],
  old_pool: BouncePool,
  loans: [Loan?],
  pool: BouncePool,
  slot: Int,
) {
  require own_the_blocks(old_loans, old_pool) and differ_only_in(loans, old_loans, slot)
  require pool.has_only_changed(old_pool, block_in(old_loans, slot), block_in(loans, slot))
  require if loan_in(loans, slot) is some(loan) { loan.fits(pool) }
  require are_apart(old_loans) and are_apart(loans)
  claim own_the_blocks(loans, pool)
  claim every address: i128 {
    byte_at(loans, pool, address)
      == if is_in_slot(loans, slot, address) {
        loan_in(loans, slot)?.byte_at(pool, address)
      } else if is_in_slot(old_loans, slot, address) {
        none
      } else {
        byte_at(old_loans, old_pool, address)
      }
  } by {
    was = slot_of(old_loans, address)
    now = slot_of(loans, address)
    byte_is_in_one_loan(loans, pool, slot, address)
    byte_is_in_one_loan(loans, pool, was, address)
    byte_is_in_one_loan(old_loans, old_pool, slot, address)
    byte_is_in_one_loan(old_loans, old_pool, was, address)
    byte_is_in_one_loan(old_loans, old_pool, now, address)
    if was != slot {
      other_loan_is_undisturbed(old_loans, old_pool, loans, pool, slot, was, address)
    }
  }

  unfold own_the_blocks(old_loans, old_pool)
  unfold own_the_blocks(loans, pool)
}

proof fn other_loan_is_undisturbed(
  old_loans: [Loan?],
  old_pool: BouncePool,
  loans: [Loan?],
  pool: BouncePool,
  slot: Int,
  other: Int,
  address: Int,
) {
  require own_the_blocks(old_loans, old_pool) and other != slot
  require pool.has_only_changed(old_pool, block_in(old_loans, slot), block_in(loans, slot))
  claim if loan_in(old_loans, other) is some(loan) {
    loan.byte_at(pool, address) == loan.byte_at(old_pool, address)
  }

  loan_fits(old_loans, old_pool, other)
  block = block_in(old_loans, other)
  prove block == no_block
      or (block != block_in(old_loans, slot) and block != block_in(loans, slot)) by {
    unfold own_the_blocks(old_loans, old_pool)
  }
}

// The page table says what the loans do.
pub proof fn table_follows_loans(
  space: AddressSpace,
  loans: [Loan?],
  direction: Direction,
  address: Int,
) {
  require is_on_loan(space, loans) and address >= 0

  spec slot = slot_of(loans, address)
  claim place_of(space, loans, direction, address)
    == if loan_in(loans, slot) is some(loan) and allows(loan.access, direction) {
      loan.place_at(slot, address)
    } else {
      :forbidden
    }

  page = address / page_size
  if loan_in(loans, slot) is some(loan) { prove loan.explains(slot, page, space.entry(page)) }
}

// An entry leads to nothing outside memory, the pool or the list of loans.
pub proof fn entry_is_in_bounds(
  space: AddressSpace,
  loans: [Loan?],
  pool: BouncePool,
  memory_size: Int,
  page: Size,
) {
  require is_on_loan(space, loans)
    and own_the_blocks(loans, pool)
    and are_within(loans, memory_size)

  spec entry = space.entry(page)
  claim if entry.is_in_place() { (entry.page() + 1) * page_size <= memory_size }
  claim if entry.is_bounced() { entry.bounced_end() <= pool.contents().size }

  slot = slot_of(loans, page * page_size)
  loan_fits(loans, pool, slot)
  if loan_in(loans, slot) is some(loan) {
    prove loan.explains(slot, page, entry)
    last = (entry.page() + 1) * page_size - 1
    prove not entry.is_in_place() or is_lent(loans, last, :read) or is_lent(loans, last, :write)
  }
}

// The page table allows what was lent, and leads to it.
pub proof fn place_is_lent_byte(
  space: AddressSpace,
  loans: [Loan?],
  pool: BouncePool,
  direction: Direction,
  address: Int,
) {
  require is_on_loan(space, loans) and own_the_blocks(loans, pool) and address >= 0

  spec place = place_of(space, loans, direction, address)
  spec byte = byte_at(loans, pool, address)
  claim permits(byte, direction) == (place is not :forbidden)
  claim if place is :in_memory(at) { lands_on(byte) == at }
  claim if place is :in_pool(at) and direction == :read {
    byte?.stand_in is some(:copied(value) | :written(value)) and value == pool.byte_at(at)
  }

  table_follows_loans(space, loans, direction, address)
  unfold byte_at(loans, pool, address)
}

pub proof fn allowed_is_permitted(
  space: AddressSpace,
  loans: [Loan?],
  pool: BouncePool,
  direction: Direction,
  start: u64,
  size: Int,
) {
  require is_on_loan(space, loans) and own_the_blocks(loans, pool)
  claim is_allowed(space, loans, direction, start, size)
    == are_permitted(loans, pool, direction, start, size)

  prove every address in start..start + size {
    permits(byte_at(loans, pool, address), direction)
      == (place_of(space, loans, direction, address) is not :forbidden)
  } by {
    place_is_lent_byte(space, loans, pool, direction, address)
  }
}

// A page of the table is vacant just when none of its addresses is mapped.
pub proof fn vacant_is_unmapped(
  space: AddressSpace,
  loans: [Loan?],
  pool: BouncePool,
  first: Size,
  end: Size,
) {
  require is_on_loan(space, loans)
  claim (every page in first..end { space.entry(page) == vacant })
    == every address in first * page_size..end * page_size { byte_at(loans, pool, address) is none }

  prove every page in first..end {
    space.entry(page) == vacant or any address in first * page_size..end * page_size {
      byte_at(loans, pool, address) is not none
    }
  } by {
    slot = slot_of(loans, page * page_size)
    if loan_in(loans, slot) is some(loan) {
      byte_is_in_one_loan(loans, pool, slot, max(loan.address(), page * page_size))
    }
  }
}
