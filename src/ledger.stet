// What's true of all of a device's loans together, and of its page table and bounce pool. It's only
// for proofs, so none of it is built.
import ./address_space { AddressSpace }
import ./bounce { BouncePool }
import ./entry { vacant }
import ./loan { Loan }
import ./translation { Direction, Place, allows, page_limit, page_size }

pub spec fn loan_in(loans: [Loan?], slot: Int) -> Loan? { loans.get(slot) else none }

pub spec fn differ_only_in(loans: [Loan?], before: [Loan?], slot: Int) -> Bool {
  loans.size >= before.size
    and every other, held in loans { other == slot or identical(held, loan_in(before, other)) }
}

// Whether a byte of memory is in a buffer that's on loan, for use in this direction.
pub spec fn is_lent(loans: [Loan?], at: Int, direction: Direction) -> Bool {
  any held in loans {
    held is some(loan) and allows(loan.access, direction) and loan.shape.has(at)
  }
}

pub spec fn have_same_terms(loans: [Loan?], before: [Loan?]) -> Bool {
  loans.size == before.size and every slot, held in loans {
    if held is some(loan) {
      before[slot] is some(earlier) and loan.has_same_terms(earlier)
    } else {
      before[slot] is none
    }
  }
}

// Whether some loan has this page of the device's addresses.
pub spec fn is_covered(loans: [Loan?], page: Int) -> Bool {
  any held in loans { held is some(loan) and loan.covers(page) }
}

// Whether each page of the device's addresses belongs to one loan at most.
pub spec fn are_apart(loans: [Loan?]) -> Bool {
  every slot, held in loans {
    every other_slot, other in loans {
      if slot != other_slot and held is some(a) and other is some(b) {
        every page: Size { not (a.covers(page) and b.covers(page)) }
      }
    }
  }
}

// Where one of the device's addresses leads, going by its page table and not by its cache.
pub spec fn place_of(
  space: AddressSpace,
  loans: [Loan?],
  direction: Direction,
  address: Int,
) -> Place {
  page = Size.of(address / page_size) else return :forbidden
  offset = address % page_size
  entry = space.entry(page)
  if not entry.allows(direction) { return :forbidden }
  if entry.is_in_place() { return :in_memory(entry.page() * page_size + offset) }
  if entry.is_bounced() { return entry.bounced_place(offset) }
  some(some(loan)) = loans.get(entry.slot()) else return :forbidden
  loan.place_at(entry.slot(), page, offset)
}

pub spec fn is_allowed(
  space: AddressSpace,
  loans: [Loan?],
  direction: Direction,
  address: Int,
  size: Int,
) -> Bool {
  every byte in address..address + size { place_of(space, loans, direction, byte) != :forbidden }
}

// Whether reading this address gives this value, from a bounce page or a byte that's lent for it.
pub spec fn reads_as(
  space: AddressSpace,
  loans: [Loan?],
  memory: [u8],
  pool: BouncePool,
  address: Int,
  value: u8,
) -> Bool {
  match place_of(space, loans, :read, address) {
    :in_memory(at) => is_lent(loans, at, :read) and memory.get(at) == value
    :in_pool(at) => pool.contents().get(at) == value
    :in_loan(_, _) | :forbidden => false
  }
}

// Whether the page table has just the loans' pages, and each entry leads where its loan says.
pub spec fn is_on_loan(space: AddressSpace, loans: [Loan?]) -> Bool {
  are_apart(loans)
    and (every page: Size { space.entry(page) == vacant or is_covered(loans, page) })
    and every slot, held in loans {
      if held is some(loan) {
        loan.first_page + loan.shape.device_pages() <= page_limit and every page: Size {
          if loan.covers(page) { loan.explains(slot, page, space.entry(page)) }
        }
      }
    }
}

// A new loan can take vacant pages.
pub proof fn adding_keeps_on_loan(
  old_space: AddressSpace,
  old_loans: [Loan?],
  space: AddressSpace,
  loans: [Loan?],
  slot: Size,
  loan: Loan,
) {
  require is_on_loan(old_space, old_loans) and loan_in(old_loans, slot) is none
  require differ_only_in(loans, old_loans, slot) and identical(loan_in(loans, slot), loan)
  require loan.first_page + loan.shape.device_pages() <= page_limit
  require every page: Size {
    if loan.covers(page) {
      old_space.entry(page) == vacant and loan.explains(slot, page, space.entry(page))
    } else {
      space.entry(page) == old_space.entry(page)
    }
  }

  claim is_on_loan(space, loans)

  prove every page: Size { not (loan.covers(page) and is_covered(old_loans, page)) }
  prove are_apart(loans)
  prove every page: Size { space.entry(page) == vacant or is_covered(loans, page) }
}
