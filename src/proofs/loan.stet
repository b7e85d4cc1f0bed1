// Lemmas about one loan.
part of loan

// Whatever its shape, a loan has its whole pages in place, and bounces the rest.
pub proof fn whole_pages_are_in_place(loan: Loan, pool: BouncePool, homes: [Int]) {
  require loan.shape.has_homes(homes)
  claim every address in loan.address()..loan.end() {
    (lands_on(loan.byte_at(pool, address)) is not none)
      == is_in_whole_page(homes, address - loan.address())
  }
}

// A loan is counted in just the pages of memory that its bytes are in.
pub proof fn count_follows_homes(shape: Shape, page: Int) {
  claim shape.count_on(page) >= 0
  claim (shape.count_on(page) > 0)
    == any offset in 0..shape.size() { is_in_page(shape.home_of(offset), page) }

  if shape is :short(short) {
    short_loan.count_follows_homes(short, page)
  } else if shape is :aligned(pages) {
    prove every index, each in pages { shape.home_of(index * page_size) == each * page_size }
  } else if shape is :mixed(mixed) {
    counted_pages_have_bytes(mixed.buffers, page)
  }
}

// No two of a loan's addresses share a stand-in, so storing some leaves the others alone.
pub proof fn block_is_written(
  loan: Loan,
  slot: Int,
  old_pool: BouncePool,
  pool: BouncePool,
  start: Int,
  at: Int,
  bytes: [u8],
) {
  require loan.fits(old_pool) and pool.has_stored(old_pool, at, bytes)
  require every address in start..start + bytes.size {
    loan.place_at(slot, address) == :in_pool(at + address - start)
  }

  claim loan.has_written(pool, loan, old_pool, start, bytes)

  if bytes.size > 0 {
    prove loan.place_at(slot, start) == :in_pool(at)
    prove loan.place_at(slot, start + bytes.size - 1) == :in_pool(at + bytes.size - 1)
    if loan.shape is :mixed(mixed) {
      prove every stand_in in at..at + bytes.size {
        mixed.plan.position_of(stand_in) == start + stand_in - at - loan.first_page * page_size
      } by {
        prove loan.place_at(slot, start + stand_in - at) == :in_pool(stand_in)
      }
    }
  }
}

// What the shapes say of copying back, in terms of the device's addresses.
pub proof fn shape_is_copied_back(loan: Loan, pool: BouncePool, before: [u8], after: [u8]) {
  require loan.fits(pool)
    and if allows(loan.access, :write) {
      match loan.shape {
        :short(short) => short.is_copied_back(pool, before, after)
        :aligned(_) => after == before
        :mixed(mixed) => mixed.is_copied_back(pool, before, after, mixed.plan.block_end())
      }
    } else {
      after == before
    }

  claim loan.is_copied_back(pool, before, after)

  if loan.shape is :mixed(mixed) {
    prove every at in mixed.plan.block..mixed.plan.block_end() {
      address = loan.first_page * page_size + mixed.plan.position_of(at)
      if pool.is_marked(at) {
        owes(loan.byte_at(pool, address), mixed.home_behind(at), pool.byte_at(at))
      }
    }
  }
}

// A loan's buffers have just the bytes that its addresses stand for.
pub proof fn buffers_have_the_homes(shape: Shape, at: Int) {
  claim shape.has(at) == any offset in 0..shape.size() { shape.home_of(offset) == at }

  if shape is :short(short) {
    short_loan.buffers_have_the_homes(short, at)
  } else if shape is :aligned(pages) {
    prove every index, page in pages {
      if is_in_page(at, page) {
        shape.home_of(index * page_size + at - page * page_size) == at
      }
    }
  } else if shape is :mixed(mixed) {
    memory.buffers_have_their_addresses(mixed.buffers, at)
  }
}

pub proof fn held_page_is_counted(shape: Shape, at: Int) {
  claim if shape.has(at) { shape.count_on(at.floor_div(page_size)) > 0 }

  buffers_have_the_homes(shape, at)
  count_follows_homes(shape, at.floor_div(page_size))
}

pub proof fn listed_buffers_have_its_bytes(shape: Shape, buffers: [Buffer]) {
  require are_joined(buffers) and shape.has_homes(addresses_of(buffers))
  require are_well_formed(buffers)
  claim every at: Int { have_byte(buffers, at) == shape.has(at) } by {
    buffers_have_the_homes(shape, at)
    memory.buffers_have_their_addresses(buffers, at)
  }
}
