// What one page of a device's addresses stands for.

pub const page_size = 4096

// The number of pages that 64-bit addresses can name.
pub const page_limit = 1 << 52

// A position in a page, or the page's end.
pub type Offset = u16 where it <= page_size

pub type Direction = read | write

// What a device may do with a mapping.
pub type Access = read_only | write_only | read_write

pub table allows(access: Access, direction: Direction) -> Bool {
  :read_only  | :write => false
  :write_only | :read  => false
  _           | _      => true
}

// One page of a mixed loan. Buffers are packed end to end, so a whole page of memory may straddle
// two of the device's pages. Each device page therefore has up to three parts, any of which can be
// empty:
//
//     0          lead_end                 tail_start         page_size
//     | the end of  | the bounce pool,       | the start of     |
//     | lead_page   | from bounce_at on      | tail_page        |
//
// An aligned page is all lead. Only the offsets in start..end are mapped.
pub data Translation {
  start: Offset = 0,
  end: Offset = 0,
  lead_end: Offset = 0,
  tail_start: Offset = page_size,
  lead_page: u32 = 0,
  tail_page: u32 = 0,
  bounce_at: Size = 0,
} where lead_end <= end

// Whether it leads to any byte of this page of memory.
pub spec fn Translation.reaches(self, page: Int) -> Bool {
  (@lead_end > 0 and @lead_page == page) or (@tail_start < page_size and @tail_page == page)
}

// Whether all of the lead is mapped, if there is one.
pub spec fn Translation.has_whole_lead(self) -> Bool { @lead_end == 0 or @start == 0 }

// The page of memory that an offset leads to, if it leads to one.
pub fn Translation.page_at(self, offset: Int) -> u32? {
  if offset < @lead_end { @lead_page } else if offset >= @tail_start { @tail_page } else { none }
}

// Where bytes are. `loan` holds the slot of a loan that has to see each write for itself.
pub type Store = memory | pool | loan(Size)

// Bytes that are consecutive for the device, and also in their store.
pub data Run { store: Store, at: Size, size: Int }

// The bytes from `offset` to the end of a page of memory.
pub fn Run.in_page(page: u32, offset: Size) -> Run {
  Run { store: :memory, at: Int(page) * page_size + offset, size: page_size - offset }
}

// The bytes from `offset` to the end of its part.
pub fn Translation.run_from(self, offset: Int) -> Run {
  require @start <= offset < @end
  claim if result.store is :memory {
    @reaches(result.at / page_size) and result.at % page_size + result.size <= page_size
  }

  if offset < @lead_end {
    size = @lead_end - offset
    Run { store: :memory, at: (Int(@lead_page) + 1) * page_size - size, size }
  } else if offset >= @tail_start {
    at = Int(@tail_page) * page_size + offset - @tail_start
    Run { store: :memory, at, size: @end - offset }
  } else {
    at = @bounce_at + offset - max(@start, @lead_end)
    Run { store: :pool, at, size: min(@tail_start, @end) - offset }
  }
}

// Where one byte is, for claims. `in_loan` holds a slot and an offset in that loan.
pub spec type Place = in_memory(Int) | in_pool(Int) | in_loan(Int, Int) | forbidden

// Where a run's byte is, counting from its first.
pub spec fn Run.place_at(self, index: Int) -> Place {
  match @store {
    :memory => :in_memory(@at + index)
    :pool => :in_pool(@at + index)
    :loan(slot) => :in_loan(slot, @at + index)
  }
}

pub spec fn Translation.place_at(self, offset: Int) -> Place {
  if not @start <= offset < @end {
    :forbidden
  } else if offset < @lead_end {
    :in_memory((@lead_page + 1) * page_size - @lead_end + offset)
  } else if offset >= @tail_start {
    :in_memory(@tail_page * page_size + offset - @tail_start)
  } else {
    :in_pool(@bounce_at + offset - max(@start, @lead_end))
  }
}

// Where a position leads, counting from the start of the first of these pages.
pub spec fn place_in(pages: [Translation], position: Int) -> Place {
  if position < 0 { return :forbidden }
  translation = pages.get(position / page_size) else return :forbidden
  translation.place_at(position % page_size)
}
