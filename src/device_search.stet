// Finds a device's mappings by the memory that they have.
part of device

// Which of a device's live mappings a search looks at.
pub type Scope = live | recent

// The mappings in this scope that have a byte in this range of memory, in order of address.
pub fn Device.holders(self, range: Buffer, scope: Scope) -> List<Holding> {
  proved require range.is_within_limit()
  claim never panics
  claim are_in_order(result)
  claim every entry in result { @is_described_by(entry) and @lends(entry.mapping, range) }
  claim every mapping: Mapping {
    if @lends(mapping, range) and (scope == :live or @is_recent(mapping)) {
      is_listed(result, mapping)
    }
  }

  slots = match scope {
    :live => @live_slots.members()
    :recent => @live_slots.recent()
  }

  var found = List<Holding>()
  for index, slot in slots {
    invariant every entry in found {
      slots[..index].has(entry.mapping.slot)
        and @is_described_by(entry)
        and @lends(entry.mapping, range)
    }

    invariant every i in 0..found.size {
      every j in 0..i { found[i].mapping.address != found[j].mapping.address }
    }

    invariant every mapping: Mapping {
      if slots[..index].has(mapping.slot) and @lends(mapping, range) { is_listed(found, mapping) }
    }

    loan = @loans[slot] else panic("a live slot has a loan")
    if loan.shape.overlaps(range) { found.push(@holding(slot, loan)) }
  }

  found.sort_by(holding => holding.mapping.address)
  found
}

// The entry for the mapping with this tag, if it's live and has a byte in this range of memory.
pub fn Device.holder(self, tag: Tag, range: Buffer) -> Holding? {
  proved require range.is_within_limit()
  claim never panics
  claim if result is some(entry) { @is_described_by(entry) and @lends(entry.mapping, range) }
  claim every mapping: Mapping {
    if @lends(mapping, range) and Tag.of(mapping) == tag {
      result?.mapping.address == mapping.address
    }
  }

  some(some(loan)) = @loans.get(tag.slot) else return none
  if loan.serial != tag.serial or not loan.shape.overlaps(range) { return none }
  @holding(tag.slot, loan)
}

// Whether the device still has the loan that a tag of its own names.
pub fn Device.has_tagged(self, tag: Tag) -> Bool {
  @loans.get(tag.slot) is some(some(loan)) and loan.serial == tag.serial
}

fn Device.holding(self, slot: Size, loan: Loan) -> Holding {
  proved require identical(@loan_in(slot), loan)
  claim result.mapping.slot == slot and @is_described_by(result)

  proof ledger.loan_has_its_bytes(@loans, @pool, slot)
  (start, size) = loan.shape.extent()
  address = u64(loan.first_page) * page_size + start
  bounced_size = loan.shape.bounced_size()
  Holding {
    mapping: new_mapping(@id, address, size, bounced_size, slot, loan.serial),
    access: loan.access,
    buffers: loan.shape.buffers(),
  }
}

// The rest is for filing mappings in the index, which reclaim.stet explains.

pub fn Device.recent_tags(self) -> List<Tag> {
  claim never panics
  claim every tag: Tag {
    every at: Int {
      if @has_byte(tag, at) { @has_filed_byte(tag, at) or result.has(tag) }
    }
  }

  claim every tag in result { tag.device == @id.number and @loan_in(tag.slot) is not none }

  @live_slots.recent().map(slot => {
    loan = @loans[slot] else panic("a live slot has a loan")
    Tag { device: @id.number, slot, serial: loan.serial }
  })
}

pub fn Device.buffers_of(self, tag: Tag) -> List<Buffer> {
  proved require @loan_in(tag.slot) is not none and @is_within_limit()
  claim never panics
  claim every buffer in result { buffer.size > 0 and buffer.is_within_limit() }

  claim every at: Int {
    if @has_byte(tag, at) { have_byte(result, at) }
  }

  loan = @loans[tag.slot] else panic("a live slot has a loan")
  buffers = loan.shape.buffers()
  proof listed_buffers_have_its_bytes(loan.shape, buffers)
  prove not is_lent(@loans, max_memory_size, :read) and not is_lent(@loans, max_memory_size, :write)
  prove every buffer in buffers {
    buffer.address < max_memory_size and not buffer.has(max_memory_size)
  } by {
    prove have_byte(buffers, buffer.address) and loan.shape.has(buffer.address)
  }

  buffers
}

pub fn Device.mark_filed(edit self) {
  claim @differs_only_in_filing(old self) and not @has_recent_mappings()

  @live_slots.mark_filed()
}

// Whether a mapping was still recent when it ended, or had been filed with about this many buffers.
pub type Filing = recent | filed(Size)

// About how many buffers `Device.buffers_of` would give. It only decides when the index is swept.
inline fn buffer_count(shape: Shape) -> Size {
  claim never panics

  match shape {
    :short(_) => 2
    :aligned(pages) => count_runs(pages)
    :mixed(mixed) => mixed.buffers.size
  }
}

// This is `simd` only because that keeps it out of line. Otherwise its loop is compiled into
// `Device.unmap`, which seldom needs it and has to stay small to be fast.
simd fn count_runs(pages: [u32]) -> Size {
  claim never panics

  var joins = 0
  for i in 1..pages.size { joins += Int(pages[i - 1] +% 1 == pages[i]) }
  pages.size - joins
}
