// A mapping of any shape: whole pages wherever they fall, with bounced bytes between them.
import ./bounce { BouncePool, no_block }
import ./layout { Bounced, Plan, are_remnants, has_whole_pages_in_place, lay_out }
import ./memory {
  Buffer, addresses_of, are_joined, are_well_formed, have_byte, have_whole, join_neighbors,
  total_partial_size, total_size,
}
import ./translation { Offset, Run, Translation, page_size, place_in }

// The first byte is at `start` in the device's first page, and `translations` has an item for each
// of the device's pages.
pub type MixedLoan {
  pub readonly start: Offset,
  pub readonly size: Size,
  pub readonly buffers: List<Buffer>,
  pub readonly translations: List<Translation>,
  pub readonly bounced_size: Size,
  pub readonly bounce_pages: Size,
  bounced: List<Bounced>,
  pub readonly plan: ProofOnly<Plan>,
}
  // The device sees the buffers end to end, and each stand-in is copied to and from its own byte.
  claim @plan.homes == addresses_of(@buffers) and @plan.positions.size == @bounced_size
  claim @plan.start == @start and @plan.homes.size == @size
  claim are_well_formed(@buffers) and 0 <= @plan.block and Size.of(@plan.block_end()) is not none
  claim are_joined(@buffers)
  claim every buffer in @buffers { buffer.address + buffer.size <= Int.max_value() }
  claim 0 <= @plan.start < page_size and @plan.start < @plan.end()
  claim @translations.size == @plan.end().ceil_div(page_size)
  claim @plan.is_met_by(@translations) and @plan.is_copied_by(@bounced)
  claim every translation in @translations { translation.has_whole_lead() }
  claim has_whole_pages_in_place(@translations, @plan.start, @plan.homes, @plan.homes.size)

  // Only bytes of the buffers are copied, and none from a page that its buffer covers completely.
  claim are_remnants(@bounced, @buffers)

  // The device reaches no page of memory but those that a buffer covers completely.
  claim every translation in @translations {
    every page: Int {
      if translation.reaches(page) { have_whole(@buffers, page) }
    }
  }

pub spec fn MixedLoan.block(self) -> Int {
  if @bounced_size > 0 { @plan.block } else { no_block }
}

pub spec fn MixedLoan.fits(self, pool: BouncePool) -> Bool {
  pool.size_of(@block()) == @bounced_size
}

pub spec fn MixedLoan.is_inside(self, memory: [u8]) -> Bool {
  every at: Int { 0 <= at < memory.size or not have_byte(@buffers, at) }
}

// The address in memory of the byte whose stand-in is here in the pool.
pub spec fn MixedLoan.home_behind(self, stand_in: Int) -> Int {
  @plan.home_of(@plan.position_of(stand_in))
}

// Whether the device has written this value for this byte of memory.
pub spec fn MixedLoan.owes(self, pool: BouncePool, at: Int, value: u8) -> Bool {
  any stand_in in @plan.block..@plan.block_end() {
    @home_behind(stand_in) == at and pool.written_at(stand_in) == value
  }
}

// Whether the owner's bytes are in the stand-ins that come before `end` in the pool, apart from
// those that the device has written.
pub spec fn MixedLoan.is_copied_in(self, memory: [u8], pool: BouncePool, end: Int) -> Bool {
  every stand_in in @plan.block..end {
    pool.is_marked(stand_in) or memory.get(@home_behind(stand_in)) == pool.byte_at(stand_in)
  }
}

// Whether memory has gained what the device wrote to the stand-ins before `end`, and nothing that
// it didn't write.
pub spec fn MixedLoan.is_copied_back(
  self,
  pool: BouncePool,
  before: [u8],
  after: [u8],
  end: Int,
) -> Bool {
  after.size == before.size
    and (every at, value in after { value == before[at] or @owes(pool, at, value) })
    and every stand_in in @plan.block..end {
      if pool.is_marked(stand_in) {
        after.get(@home_behind(stand_in)) is some(value)
          and @owes(pool, @home_behind(stand_in), value)
      }
    }
}

pub fn MixedLoan.new(
  pieces: [Buffer],
  size: Size,
  start: Offset,
  edit pool: BouncePool,
) -> MixedLoan {
  proved require are_well_formed(pieces) and size == total_size(pieces) > 0
  require start < page_size
  claim every at: Int { have_byte(result.buffers, at) == have_byte(pieces, at) }
  claim result.translations.size == (start + total_size(pieces)).ceil_div(page_size)
  claim result.plan.start == start and result.plan.homes == addresses_of(pieces)
  claim result.bounced_size <= total_partial_size(pieces)
  claim result.fits(pool) and pool.has_no_marks(result.block())
  claim pool.has_only_changed(old pool, no_block, result.block())

  buffers = join_neighbors(pieces)
  proof memory.addresses_are_the_bytes(buffers)
  bounced_size = buffers.sum(buffer => buffer.bounced_size())
  prove bounced_size == total_partial_size(buffers)  // So the layout fills the block exactly.
  block = if bounced_size > 0 { pool.allocate(bounced_size) } else { 0 }
  layout = lay_out(buffers, start, block)
  MixedLoan {
    start,
    size,
    buffers,
    bounced_size,
    bounce_pages: layout.bounce_pages,
    translations: take layout.entries,
    bounced: take layout.bounced,
    plan: layout.plan,
  }
}

// The bytes from an offset in one of the device's pages on, counting pages from the loan's first.
pub fn MixedLoan.run_from(self, index: Int, offset: Size) -> Run? {
  proved require 0 <= index < @translations.size and offset < page_size
  claim never panics
  claim if result is some(run) and run.store is :memory {
    every at in run.at..run.at + run.size { have_byte(@buffers, at) }
  }

  translation = @translations[index]
  if not translation.start <= offset < translation.end { return none }
  prove place_in(@translations, index * page_size + offset) == translation.place_at(offset)
  translation.run_from(offset)
}

// Gives the device the owner's bytes, and keeps what it has written. It's quicker if the caller
// knows that there are no such writes to look for.
pub fn MixedLoan.copy_in(self, memory: [u8], edit pool: BouncePool, may_have_writes: Bool) {
  proved require @fits(pool) and @is_inside(memory)
  proved require may_have_writes or pool.has_no_marks(@block())
  claim never panics
  claim @fits(pool) and pool.has_only_changed(old pool, @block(), @block())
  claim every at: Int { pool.written_at(at) == (old pool).written_at(at) }
  claim @is_copied_in(memory, pool, @plan.block_end())

  for index, piece in @bounced {
    invariant @is_copied_in(memory, pool, @plan.edge(@bounced, index))
    invariant every at: Int {
      is_open = @plan.block <= at < @plan.block_end() and not (old pool).is_marked(at)
      pool.is_marked(at) == (old pool).is_marked(at)
        and (is_open or pool.byte_at(at) == (old pool).byte_at(at))
    }

    prove have_byte(@buffers, piece.address + piece.size - 1)
    bytes = memory[piece.address..piece.address + piece.size]
    if may_have_writes { pool.fill_unwritten(piece.at, bytes) } else { pool.fill(piece.at, bytes) }
  }
}

pub fn MixedLoan.copy_back(self, edit memory: [u8], edit pool: BouncePool) {
  proved require @fits(pool) and @is_inside(memory)
  claim never panics
  claim @fits(pool) and pool.has_only_changed(old pool, @block(), @block())
  claim pool.has_no_marks(@block())
  claim @is_copied_back(old pool, old memory, memory, @plan.block_end())
  claim every at in 0..memory.size { memory[at] == (old memory)[at] or have_byte(@buffers, at) }

  for index, piece in @bounced {
    spec done = @plan.edge(@bounced, index)

    invariant @is_copied_back(old pool, old memory, memory, done)

    invariant every at: Int {
      pool.is_marked(at) == ((old pool).is_marked(at) and not @plan.block <= at < done)
    }

    prove have_byte(@buffers, piece.address + piece.size - 1)
    pool.collect(piece.at, edit memory[piece.address..piece.address + piece.size])
  }
}

pub fn MixedLoan.release(self, edit pool: BouncePool) {
  proved require @fits(pool) and pool.has_no_marks(@block())
  claim pool.has_only_changed(old pool, @block(), no_block)

  if @bounced.first() is some(first) { pool.release(first.at, @bounced_size) }
}
