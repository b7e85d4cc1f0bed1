// A mapping of one or two buffers that come to less than a page, such as a packet and its header.
// All of its bytes are bounced, and it needs no memory but its block of the pool.
part proofs/short_loan

import ./bounce { BouncePool, no_block }
import ./entry { Entry }
import ./memory {
  Buffer, Change, Memory, addresses_of, have_byte, is_in_page, total_partial_size, total_size,
}
import ./streaming
import ./translation { Access, Offset, Place, Run, page_size }

// A buffer in half the room. It has bytes in at most two pages.
type Piece { page: u32 = 0, offset: Offset = 0, size: Offset = 0 }
  claim @offset < page_size and @size < page_size and (@size > 0 or @address() == 0)

// Returns none unless the buffer is in memory, has a byte, and is smaller than a page.
inline fn Piece.of(buffer: Buffer, memory: Memory) -> Piece? {
  Buffer { address, size } = buffer
  if not (0 < size < page_size and 0 <= address <= memory.bytes.size - size) { return none }
  Piece { page: u32(address / page_size), offset: u16(address % page_size), size: u16(size) }
}

fn Piece.address(self) -> Size { Int(@page) * page_size + @offset }

fn Piece.end(self) -> Size { @address() + @size }

inline fn Piece.count(self, edit memory: Memory, change: Change) {
  proved require every page: Int {
    not @buffer().touches(page) or memory.can_count(page, change, 1)
  }

  if @size > 0 { memory.count(@page, change) }
  if @offset + @size > page_size { memory.count(Int(@page) + 1, change) }
}

inline fn Piece.prefetch(self, memory: [u8], start: Size, end: Size) {
  proved require start < page_size
  claim never panics

  streaming.prefetch(memory, @address() + start, @address() + min(end, @size))
}

spec fn Piece.buffer(self) -> Buffer { Buffer { address: @address(), size: @size } }

// How far a loan has got with its block of the pool. One that the device can read starts as
// `marked`, which means that the pool records what's written.
//
// One that it can only write starts as `unused`, and gets a block at the first write. That's likely
// to be one that was just released, and so is still in the host's cache. While the device fills it
// from the front, as it does a packet, it's enough to keep how many bytes it has `filled`. It moves
// on to `marked` if the device skips ahead, or is allowed to read.
type Stage = unused | filled(Size, Offset) | marked(Size)

// The first byte is at `start` in the device's first page.
pub type ShortLoan { first: Piece, second: Piece, pub readonly start: Offset, stage: Stage }
  claim @start < page_size and 0 < @first.size + @second.size < page_size
  claim @stage is :unused or Size.of(@block() + @size()) is not none

// Returns none for buffers of any other shape, including those that can't be mapped.
pub inline fn ShortLoan.of(buffers: [Buffer], start: Offset, memory: Memory) -> ShortLoan? {
  proved require start < page_size
  claim if result is not none {
    every buffer in buffers { buffer.is_inside(memory.bytes) }
  }

  claim if result is some(short) {
    short.is_unused() and short.start == start and short.is_inside(memory.bytes)
  }

  claim if result is some(short) {
    every offset in 0..short.size() { addresses_of(buffers).get(offset) == short.home_of(offset) }
  }

  claim if result is some(short) {
    short.size() == total_size(buffers) == total_partial_size(buffers) and short.size() > 0
  }

  claim if result is some(short) {
    every at: Int { short.has(at) == have_byte(buffers, at) }
  }

  if not 1 <= buffers.size <= 2 { return none }
  first = try Piece.of(buffers[0], memory)
  var second = Piece {}
  if buffers.size == 2 { second = try Piece.of(buffers[1], memory) }
  if first.size + second.size >= page_size { return none }
  ShortLoan { first, second, start, stage: :unused }
}

// Gets the block that a device needs before it can read.
pub inline fn ShortLoan.allocate(edit self, edit pool: BouncePool) {
  proved require @is_unused()
  claim @has_same_terms(old self)
  claim @is_marked() and @fits(pool) and pool.has_no_marks(@block())
  claim pool.has_only_changed(old pool, no_block, @block())

  @stage = :marked(pool.allocate(@size()))
}

// Asks the host for the owner's bytes that stand behind start..end of the mapping. They're seldom
// in its cache, and a copy that has to wait for them holds up all that comes after it.
pub inline fn ShortLoan.prefetch(self, memory: [u8], start: Size, end: Size) {
  proved require start < page_size
  claim never panics

  @first.prefetch(memory, start, end)
  if end > @first.size {
    @second.prefetch(memory, max(start - @first.size, 0), end - @first.size)
  }
}

pub spec fn ShortLoan.has(self, at: Int) -> Bool {
  @first.buffer().has(at) or @second.buffer().has(at)
}

pub spec fn ShortLoan.is_inside(self, memory: [u8]) -> Bool {
  every at: Int { 0 <= at < memory.size or not @has(at) }
}

// The address in memory of the byte at an offset in the mapping.
pub spec fn ShortLoan.home_of(self, offset: Int) -> Int {
  if offset < @first.size {
    @first.address() + offset
  } else {
    @second.address() + offset - @first.size
  }
}

// What the device has written at an offset, and has yet to be copied back.
pub spec fn ShortLoan.written_at(self, pool: BouncePool, offset: Int) -> u8? {
  match @stage {
    :unused => none
    :filled(block, filled) => if offset < filled { pool.byte_at(block + offset) } else { none }
    :marked(block) => pool.written_at(block + offset)
  }
}

// Whether the device has written these bytes at an offset, and no other stand-in has changed.
pub spec fn ShortLoan.has_written(
  self,
  pool: BouncePool,
  earlier: ShortLoan,
  old_pool: BouncePool,
  start: Int,
  bytes: [u8],
) -> Bool {
  start + bytes.size <= @size()
    and @fits(pool)
    and pool.has_only_changed(old_pool, earlier.block(), @block())
    and (not earlier.is_marked() or pool.has_stored(old_pool, @block() + start, bytes))
    and every offset in 0..@size() {
      @written_at(pool, offset)
        == if start <= offset < start + bytes.size {
          bytes[offset - start]
        } else {
          earlier.written_at(old_pool, offset)
        }
    }
}

// Whether the device has written this value for this byte of memory.
pub spec fn ShortLoan.owes(self, pool: BouncePool, at: Int, value: u8) -> Bool {
  any offset in 0..@size() {
    @home_of(offset) == at and @written_at(pool, offset) == value
  }
}

// Whether memory has gained what the device wrote, and nothing else.
pub spec fn ShortLoan.is_copied_back(self, pool: BouncePool, before: [u8], after: [u8]) -> Bool {
  after.size == before.size
    and (every at, value in after { value == before[at] or @owes(pool, at, value) })
    and every offset in 0..@size() {
      if @written_at(pool, offset) is not none {
        after.get(@home_of(offset)) is some(value) and @owes(pool, @home_of(offset), value)
      }
    }
}

pub spec fn ShortLoan.count_on(self, page: Int) -> Int {
  Int(@first.buffer().touches(page)) + Int(@second.buffer().touches(page))
}

// Whether the two differ only in their stages. Entries may lead straight to a block that's
// `marked`, so that stage is the last.
pub spec fn ShortLoan.has_same_terms(self, earlier: ShortLoan) -> Bool {
  @first == earlier.first
    and @second == earlier.second
    and @start == earlier.start
    and (earlier.stage is not :marked(_) or @stage == earlier.stage)
}

pub spec fn ShortLoan.block(self) -> Int {
  if @stage is :filled(block, _) | :marked(block) { block } else { no_block }
}

pub spec fn ShortLoan.is_unused(self) -> Bool { @stage is :unused }

pub spec fn ShortLoan.is_marked(self) -> Bool { @stage is :marked(_) }

// Whether the pool has the block that the loan's stage names.
pub spec fn ShortLoan.fits(self, pool: BouncePool) -> Bool {
  match @stage {
    :unused => true
    :filled(block, filled) => filled <= pool.size_of(block) == @size() and pool.has_no_marks(block)
    :marked(block) => pool.size_of(block) == @size()
  }
}

pub fn ShortLoan.size(self) -> Size { Int(@first.size) + @second.size }

// The second is empty if the loan has only one.
pub fn ShortLoan.buffers(self) -> [Buffer; 2] {
  claim every at: Int { have_byte(result, at) == @has(at) }
  claim addresses_of(result).size == @size()
  claim every offset, home in addresses_of(result) { home == @home_of(offset) }

  [
    Buffer { address: @first.address(), size: @first.size },
    Buffer { address: @second.address(), size: @second.size },
  ]
}

pub fn ShortLoan.has_two_pages(self) -> Bool { @start + @size() > page_size }

pub fn ShortLoan.device_pages(self) -> Size { 1 + Int(@has_two_pages()) }

pub inline fn ShortLoan.count(self, edit memory: Memory, change: Change) {
  proved require every page: Int { memory.can_count(page, change, @count_on(page)) }
  claim memory.bytes == old memory.bytes
  claim every page: Int {
    memory.loans_on(page) == (old memory).loans_on(page) + change.step * @count_on(page)
  }

  @first.count(edit memory, change)
  @second.count(edit memory, change)
}

// The entry for the first or second of the device's pages. It leads straight to the block if it
// can.
pub inline fn ShortLoan.entry_at(self, access: Access, slot: Size, index: Size) -> Entry {
  require index < @device_pages()
  claim never panics
  claim result.grants(access) and not result.is_in_place()
  claim if result.is_via_loan() { result.slot() == slot }
  claim if result.is_bounced() { @is_behind(result, index) }

  @direct_entry_at(access, index) else Entry.via_loan(access, slot)
}

// Whether a bounced entry for the first or second of the device's pages leads to the loan's block.
pub spec fn ShortLoan.is_behind(self, entry: Entry, index: Int) -> Bool {
  :marked(block) = @stage else return false
  end = @start + @size()
  if index == 0 { return entry.has_window(@start, end, block) }
  entry.has_window(0, end - page_size, block + page_size - @start)
}

inline fn ShortLoan.direct_entry_at(self, access: Access, index: Size) -> Entry? {
  :marked(block) = @stage else return none
  end = @start + @size()
  if index == 0 { return Entry.bounced(access, @start, end, block) }
  Entry.bounced(access, 0, end - page_size, block + page_size - @start)
}

pub spec fn ShortLoan.place_at(self, slot: Int, position: Int) -> Place {
  offset = position - @start
  if not 0 <= offset < @size() { return :forbidden }
  if @stage is :marked(block) { :in_pool(block + offset) } else { :in_loan(slot, offset) }
}

// The bytes from a position on, counting from the start of the device's first page.
pub inline fn ShortLoan.run_from(self, slot: Size, position: Int) -> Run? {
  offset = position - @start
  if not 0 <= offset < @size() { return none }
  size = @size() - offset
  if @stage is :marked(block) { return Run { store: :pool, at: block + offset, size } }
  Run { store: :loan(slot), at: offset, size }
}

// Stores the device's bytes, at an offset in the mapping.
pub inline fn ShortLoan.write(edit self, offset: Size, bytes: [u8], edit pool: BouncePool) {
  require offset + bytes.size <= @size()
  proved require @fits(pool)
  claim @has_same_terms(old self)
  claim @has_written(pool, old self, old pool, offset, bytes)

  (block, filled) = match @stage {
    :unused => (pool.allocate(@size()), u16(0))
    :filled(block, filled) => (block, filled)
    :marked(block) => return pool.write(block + offset, bytes)
  }

  // From here on, a new block is like any other that's being filled.
  prove every at in block..block + @size() { not pool.is_marked(at) and pool.is_in_use(at) }
  prove every i in 0..@size() {
    (old self).written_at(old pool, i) == if i < filled { pool.byte_at(block + i) } else { none }
  }

  if offset <= filled {
    @stage = :filled(block, max(filled, u16(offset + bytes.size)))
    pool.fill(block + offset, bytes)
  } else {
    @stage = :marked(block)
    pool.mark(block, filled)
    pool.write(block + offset, bytes)
  }
}

pub inline fn ShortLoan.copy_in(self, memory: [u8], edit pool: BouncePool) {
  proved require @fits(pool) and @is_marked() and @is_inside(memory)
  claim never panics
  claim @fits(pool) and pool.has_only_changed(old pool, @block(), @block())
  claim every at: Int { pool.is_marked(at) == (old pool).is_marked(at) }
  claim every offset in 0..@size() {
    memory.get(@home_of(offset)) == pool.byte_at(@block() + offset)
  }

  proof pieces_are_inside(self, memory)
  :marked(block) = @stage else panic("a loan is given a marked block before it can be read")
  pool.fill(block, memory[@first.address()..@first.end()])
  if @second.size > 0 {
    pool.fill(block + @first.size, memory[@second.address()..@second.end()])
  }
}

// Gets a loan ready to be read after it could only be written, and keeps what the device wrote.
pub fn ShortLoan.make_readable(edit self, memory: [u8], edit pool: BouncePool) {
  proved require @fits(pool) and @is_inside(memory)
  claim never panics
  claim @has_same_terms(old self) and @is_marked()
  claim @fits(pool) and pool.has_only_changed(old pool, (old self).block(), @block())
  claim every offset in 0..@size() {
    written = (old self).written_at(old pool, offset)
    @written_at(pool, offset) == written
      and (written is not none or memory.get(@home_of(offset)) == pool.byte_at(@block() + offset))
  }

  proof pieces_are_inside(self, memory)
  block = match @stage {
    :unused => pool.allocate(@size())
    :filled(block, filled) => {
      pool.mark(block, filled)
      block
    }
    :marked(block) => block
  }

  @stage = :marked(block)
  pool.fill_unwritten(block, memory[@first.address()..@first.end()])
  pool.fill_unwritten(block + @first.size, memory[@second.address()..@second.end()])
}

pub inline fn ShortLoan.copy_back(edit self, edit memory: [u8], edit pool: BouncePool) {
  proved require @fits(pool) and @is_inside(memory)
  claim never panics
  claim @has_same_terms(old self) and @block() == (old self).block()
  claim @fits(pool) and pool.has_only_changed(old pool, @block(), @block())
  claim pool.has_no_marks(@block())
  claim every at in 0..memory.size { memory[at] == (old memory)[at] or @has(at) }
  claim (old self).is_copied_back(old pool, old memory, memory)
  claim every offset in 0..@size() { @written_at(pool, offset) is none }

  proof pieces_are_inside(self, memory)
  match @stage {
    :unused => {}
    :filled(block, filled) => {
      in_first = min(filled, @first.size)
      pool.read(block, edit memory[@first.address()..@first.address() + in_first])
      if filled > in_first {
        pool.read(
          block + in_first,
          edit memory[@second.address()..@second.end()][..filled - in_first],
        )
      }

      @stage = :filled(block, 0)
    }
    :marked(block) => {
      pool.collect(block, edit memory[@first.address()..@first.end()])
      pool.collect(block + @first.size, edit memory[@second.address()..@second.end()])
    }
  }
}

pub inline fn ShortLoan.release(self, edit pool: BouncePool) {
  proved require @fits(pool) and pool.has_no_marks(@block())
  claim pool.has_only_changed(old pool, @block(), no_block)

  if @stage is :filled(block, _) | :marked(block) { pool.release(block, @size()) }
}
