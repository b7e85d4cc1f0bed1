// What a device keeps for each of its mappings, to find its bytes and to undo it.
part proofs/loan

import ./bounce { BouncePool, no_block }
import ./entry { Entry, vacant }
import ./lent_byte { LentByte, StandIn, after_write, lands_on, owes }
import ./memory {
  Buffer, Change, Memory, addresses_of, are_joined, are_well_formed, count_on, have_byte,
  have_whole, is_in_page, is_in_whole_page, counted_pages_have_bytes, join_neighbors, push_joined,
  total_partial_size, total_size,
}
import ./mixed_loan { MixedLoan }
import ./short_loan { ShortLoan }
import ./translation {
  Access, Direction, Offset, Place, Run, allows, page_limit, page_size, place_in,
}

// Any mapping could be `mixed`. The other two are the common shapes, which are cheaper. `aligned`
// lists a whole page of memory for each of the device's pages.
pub type Shape = short(ShortLoan) | aligned(List<u32>) | mixed(Box<MixedLoan>)

// It has the device's pages from `first_page` on.
pub data Loan { serial: Int, first_page: Size, access: Access, shape: Shape }

// The shape of a mapping that isn't short. The buffers have to be in memory, and to have `size`
// bytes between them, which can't be none.
pub fn long_shape_of(buffers: [Buffer], size: Size, start: Offset, edit pool: BouncePool) -> Shape {
  proved require are_well_formed(buffers) and size == total_size(buffers) > 0
  claim every at: Int { result.has(at) == have_byte(buffers, at) }
  claim result.device_pages() == (start + size).ceil_div(page_size)
  claim result.bounced_size() <= total_partial_size(buffers)
  claim result.start() == start and result.size() == size
  claim result.has_homes(addresses_of(buffers))
  claim result is not :short(_) and result.fits(pool) and pool.has_no_marks(result.block())
  claim pool.has_only_changed(old pool, no_block, result.block())

  proof memory.addresses_are_the_bytes(buffers)
  if start > 0
      or buffers.any(buffer => buffer.address % page_size != 0 or buffer.size % page_size != 0) {
    return :mixed(Box.of(MixedLoan.new(buffers, size, start, edit pool)))
  }

  :aligned(pages_of(buffers, size))
}

fn pages_of(buffers: [Buffer], size: Size) -> List<u32> {
  proved require are_well_formed(buffers) and size == total_size(buffers)
  proved require every buffer in buffers {
    buffer.address % page_size == 0 and buffer.size % page_size == 0
  }

  claim result.size * page_size == size
  claim every at: Int { have_page_with(result, at) == have_byte(buffers, at) }
  claim every offset in 0..size { addresses_of(buffers).get(offset) == byte_in(result, offset) }

  var pages = List<u32>()
  pages.reserve_exact(size / page_size)
  for index, buffer in buffers {
    invariant pages.size * page_size == total_size(buffers[..index])
    invariant addresses_of(buffers[..index]).size == pages.size * page_size
    invariant every offset, at in addresses_of(buffers[..index]) { at == byte_in(pages, offset) }

    first = buffer.address / page_size
    spec earlier = pages
    for page in first..buffer.end() / page_size {
      invariant pages.size == earlier.size + page - first
      invariant every i, each in pages {
        each == if i < earlier.size { earlier[i] } else { first + i - earlier.size }
      }

      invariant every at: Int {
        have_page_with(pages, at)
          == (have_byte(buffers[..index], at) or buffer.address <= at < page * page_size)
      }

      pages.push(u32(page))
    }
  }

  pages
}

// The address of a byte of these pages, when they're put end to end.
spec fn byte_in(pages: [u32], offset: Int) -> Int {
  (pages.get(offset / page_size) else 0) * page_size + offset % page_size
}

spec fn have_page_with(pages: [u32], at: Int) -> Bool {
  any page in pages { page * page_size <= at < (page + 1) * page_size }
}

// Whether a byte of memory is in one of the buffers.
pub spec fn Shape.has(self, at: Int) -> Bool {
  match self {
    :short(short) => short.has(at)
    :aligned(pages) => have_page_with(pages, at)
    :mixed(mixed) => have_byte(mixed.buffers, at)
  }
}

pub spec fn Shape.has_part_of(self, range: Buffer) -> Bool {
  any at in range.address..range.address + range.size { @has(at) }
}

pub spec fn Shape.is_inside(self, memory: [u8]) -> Bool {
  every at: Int { 0 <= at < memory.size or not @has(at) }
}

// Where the first byte is, in the device's first page.
pub spec fn Shape.start(self) -> Int {
  match self {
    :short(short) => short.start
    :aligned(_) => 0
    :mixed(mixed) => mixed.plan.start
  }
}

pub spec fn Shape.size(self) -> Int {
  match self {
    :short(short) => short.size()
    :aligned(pages) => pages.size * page_size
    :mixed(mixed) => mixed.plan.homes.size
  }
}

// The address in memory of the byte at an offset in the mapping.
pub spec fn Shape.home_of(self, offset: Int) -> Int {
  match self {
    :short(short) => short.home_of(offset)
    :aligned(pages) => byte_in(pages, offset)
    :mixed(mixed) => mixed.plan.home_of(mixed.plan.start + offset)
  }
}

// Whether its bytes stand for these addresses of memory, in order.
pub spec fn Shape.has_homes(self, homes: [Int]) -> Bool {
  homes.size == @size() and every offset, home in homes { home == @home_of(offset) }
}

// How many of the buffers have a byte in this page of memory.
pub spec fn Shape.count_on(self, page: Int) -> Int {
  match self {
    :short(short) => short.count_on(page)
    :aligned(pages) => pages.count(each => each == page)
    :mixed(mixed) => count_on(mixed.buffers, page)
  }
}

pub spec fn Shape.device_pages(self) -> Int {
  match self {
    :short(short) => short.device_pages()
    :aligned(pages) => pages.size
    :mixed(mixed) => mixed.translations.size
  }
}

// Whether the device can reach this page of memory without a bounce page.
pub spec fn Shape.reaches(self, page: Int) -> Bool {
  match self {
    :short(_) => false
    :aligned(pages) => any each in pages { each == page }
    :mixed(mixed) => have_whole(mixed.buffers, page)
  }
}

// Whether one of the device's pages, counting from the loan's first, is just this page of memory.
pub spec fn Shape.has_in_place(self, index: Int, page: Int) -> Bool {
  match self {
    :short(_) => false
    :aligned(pages) => pages.get(index) is some(found) and found == page
    :mixed(mixed) => mixed.translations.get(index) is some(found)
      and found.lead_end == page_size
      and found.lead_page == page
  }
}

// Where the stand-ins of its bounced bytes are in the pool.
pub spec fn Shape.block(self) -> Int {
  match self {
    :short(short) => short.block()
    :aligned(_) => no_block
    :mixed(mixed) => mixed.block()
  }
}

pub spec fn Shape.fits(self, pool: BouncePool) -> Bool {
  match self {
    :short(short) => short.fits(pool)
    :aligned(_) => true
    :mixed(mixed) => mixed.fits(pool)
  }
}

// Whether the pool has the loan's block, in a state that suits its access.
pub spec fn Loan.fits(self, pool: BouncePool) -> Bool {
  @shape.fits(pool)
    and (allows(@access, :write) or pool.has_no_marks(@shape.block()))
    and if allows(@access, :read) and @shape is :short(short) { short.is_marked() } else { true }
}

// The device's address for the first byte.
pub spec fn Loan.address(self) -> Int { @first_page * page_size + @shape.start() }

pub spec fn Loan.end(self) -> Int { @address() + @shape.size() }

// What one of the device's addresses stands for, if it's this loan's.
pub spec fn Loan.byte_at(self, pool: BouncePool, address: Int) -> LentByte? {
  if not @address() <= address < @end() { return none }
  offset = address - @address()
  stand_in = match @shape {
    :short(short) => @stand_in(short.written_at(pool, offset), pool.byte_at(short.block() + offset))
    :mixed(mixed) if place_in(mixed.translations, mixed.plan.start + offset) is :in_pool(at) =>
      @stand_in(pool.written_at(at), pool.byte_at(at))
    :aligned(_) | :mixed(_) => :in_place
  }

  LentByte { home: @shape.home_of(offset), access: @access, stand_in }
}

spec fn Loan.stand_in(self, written: u8?, held: u8) -> StandIn {
  if written is some(value) { return :written(value) }
  if allows(@access, :read) { :copied(held) } else { :blank }
}

// Whether the device has written these bytes to the loan's stand-ins, and the others are unchanged.
pub spec fn Loan.has_written(
  self,
  pool: BouncePool,
  earlier: Loan,
  old_pool: BouncePool,
  start: Int,
  bytes: [u8],
) -> Bool {
  @address() == earlier.address()
    and @end() == earlier.end()
    and (bytes.size == 0 or (@address() <= start and start + bytes.size <= @end()))
    and every address in @address()..@end() {
      was = earlier.byte_at(old_pool, address)
      if start <= address < start + bytes.size {
        lands_on(was) is none
          and @byte_at(pool, address) == after_write(was, bytes[address - start])
      } else {
        @byte_at(pool, address) == was
      }
    }
}

// Whether the device has written nothing that has yet to be copied back.
pub spec fn Loan.owes_nothing(self, pool: BouncePool) -> Bool {
  every address in @address()..@end() { @byte_at(pool, address)?.stand_in is not some(:written(_)) }
}

pub spec fn Loan.is_fresh(self, pool: BouncePool, memory: [u8]) -> Bool {
  every address in @address()..@end() {
    @byte_at(pool, address) is some(byte) and byte.is_fresh(memory)
  }
}

pub spec fn Loan.owes(self, pool: BouncePool, at: Int, value: u8) -> Bool {
  any address in @address()..@end() { owes(@byte_at(pool, address), at, value) }
}

// Whether memory has gained what the device wrote to the loan's stand-ins, and nothing else.
pub spec fn Loan.is_copied_back(self, pool: BouncePool, before: [u8], after: [u8]) -> Bool {
  after.size == before.size
    and (every at, value in after { value == before[at] or @owes(pool, at, value) })
    and every address in @address()..@end() {
      if @byte_at(pool, address) is some(byte) and byte.stand_in is :written(_) {
        after.get(byte.home) is some(value) and @owes(pool, byte.home, value)
      }
    }
}

// Whether the two lend the same buffers, at the same place and for the same uses.
pub spec fn Loan.has_same_terms(self, other: Loan) -> Bool {
  @serial == other.serial
    and @first_page == other.first_page
    and @access == other.access
    and @shape.has_same_terms(other.shape)
}

pub spec fn Shape.has_same_terms(self, other: Shape) -> Bool {
  if self is :short(short) and other is :short(others) {
    short.has_same_terms(others)
  } else {
    identical(self, other)
  }
}

// Where the first byte is in the device's first page, and how many bytes there are.
pub inline fn Shape.extent(self) -> (u64, Int) {
  claim result.0 == @start() and result.1 == @size()

  match self {
    :short(short) => (short.start, short.size())
    :aligned(pages) => (0, pages.size * page_size)
    :mixed(mixed) => (mixed.start, mixed.size)
  }
}

// Whether one of the buffers has a byte in this range of memory.
pub fn Shape.overlaps(self, range: Buffer) -> Bool {
  proved require range.address >= 0 and 0 <= range.size <= Int.max_value() - range.address
  claim never panics
  claim result == @has_part_of(range)

  match self {
    :short(short) => short.buffers().any(buffer => buffer.overlaps(range))
    :aligned(pages) => pages.any(page => whole_page(page).overlaps(range))
    :mixed(mixed) => mixed.buffers.any(buffer => buffer.overlaps(range))
  }
}

fn whole_page(page: u32) -> Buffer { Buffer { address: Int(page) * page_size, size: page_size } }

// The buffers in order, with the empty ones left out and neighbors joined.
pub fn Shape.buffers(self) -> List<Buffer> {
  claim are_joined(result) and are_well_formed(result) and @has_homes(addresses_of(result))

  match self {
    :short(short) => join_neighbors(short.buffers())
    :aligned(pages) => join_pages(pages)
    :mixed(mixed) => mixed.buffers
  }
}

// `join_neighbors` would need a buffer for every page first, which takes half as long again.
fn join_pages(pages: [u32]) -> List<Buffer> {
  claim are_joined(result) and addresses_of(result).size == pages.size * page_size
  claim every offset, at in addresses_of(result) { at == byte_in(pages, offset) }

  var buffers = List<Buffer>()
  for index, page in pages {
    invariant are_joined(buffers) and addresses_of(buffers).size == index * page_size
    invariant every offset, at in addresses_of(buffers) { at == byte_in(pages, offset) }

    spec earlier = addresses_of(buffers)
    buffer = whole_page(page)
    push_joined(edit buffers, buffer)
    prove addresses_of(buffers) == earlier + range_list(buffer.address, buffer.address + page_size)
  }

  buffers
}

pub inline fn Loan.end_page(self) -> Size {
  proved require @first_page + @shape.device_pages() <= page_limit
  claim never panics
  claim result == @first_page + @shape.device_pages()

  @first_page + match @shape {
    :short(short) => short.device_pages()
    :aligned(pages) => pages.size
    :mixed(mixed) => mixed.translations.size
  }
}

pub inline fn Shape.bounced_size(self) -> Size {
  match self {
    :short(short) => short.size()
    :aligned(_) => 0
    :mixed(mixed) => mixed.bounced_size
  }
}

pub inline fn Loan.bounce_pages(self) -> Size {
  match @shape {
    :short(short) => short.device_pages()
    :aligned(_) => 0
    :mixed(mixed) => mixed.bounce_pages
  }
}

// Counts the loan in each page of memory that it has a byte in.
pub inline fn Loan.count(self, edit memory: Memory, change: Change) {
  proved require @shape.is_inside(memory.bytes)
  proved require every page: Int { memory.can_count(page, change, @shape.count_on(page)) }
  claim memory.bytes == old memory.bytes
  claim every page: Int {
    memory.loans_on(page) == (old memory).loans_on(page) + change.step * @shape.count_on(page)
  }

  match @shape {
    :short(short) => short.count(edit memory, change)
    :aligned(pages) => memory.count_pages(pages, change)
    :mixed(mixed) => memory.count_buffers(mixed.buffers, change)
  }
}

// What the page table has for one of the loan's pages, counting from its first.
pub inline fn Loan.entry_at(self, slot: Size, index: Size) -> Entry {
  claim if index < @shape.device_pages() { @explains(slot, @first_page + index, result) }

  match @shape {
    :short(short) => short.entry_at(@access, slot, index)
    :aligned(pages) => Entry.in_place(@access, pages[index])
    :mixed(mixed) if mixed.translations[index].lead_end == page_size =>
      Entry.in_place(@access, mixed.translations[index].lead_page)
    :mixed(_) => Entry.via_loan(@access, slot)
  }
}

// Whether the loan has this page of the device's addresses.
pub spec fn Loan.covers(self, page: Int) -> Bool {
  @first_page <= page < @first_page + @shape.device_pages()
}

// Whether the loan in this slot accounts for an entry of the page table.
pub spec fn Loan.explains(self, slot: Int, page: Int, entry: Entry) -> Bool {
  index = page - @first_page
  @covers(page)
    and entry.grants(@access)
    and (not entry.is_in_place()
      or (@shape.reaches(entry.page()) and @shape.has_in_place(index, entry.page())))
    and (not entry.is_bounced() or (@shape is :short(short) and short.is_behind(entry, index)))
    and (not entry.is_via_loan() or entry.slot() == slot)
}

// Where one of the device's addresses leads, if it's this loan's.
pub spec fn Loan.place_at(self, slot: Int, address: Int) -> Place {
  position = address - @first_page * page_size
  match @shape {
    :short(short) => short.place_at(slot, position)
    :aligned(pages) if 0 <= position < pages.size * page_size =>
      :in_memory(pages[position / page_size] * page_size + position % page_size)
    :aligned(_) => :forbidden
    :mixed(mixed) => place_in(mixed.translations, position)
  }
}

// The bytes from an offset in one of the loan's pages on, unless that offset isn't mapped.
pub inline fn Loan.run_from(self, slot: Size, page: Size, offset: Size) -> Run? {
  proved require offset < page_size and @covers(page)
  claim never panics
  claim (result is none) == (@place_at(slot, page * page_size + offset) == :forbidden)
  claim if result is some(run) {
    run.size > 0 and every i in 0..min(run.size, page_size - offset) {
      @place_at(slot, page * page_size + offset + i) == run.place_at(i)
    }
  }

  claim if result is some(run) and run.store is :memory {
    every at in run.at..run.at + run.size { @shape.has(at) }
  }

  index = page - @first_page
  match @shape {
    :short(short) => short.run_from(slot, index * page_size + offset)
    :aligned(pages) => Run.in_page(pages[index], offset)
    :mixed(mixed) => mixed.run_from(index, offset)
  }
}

// Gives the device the owner's bytes, if it may read them.
pub inline fn Loan.copy_in(self, memory: [u8], edit pool: BouncePool) {
  proved require @fits(pool) and @owes_nothing(pool) and @shape.is_inside(memory)
  proved require pool.has_no_marks(@shape.block())
  claim @fits(pool) and pool.has_only_changed(old pool, @shape.block(), @shape.block())
  claim @is_fresh(pool, memory)

  if not allows(@access, :read) { return }
  match @shape {
    :short(short) => short.copy_in(memory, edit pool)
    :aligned(_) => {}
    :mixed(mixed) => mixed.copy_in(memory, edit pool, may_have_writes: false)
  }
}

// Gives the owner what the device has written since the last call.
pub inline fn Loan.copy_back(edit self, edit memory: [u8], edit pool: BouncePool) {
  proved require @fits(pool) and @shape.is_inside(memory)
  claim @has_same_terms(old self) and @shape.block() == (old @shape).block()
  claim @fits(pool) and pool.has_only_changed(old pool, @shape.block(), @shape.block())
  claim pool.has_no_marks(@shape.block()) and pool.contents() == (old pool).contents()
  claim (old self).is_copied_back(old pool, old memory, memory) and @owes_nothing(pool)
  claim every at in 0..memory.size {
    memory[at] == (old memory)[at] or (allows(@access, :write) and @shape.has(at))
  }

  if not allows(@access, :write) { return }
  match edit @shape {
    :short(short) => short.copy_back(edit memory, edit pool)
    :aligned(_) => {}
    :mixed(mixed) => mixed.copy_back(edit memory, edit pool)
  }

  proof shape_is_copied_back(old self, old pool, old memory, memory)
}

// The caller has to give the loan's pages new entries.
pub fn Loan.set_access(edit self, access: Access, edit memory: [u8], edit pool: BouncePool) {
  proved require @fits(pool) and @shape.is_inside(memory)
  claim never panics
  claim @access == access and @serial == old @serial and @first_page == old @first_page
  claim @shape.has_same_terms(old @shape)
  claim @fits(pool) and pool.has_only_changed(old pool, (old @shape).block(), @shape.block())
  claim every address in @address()..@end() {
    @byte_at(pool, address) is some(byte)
      and (old self).byte_at(old pool, address) is some(earlier)
      and byte.has_new_access(earlier, access, old memory)
  }

  claim if access == :read_only {
    (old self).is_copied_back(old pool, old memory, memory)
  } else {
    memory == old memory
  }

  // Nothing is copied in while a loan is write only, so its block may have another's old bytes.
  if allows(access, :read) and not allows(@access, :read) {
    match edit @shape {
      :short(short) => short.make_readable(memory, edit pool)
      :aligned(_) => {}
      :mixed(mixed) => mixed.copy_in(memory, edit pool, may_have_writes: true)
    }
  }

  // This comes second, since it clears the marks that keep the device's bytes from being filled in.
  if access == :read_only { @copy_back(edit memory, edit pool) }
  @access = access
}

pub inline fn Loan.release(self, edit pool: BouncePool) {
  proved require @fits(pool) and pool.has_no_marks(@shape.block())
  claim pool.has_only_changed(old pool, @shape.block(), no_block)

  match @shape {
    :short(short) => short.release(edit pool)
    :aligned(_) => {}
    :mixed(mixed) => mixed.release(edit pool)
  }
}
