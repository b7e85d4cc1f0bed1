// A mapping of one or two buffers that come to less than a page, such as a packet and its header.
// All of its bytes are bounced, and it needs no memory but its block of the pool.
import ./bounce { BouncePool }
import ./entry { Entry }
import ./memory { Buffer }
import ./translation { Access, Offset, Run, page_size }

// A buffer in half the room. It has bytes in at most two pages.
type Piece { page: u32 = 0, offset: Offset = 0, size: Offset = 0 }

fn Piece.of(buffer: Buffer) -> Piece {
  if buffer.size == 0 { return Piece {} }
  address = Size(buffer.address)
  Piece { page: u32(address / page_size), offset: u16(address % page_size), size: u16(buffer.size) }
}

fn Piece.address(self) -> Size { Int(@page) * page_size + @offset }

fn Piece.end(self) -> Size { @address() + @size }

inline fn Piece.each_page(self, visit: fn(Size)) {
  if @size > 0 { visit(@page) }
  if @offset + @size > page_size { visit(Int(@page) + 1) }
}

spec fn Piece.buffer(self) -> Buffer { Buffer { address: @address(), size: @size } }

// The first byte is at `start` in the device's first page, and its stand-in is at `block`.
pub type ShortLoan { block: Size, first: Piece, second: Piece, start: Offset }

pub fn is_short(buffers: [Buffer], size: Int) -> Bool { buffers.size <= 2 and size < page_size }

pub inline fn ShortLoan.new(buffers: [Buffer], start: Offset, edit pool: BouncePool) -> ShortLoan {
  first = Piece.of(buffers[0])
  second = if buffers.size > 1 { Piece.of(buffers[1]) } else { Piece {} }
  ShortLoan { block: pool.allocate(first.size + second.size), first, second, start }
}

pub spec fn ShortLoan.buffers(self) -> [Buffer] { [@first.buffer(), @second.buffer()] }

pub fn ShortLoan.size(self) -> Size { Int(@first.size) + @second.size }

pub fn ShortLoan.device_pages(self) -> Size { (@start + @size()).ceil_div(page_size) }

// Visits a page of memory once for each buffer that has a byte in it.
pub inline fn ShortLoan.each_page(self, visit: fn(Size)) {
  @first.each_page(visit)
  @second.each_page(visit)
}

// An entry that leads straight to the block, for the first or second of the device's pages.
pub inline fn ShortLoan.entry_at(self, access: Access, index: Size) -> Entry? {
  end = @start + @size()
  if index == 0 { return Entry.bounced(access, @start, end, @block) }
  Entry.bounced(access, 0, end - page_size, @block + page_size - @start)
}

// The bytes from a position on, counting from the start of the device's first page.
pub fn ShortLoan.run_from(self, position: Int) -> Run? {
  offset = position - @start
  if not 0 <= offset < @size() { return none }
  Run { is_bounced: true, at: @block + offset, size: @size() - offset }
}

pub inline fn ShortLoan.copy_in(self, memory: [u8], edit pool: BouncePool) {
  pool.fill(@block, memory[@first.address()..@first.end()])
  if @second.size > 0 {
    pool.fill(@block + @first.size, memory[@second.address()..@second.end()])
  }
}

pub inline fn ShortLoan.copy_back(self, edit memory: [u8], edit pool: BouncePool) {
  pool.collect(@block, edit memory[@first.address()..@first.end()])
  if @second.size > 0 {
    pool.collect(@block + @first.size, edit memory[@second.address()..@second.end()])
  }
}

pub inline fn ShortLoan.release(self, edit pool: BouncePool) { pool.release(@block, @size()) }
