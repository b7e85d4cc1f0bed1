// The simulated machine's memory, and which of its pages are on loan.
part proofs/memory

import ./translation { page_size }

// A Translation numbers pages in 32 bits, which is enough for 16 TiB.
pub type PageCount = Int where 0 <= it <= 1 << 32

pub const max_memory_size = page_size << 32

// A memory of up to this many bytes is claimed from the host all at once.
const max_eager_size = 2 << 30

// A run of bytes in memory.
pub data Buffer { address: Int, size: Int }

pub fn Buffer.end(self) -> Int { @address + @size }

// Whether the two have a byte in common.
pub fn Buffer.overlaps(self, other: Buffer) -> Bool {
  claim result == any at: Int { @has(at) and other.has(at) }

  spec first = max(@address, other.address)
  prove if first < min(@address + @size, other.address + other.size) {
    @has(first) and other.has(first)
  }

  max(@address, other.address) < min(@end(), other.end())
}

pub spec fn Buffer.has(self, address: Int) -> Bool { @address <= address < @address + @size }

pub spec fn Buffer.has_whole(self, page: Int) -> Bool {
  @address <= page * page_size and (page + 1) * page_size <= @address + @size
}

pub spec fn Buffer.is_inside(self, memory: [u8]) -> Bool {
  @address >= 0 and @size >= 0 and @address + @size <= memory.size
}

// Whether it's inside the largest memory that there can be, so that no sum with it overflows.
pub spec fn Buffer.is_within_limit(self) -> Bool {
  @address >= 0 and @size >= 0 and @address + @size <= max_memory_size
}

pub spec fn have_byte(buffers: [Buffer], address: Int) -> Bool {
  any buffer in buffers { buffer.has(address) }
}

pub spec fn have_whole(buffers: [Buffer], page: Int) -> Bool {
  any buffer in buffers { buffer.has_whole(page) }
}

// Whether a buffer has a byte in this page.
pub spec fn Buffer.touches(self, page: Int) -> Bool {
  @size > 0 and @address / page_size <= page < (@address + @size).ceil_div(page_size)
}

pub spec fn count_on(buffers: [Buffer], page: Int) -> Int {
  buffers.count(buffer => buffer.touches(page))
}

// How many of a buffer's bytes have to be bounced.
pub fn Buffer.bounced_size(self) -> Int {
  proved require @address >= 0 and @size >= 0
  claim result == @partial_size()

  @size - max(@end() / page_size - @address.ceil_div(page_size), 0) * page_size
}

// How many of a buffer's bytes are in pages that it doesn't cover completely.
pub spec fn Buffer.partial_size(self) -> Int {
  whole_pages = (@address + @size) / page_size - (@address + page_size - 1) / page_size
  @size - max(whole_pages, 0) * page_size
}

pub spec fn total_partial_size(buffers: [Buffer]) -> Int {
  buffers.sum(buffer => buffer.partial_size())
}

pub spec fn total_size(buffers: [Buffer]) -> Int { buffers.sum(buffer => buffer.size) }

// The address of each byte of the buffers, when they're put end to end.
pub spec fn addresses_of(buffers: [Buffer]) -> [Int] {
  buffers.flat_map(buffer => range_list(buffer.address, buffer.address + buffer.size))
}

pub spec fn is_in_page(at: Int, page: Int) -> Bool {
  page * page_size <= at < (page + 1) * page_size
}

// Whether the address at this offset comes in order with all the others of its page.
pub spec fn is_in_whole_page(addresses: [Int], offset: Int) -> Bool {
  opaque
  at = addresses.get(offset) else return false
  first = offset - at % page_size
  0 <= first
    and first + page_size <= addresses.size
    and every i in first..first + page_size { addresses[i] == at + i - offset }
}

// Whether each buffer has bytes, and none starts where the one before it ends.
pub spec fn are_joined(buffers: [Buffer]) -> Bool {
  every index, buffer in buffers {
    buffer.size > 0
      and (index == 0 or buffers[index - 1].address + buffers[index - 1].size != buffer.address)
  }
}

pub spec fn are_well_formed(buffers: [Buffer]) -> Bool {
  every buffer in buffers { buffer.address >= 0 and buffer.size >= 0 }
}

const max_count: u8 = 255

// For each page, the lent buffers that have a byte in it are counted in `counts`, which is small
// enough to stay near the processor. Those past max_count go in `excess`, which is seldom touched.
pub type Memory { pub bytes: List<u8>, counts: List<u8>, excess: List<Size> }
  where counts.size == excess.size
  claim every page, extra in @excess { extra == 0 or @counts[page] == max_count }

pub spec fn Memory.loans_on(self, page: Int) -> Int {
  if 0 <= page < @counts.size { @counts[page] + @excess[page] } else { 0 }
}

pub spec fn Memory.counts_every_page(self) -> Bool { @counts.size * page_size == @bytes.size }

pub fn Memory.new(pages: PageCount) -> Memory {
  Memory {
    bytes: zeros(pages * page_size),
    counts: List.filled(pages, u8(0)),
    excess: List.filled(pages, Size(0)),
  }
}

// Zeros that are written into reserved room get the host's huge pages, which make scattered
// transfers much faster. Those of `List.filled` get small pages, but cost nothing until they're
// used, so that a large machine takes only as much of its host as it touches.
fn zeros(size: Size) -> List<u8> {
  if size > max_eager_size { return List.filled(size, u8(0)) }
  var bytes = List<u8>()
  bytes.reserve_exact(size)
  bytes.grow_by(size, 0)
  bytes
}

pub fn Memory.contains(self, buffer: Buffer) -> Bool {
  0 <= buffer.address <= @bytes.size and 0 <= buffer.size <= @bytes.size - buffer.address
}

pub fn Memory.is_lent(self, page: Int) -> Bool {
  claim result == (@loans_on(page) > 0)

  @counts.get(page) is some(count) and count > 0
}

// Whether a range has a byte in any page that's lent.
pub fn Memory.has_lent_page_in(self, range: Buffer) -> Bool {
  proved require range.is_inside(@bytes) and @counts_every_page()
  claim never panics
  claim result == any page: Int { range.touches(page) and @loans_on(page) > 0 }

  if range.size <= 0 { return false }
  @counts[range.address / page_size..range.end().ceil_div(page_size)].any(count => count > 0)
}

// Whether a buffer is being lent or handed back, and what that adds to a count of loans.
pub table Change | step: Int {
  lend           | 1
  hand_back      | -1
}

// Whether this many loans of a page can be counted, without handing back one that was never lent.
pub spec fn Memory.can_count(self, page: Int, change: Change, loans: Int) -> Bool {
  change == :lend or loans <= @loans_on(page)
}

// Counts one buffer's loan in one page.
pub inline fn Memory.count(edit self, page: Size, change: Change) {
  proved require @can_count(page, change, 1)
  claim @bytes == old @bytes
  claim every other: Int {
    @loans_on(other) == (old self).loans_on(other) + if other == page { change.step } else { 0 }
  }

  match change {
    :lend if @counts[page] < max_count => @counts[page] += 1
    :lend => @excess[page] += 1
    :hand_back => @hand_back(page)
  }
}

inline fn Memory.hand_back(edit self, page: Size) {
  proved require @loans_on(page) > 0
  claim never panics
  claim @bytes == old @bytes
  claim every other: Int {
    @loans_on(other) == (old self).loans_on(other) - Int(other == page)
  }

  if @counts[page] == max_count and @excess[page] > 0 {
    @excess[page] -= 1
  } else {
    @counts[page] -= 1
  }
}

pub inline fn Memory.count_pages(edit self, pages: [u32], change: Change) {
  proved require every page: Int { @can_count(page, change, pages.count(each => each == page)) }
  claim @bytes == old @bytes
  claim every page: Int {
    @loans_on(page) == (old self).loans_on(page) + change.step * pages.count(each => each == page)
  }

  for index, page in pages {
    invariant every other: Int {
      @loans_on(other)
        == (old self).loans_on(other) + change.step * pages[..index].count(each => each == other)
    }

    prove pages[..index].count(each => each == page) < pages.count(each => each == page)
    prove change == :lend or @loans_on(page) > 0
    @count(page, change)
  }
}

pub inline fn Memory.count_buffers(edit self, buffers: [Buffer], change: Change) {
  proved require every at: Int { 0 <= at < @bytes.size or not have_byte(buffers, at) }
  proved require every page: Int { @can_count(page, change, count_on(buffers, page)) }
  claim @bytes == old @bytes
  claim every page: Int {
    @loans_on(page) == (old self).loans_on(page) + change.step * count_on(buffers, page)
  }

  for index, buffer in buffers {
    invariant @bytes == old @bytes
    invariant every page: Int {
      @loans_on(page) == (old self).loans_on(page) + change.step * count_on(buffers[..index], page)
    }

    prove every page: Int {
      if buffer.touches(page) { count_on(buffers[..index], page) < count_on(buffers, page) }
    }

    prove buffer.size <= 0 or have_byte(buffers, buffer.address)
    prove not have_byte(buffers, @bytes.size) and not buffer.has(@bytes.size)
    @count_buffer(buffer, change)
  }
}

inline fn Memory.count_buffer(edit self, buffer: Buffer, change: Change) {
  proved require buffer.size <= 0 or buffer.is_inside(@bytes)
  proved require every page: Int { not buffer.touches(page) or @can_count(page, change, 1) }
  claim @bytes == old @bytes
  claim every page: Int {
    @loans_on(page)
      == (old self).loans_on(page) + if buffer.touches(page) { change.step } else { 0 }
  }

  if buffer.size <= 0 { return }
  first = buffer.address / page_size
  for page in first..buffer.end().ceil_div(page_size) {
    invariant every other: Int {
      @loans_on(other)
        == (old self).loans_on(other) + if first <= other < page { change.step } else { 0 }
    }

    prove buffer.touches(page) and (change == :lend or @loans_on(page) > 0)
    @count(page, change)
  }
}

// Drops the empty buffers, and joins each of the others to the one before it if it starts where
// that one ends. A page that a driver lists in several consecutive pieces then counts as whole.
pub fn join_neighbors(buffers: [Buffer]) -> List<Buffer> {
  proved require are_well_formed(buffers)
  claim are_well_formed(result) and total_size(result) == total_size(buffers)
  claim every address: Int { have_byte(result, address) == have_byte(buffers, address) }
  claim addresses_of(result) == addresses_of(buffers)
  claim are_joined(result)
  claim total_partial_size(result) <= total_partial_size(buffers)

  var joined = List<Buffer>()
  joined.reserve(buffers.size)
  for index, buffer in buffers {
    invariant are_well_formed(joined) and total_size(joined) == total_size(buffers[..index])
    invariant addresses_of(joined) == addresses_of(buffers[..index]) and are_joined(joined)
    invariant total_partial_size(joined) <= total_partial_size(buffers[..index])

    if buffer.size == 0 { continue }
    push_joined(edit joined, buffer)
  }

  joined
}

// Adds a buffer to the list, or to the last one in it if it starts where that one ends.
pub inline fn push_joined(edit buffers: List<Buffer>, buffer: Buffer) {
  if edit buffers.last() is some(last) and last.end() == buffer.address {
    last.size += buffer.size
  } else {
    buffers.push(buffer)
  }
}
