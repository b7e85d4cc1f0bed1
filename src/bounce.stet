// The bounce pages of one device. They're outside the owner's memory, and a device never gets a
// page that another has used.
//
// The pool records which bytes the device has written, and only those are copied back. So a buffer
// that the device can't read needn't be copied in, nor its bounce page cleared.
import ./translation { page_size }

const word_size = 64

// A position is an index into `bytes`, and `written` has a bit for each.
pub type BouncePool { bytes: List<u8> = [], written: List<u64> = [], free: List<u32> = [] }

pub fn BouncePool.new() -> BouncePool { BouncePool {} }

pub fn BouncePool.pages_in_use(self) -> Int { @bytes.size / page_size - @free.size }

pub spec fn BouncePool.contents(self) -> [u8] { @bytes }

// Returns a page's number. The page may still hold what its last user left there.
pub fn BouncePool.allocate(edit self) -> u32 {
  if @free.pop() is some(page) { return page }
  page = u32(@bytes.size / page_size)
  @bytes.grow_by(page_size, 0)
  @written.grow_by(page_size / word_size, 0)
  page
}

// Whatever the device wrote to the page has to be collected first.
pub fn BouncePool.release(edit self, page: u32) { @free.push(page) }

// Stores the owner's bytes for the device to read.
pub fn BouncePool.fill(edit self, at: Size, bytes: [u8]) {
  require at + bytes.size <= @bytes.size

  @bytes[at..at + bytes.size].copy_from(bytes)
}

pub fn BouncePool.read(self, at: Size, edit into: [u8]) {
  into.copy_from(@bytes[at..at + into.size])
}

// Stores the device's bytes for the owner to collect.
pub fn BouncePool.write(edit self, at: Size, bytes: [u8]) {
  require at + bytes.size <= @bytes.size

  @fill(at, bytes)
  set_bits(edit @written, at, at + bytes.size, u64.max_value())
}

// Copies out the bytes that the device has written since they were last collected, and leaves the
// rest of `into` alone.
pub fn BouncePool.collect(edit self, at: Size, edit into: [u8]) {
  end = at + into.size
  var start = skip_bits(@written, at, end, 0)
  while start < end {
    stop = skip_bits(@written, start, end, u64.max_value())
    @read(start, edit into[start - at..stop - at])
    set_bits(edit @written, start, stop, 0)
    start = skip_bits(@written, stop, end, 0)
  }
}

// Makes the bits in start..end match `pattern`, which is all ones or all zeros.
fn set_bits(edit words: [u64], start: Size, end: Size, pattern: u64) {
  if start >= end { return }
  first = start / word_size
  last = (end - 1) / word_size
  from_start = u64.max_value() <<% (start % word_size)
  up_to_end = u64.max_value() >> (word_size - 1 - (end - 1) % word_size)
  if first == last {
    words[first] = blend(words[first], pattern, from_start & up_to_end)
  } else {
    words[first] = blend(words[first], pattern, from_start)
    words[first + 1..last].fill(pattern)
    words[last] = blend(words[last], pattern, up_to_end)
  }
}

fn blend(word: u64, pattern: u64, mask: u64) -> u64 { (word & ~mask) | (pattern & mask) }

// Returns the first position in start..end whose bit differs from `pattern`, or else `end`.
fn skip_bits(words: [u64], start: Size, end: Size, pattern: u64) -> Size {
  var at = start
  while at < end {
    differing = (words[at / word_size] ^ pattern) >> (at % word_size)
    if differing != 0 { return min(at + differing.trailing_zeros(), end) }
    at += word_size - at % word_size
  }

  end
}
