// The bounce pages of one device. They're outside the owner's memory, and a device never gets
// room that another has used.
//
// A device can't touch the unmapped part of a bounce page, so that part isn't stored. Each mapping
// has one block of the pool, which holds its bounced bytes end to end.
//
// The pool records which bytes the device has written, and only those are copied back. So a buffer
// that the device can't read needn't be copied in, nor its block cleared.

const word_size = 64

// Blocks come in multiples of `grain` up to `max_fine_size`, and then in powers of two. With more
// classes, a device that moved from one size to the next would strand more spare blocks.
const grain = 16
const max_fine_size = 256
const fine_classes = max_fine_size / grain

// A position is an index into `bytes`, and `written` has a bit for each, and a word more. `spare`
// lists the released blocks of each class, and nothing from `end` on has been given out.
pub type BouncePool {
  bytes: List<u8> = [],
  written: List<u64> = [],
  spare: List<List<Size>> = [],
  end: Size = 0,
}

pub fn BouncePool.new() -> BouncePool { BouncePool {} }

pub spec fn BouncePool.contents(self) -> [u8] { @bytes }

pub spec fn BouncePool.byte_at(self, at: Int) -> u8 { @bytes.get(at) else 0 }

// Whether the device has written this byte since it was last collected.
pub spec fn BouncePool.is_marked(self, at: Int) -> Bool { is_set(@written, at) }

spec fn is_set(words: [u64], at: Int) -> Bool {
  at >= 0 and words.get(at / word_size) is some(word) and has_bit(word, at % word_size)
}

fn class_of(size: Size) -> Size {
  require size > 0

  if size <= max_fine_size { return (size - 1) / grain }
  fine_classes + ((size - 1) / (2 * max_fine_size)).bit_width()
}

fn capacity_of(class: Size) -> Size {
  if class < fine_classes { return (class + 1) * grain }
  (2 * max_fine_size) << (class - fine_classes)
}

// Returns a block's position. The block may still hold what its last user left there.
pub inline fn BouncePool.allocate(edit self, size: Size) -> Size {
  class = class_of(size)
  if edit @spare.get(class) is some(blocks) and blocks.pop() is some(block) { return block }
  @add_block(class)
}

fn BouncePool.add_block(edit self, class: Size) -> Size {
  // Large blocks are quicker to copy if they start on one of the host's cache lines.
  block = if class < fine_classes { @end } else { @end.round_up(word_size) }
  @end = block + capacity_of(class)
  @bytes.grow_to(@end, 0)
  @written.grow_to(@end.ceil_div(word_size) + 1, 0)
  @spare.grow_to(class + 1, [])
  block
}

// Takes the size that the block was allocated for. Whatever the device wrote to the block has to
// be collected first.
pub inline fn BouncePool.release(edit self, block: Size, size: Size) {
  @spare[class_of(size)].push(block)
}

// Stores the owner's bytes for the device to read.
pub fn BouncePool.fill(edit self, at: Size, bytes: [u8]) {
  require at + bytes.size <= @bytes.size
  claim every i: Int { @is_marked(i) == (old self).is_marked(i) }
  claim every i: Int {
    @byte_at(i) == if at <= i < at + bytes.size { bytes[i - at] } else { (old self).byte_at(i) }
  }

  @bytes[at..at + bytes.size].copy_from(bytes)
}

pub fn BouncePool.read(self, at: Size, edit into: [u8]) {
  claim at + into.size <= @contents().size
  claim every i, byte in into { byte == @byte_at(at + i) }

  into.copy_from(@bytes[at..at + into.size])
}

// Stores the device's bytes for the owner to collect.
pub inline fn BouncePool.write(edit self, at: Size, bytes: [u8]) {
  require at + bytes.size <= @bytes.size
  claim every i: Int {
    @is_marked(i) == ((old self).is_marked(i) or at <= i < at + bytes.size)
  }

  claim every i: Int {
    @byte_at(i) == if at <= i < at + bytes.size { bytes[i - at] } else { (old self).byte_at(i) }
  }

  @fill(at, bytes)
  @mark(at, bytes.size)
}

// Records that the device has written these bytes.
pub inline fn BouncePool.mark(edit self, at: Size, size: Size) {
  claim @contents() == (old self).contents()
  claim every i: Int {
    @is_marked(i) == ((old self).is_marked(i) or at <= i < at + size)
  }

  if 1 <= size <= word_size {
    set_few_bits(edit @written, at, size)
  } else {
    set_bits(edit @written, at, at + size, u64.max_value())
  }
}

// Copies out the bytes that the device has written since they were last collected, and leaves the
// rest of `into` alone.
pub fn BouncePool.collect(edit self, at: Size, edit into: [u8]) {
  claim @contents() == (old self).contents()
  claim every i: Int {
    @is_marked(i) == ((old self).is_marked(i) and not at <= i < at + into.size)
  }

  claim every i, byte in into {
    byte == if (old self).is_marked(at + i) { @byte_at(at + i) } else { (old into)[i] }
  }

  end = at + into.size
  var start = skip_bits(@written, at, end, 0)
  while start < end {
    invariant at <= start <= end and @bytes == old @bytes
    invariant every i: Int {
      @is_marked(i) == ((old self).is_marked(i) and not at <= i < start)
    }

    invariant every i, byte in into {
      is_collected = at + i < start and (old self).is_marked(at + i)
      byte == if is_collected { @byte_at(at + i) } else { (old into)[i] }
    }

    stop = skip_bits(@written, start, end, u64.max_value())
    @read(start, edit into[start - at..stop - at])
    set_bits(edit @written, start, stop, 0)
    start = skip_bits(@written, stop, end, 0)
  }
}

// This has no branch on whether the bits cross into a second word, which can't be predicted.
inline fn set_few_bits(edit words: [u64], start: Size, count: Size) {
  require 1 <= count <= word_size
  claim every i: Int {
    is_set(words, i) == (is_set(old words, i) or start <= i < start + count)
  }

  bits = u64.max_value() >> (word_size - count)
  words[start / word_size] |= bits <<% (start % word_size)
  words[start / word_size + 1] |= bits >> 1 >> (word_size - 1 - start % word_size)
}

// Makes the bits in start..end match `pattern`, which is all ones or all zeros.
fn set_bits(edit words: [u64], start: Size, end: Size, pattern: u64) {
  proved require pattern == 0 or pattern == u64.max_value()
  claim every i: Int {
    is_set(words, i) == if start <= i < end { pattern != 0 } else { is_set(old words, i) }
  }

  if start >= end { return }
  first = start / word_size
  last = (end - 1) / word_size
  from_start = u64.max_value() <<% (start % word_size)
  up_to_end = u64.max_value() >> (word_size - 1 - (end - 1) % word_size)
  if first == last {
    words[first] = blend(words[first], pattern, from_start & up_to_end)
  } else {
    words[first] = blend(words[first], pattern, from_start)
    words[first + 1..last].fill(pattern)
    words[last] = blend(words[last], pattern, up_to_end)
  }
}

fn blend(word: u64, pattern: u64, mask: u64) -> u64 { (word & ~mask) | (pattern & mask) }

// Returns the first position in start..end whose bit differs from `pattern`, or else `end`.
fn skip_bits(words: [u64], start: Size, end: Size, pattern: u64) -> Size {
  proved require start <= end and (pattern == 0 or pattern == u64.max_value())
  claim start <= result <= end
  claim every i in start..result { is_set(words, i) == (pattern != 0) }
  claim result == end or is_set(words, result) != (pattern != 0)

  var at = start
  while at < end {
    invariant start <= at and every i in start..min(at, end) { is_set(words, i) == (pattern != 0) }

    differing = (words[at / word_size] ^ pattern) >> (at % word_size)
    if differing != 0 { return min(at + differing.trailing_zeros(), end) }
    at += word_size - at % word_size
  }

  end
}
