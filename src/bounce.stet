// The bounce pages of one device. They're outside the owner's memory, and a device never gets
// room that another has used.
//
// A device can't touch the unmapped part of a bounce page, so that part isn't stored. Each mapping
// has one block of the pool, which holds its bounced bytes end to end.
//
// The pool records which bytes the device has written, and only those are copied back. So a buffer
// that the device can't read needn't be copied in, nor its block cleared.

const word_size = 64

// Blocks come in multiples of `grain` up to `max_fine_size`, and then in powers of two. With more
// classes, a device that moved from one size to the next would strand more spare blocks.
const grain = 16
const max_fine_size = 256
const fine_classes = max_fine_size / grain

// Stands for the block of a loan that has none, in claims.
pub const no_block = -1

// What the proofs know of a block. `size` is what it was allocated for, or 0 while it's spare.
type Block { class: Size, size: Size }

// A position is an index into `bytes`, and `written` has a bit for each, and a word more. `spare`
// lists the released blocks of each class, and nothing from `end` on has been given out.
pub type BouncePool {
  bytes: List<u8> = [],
  written: List<u64> = [],
  spare: List<List<Size>> = [],
  end: Size = 0,
  blocks: ProofOnly<SpecMap<Int, Block>> = proof_only(SpecMap<Int, Block>()),
}
  claim @end == @bytes.size
  claim @end == 0 or @written.size > @end.ceil_div(word_size)
  claim every at, block in @blocks {
    0 <= at
      and at + room_in(block.class) <= @end
      and block.size <= room_in(block.class)
      and block.class < @spare.size
      and (block.size == 0 or class_of(block.size) == block.class)
  }

  // Blocks never overlap.
  claim every at, block in @blocks {
    every other, _ in @blocks { other <= at or at + room_in(block.class) <= other }
  }

  // A spare block isn't in use, and is listed once.
  claim every class, listed in @spare {
    every i, at in listed {
      @blocks.get(at) is some(block)
        and block.class == class
        and block.size == 0
        and every j in 0..i { listed[j] != at }
    }
  }

  // Marks of writing never outlast the block that they were made in.
  claim every at: Int {
    if @is_marked(at) { @is_in_use(at) }
  }

pub fn BouncePool.new() -> BouncePool {
  claim every block: Int { result.size_of(block) == 0 }

  BouncePool {}
}

pub spec fn BouncePool.contents(self) -> [u8] { @bytes }

pub spec fn BouncePool.byte_at(self, at: Int) -> u8 { @bytes.get(at) else 0 }

// Whether the device has written this byte since it was last collected.
pub spec fn BouncePool.is_marked(self, at: Int) -> Bool { is_set(@written, at) }

// What the device has written here since the byte was last collected.
pub spec fn BouncePool.written_at(self, at: Int) -> u8? {
  if @is_marked(at) { @byte_at(at) } else { none }
}

spec fn is_set(words: [u64], at: Int) -> Bool {
  at >= 0 and words.get(at / word_size) is some(word) and has_bit(word, at % word_size)
}

// What the block at this position was allocated for, or 0 if none is in use there.
pub spec fn BouncePool.size_of(self, block: Int) -> Int { @blocks.get(block)?.size else 0 }

pub spec fn BouncePool.is_in_use(self, at: Int) -> Bool {
  any block: Int { block <= at < block + @size_of(block) }
}

pub spec fn BouncePool.has_no_marks(self, block: Int) -> Bool {
  every at in block..block + @size_of(block) { not @is_marked(at) }
}

pub spec fn BouncePool.has_same_blocks(self, before: BouncePool) -> Bool {
  identical(@blocks, before.blocks)
}

// Whether all that has changed is one loan's block, which was at `was` and is `now`. If those
// differ, the first has been released and the second is newly allocated.
pub spec fn BouncePool.has_only_changed(self, before: BouncePool, was: Int, now: Int) -> Bool {
  (was == now or (@size_of(was) == 0 and before.size_of(now) == 0)) and every block: Int {
    if block != was and block != now {
      @size_of(block) == before.size_of(block) and every at in block..block + @size_of(block) {
        @byte_at(at) == before.byte_at(at) and @is_marked(at) == before.is_marked(at)
      }
    }
  }
}

// Whether all that has changed is that the device has written these bytes.
pub spec fn BouncePool.has_stored(self, before: BouncePool, at: Int, bytes: [u8]) -> Bool {
  @has_same_blocks(before) and every i: Int {
    is_stored = at <= i < at + bytes.size
    @is_marked(i) == (is_stored or before.is_marked(i))
      and @byte_at(i) == if is_stored { bytes[i - at] } else { before.byte_at(i) }
  }
}

spec fn room_in(class: Int) -> Int {
  opaque

  claim if class >= 0 { result > 0 }

  if class < fine_classes { return (class + 1) * grain }
  (2 * max_fine_size) << (class - fine_classes)
}

fn class_of(size: Size) -> Size {
  require size > 0
  claim size <= room_in(result)

  if size <= max_fine_size { return (size - 1) / grain }
  fine_classes + ((size - 1) / (2 * max_fine_size)).bit_width()
}

fn capacity_of(class: Size) -> Size {
  claim result == room_in(class)

  if class < fine_classes { return (class + 1) * grain }
  (2 * max_fine_size) << (class - fine_classes)
}

// Returns a block's position. The block may still hold what its last user left there, but none of
// that is marked as written.
pub inline fn BouncePool.allocate(edit self, size: Size) -> Size {
  claim @size_of(result) == size > 0 and @has_no_marks(result)
  claim @has_only_changed(old self, no_block, result)

  class = class_of(size)
  block = if edit @spare.get(class) is some(blocks) and blocks.pop() is some(spare) {
    spare
  } else {
    @add_block(class)
  }

  @blocks = proof_only(@blocks.with_entry(block, Block { class, size }))
  block
}

fn BouncePool.add_block(edit self, class: Size) -> Size {
  // Large blocks are quicker to copy if they start on one of the host's cache lines.
  block = if class < fine_classes { @end } else { @end.round_up(word_size) }
  @end = block + capacity_of(class)
  @bytes.grow_to(@end, 0)
  @written.grow_to(@end.ceil_div(word_size) + 1, 0)
  @spare.grow_to(class + 1, [])
  @blocks = proof_only(@blocks.with_entry(block, Block { class, size: 0 }))
  block
}

// Takes the size that the block was allocated for. Whatever the device wrote to the block has to
// be collected first.
pub inline fn BouncePool.release(edit self, block: Size, size: Size) {
  proved require @size_of(block) == size > 0 and @has_no_marks(block)
  claim @has_only_changed(old self, block, no_block)

  class = class_of(size)
  @spare[class].push(block)
  @blocks = proof_only(@blocks.with_entry(block, Block { class, size: 0 }))
}

// Stores the owner's bytes for the device to read.
pub fn BouncePool.fill(edit self, at: Size, bytes: [u8]) {
  require at + bytes.size <= @bytes.size
  claim @has_same_blocks(old self)
  claim every i: Int { @is_marked(i) == (old self).is_marked(i) }
  claim every i: Int {
    @byte_at(i) == if at <= i < at + bytes.size { bytes[i - at] } else { (old self).byte_at(i) }
  }

  @bytes[at..at + bytes.size].copy_from(bytes)
}

// The same, but it leaves the bytes that the device has written and that have yet to be collected.
pub fn BouncePool.fill_unwritten(edit self, at: Size, bytes: [u8]) {
  require at + bytes.size <= @bytes.size
  claim never panics
  claim @has_same_blocks(old self)
  claim every i: Int { @is_marked(i) == (old self).is_marked(i) }
  claim every i: Int {
    is_filled = at <= i < at + bytes.size and not (old self).is_marked(i)
    @byte_at(i) == if is_filled { bytes[i - at] } else { (old self).byte_at(i) }
  }

  _ = copy_where(@written, at, 0, bytes, edit @bytes[at..at + bytes.size])
}

pub fn BouncePool.read(self, at: Size, edit into: [u8]) {
  require at + into.size <= @bytes.size
  claim never panics
  claim every i, byte in into { byte == @byte_at(at + i) }

  into.copy_from(@bytes[at..at + into.size])
}

// Stores the device's bytes for the owner to collect.
pub inline fn BouncePool.write(edit self, at: Size, bytes: [u8]) {
  require at + bytes.size <= @bytes.size
  proved require every i in at..at + bytes.size { @is_in_use(i) }
  claim @has_stored(old self, at, bytes)

  @fill(at, bytes)
  @mark(at, bytes.size)
}

// Records that the device has written these bytes.
pub inline fn BouncePool.mark(edit self, at: Size, size: Size) {
  proved require every i in at..at + size { @is_in_use(i) }
  claim @has_same_blocks(old self) and @contents() == (old self).contents()
  claim every i: Int {
    @is_marked(i) == ((old self).is_marked(i) or at <= i < at + size)
  }

  if 1 <= size <= word_size {
    set_few_bits(edit @written, at, size)
  } else {
    set_bits(edit @written, at, at + size, u64.max_value())
  }
}

// Copies out the bytes that the device has written since they were last collected, and leaves the
// rest of `into` alone.
pub fn BouncePool.collect(edit self, at: Size, edit into: [u8]) {
  proved require at + into.size <= @contents().size
  claim never panics
  claim @has_same_blocks(old self) and @contents() == (old self).contents()
  claim every i: Int {
    @is_marked(i) == ((old self).is_marked(i) and not at <= i < at + into.size)
  }

  claim every i, byte in into {
    byte == if (old self).is_marked(at + i) { @byte_at(at + i) } else { (old into)[i] }
  }

  end = at + into.size
  start = skip_bits(@written, at, end, 0)
  if start == end { return }
  stop = copy_where(@written, start, u64.max_value(), @bytes[start..end], edit into[start - at..])
  set_bits(edit @written, start, stop, 0)
}

// Copies the bytes whose bits, counting from `at`, match `pattern`. A run is copied by itself
// unless another starts soon after it, so no pattern of a device's writes makes many short copies.
// Returns where the last copy ended.
inline fn copy_where(words: [u64], at: Size, pattern: u64, from: [u8], edit into: [u8]) -> Size {
  proved require from.size == into.size
    and (into.size == 0 or at + into.size <= (words.size - 1) * word_size)
  proved require pattern == 0 or pattern == u64.max_value()
  claim never panics
  claim every i, byte in into {
    byte == if is_set(words, at + i) == (pattern != 0) { from[i] } else { (old into)[i] }
  }

  claim at <= result <= at + into.size
  claim every i in result..at + into.size { is_set(words, i) != (pattern != 0) }

  if into.is_empty() { return at }
  end = at + into.size
  var start = skip_bits(words, at, end, ~pattern), stop = at
  while start < end {
    invariant every i in stop..start { is_set(words, i) != (pattern != 0) }
    invariant at <= stop <= start <= end
      and (start == end or is_set(words, start) == (pattern != 0))
    invariant every i, byte in into {
      is_copied = at + i < start and is_set(words, at + i) == (pattern != 0)
      byte == if is_copied { from[i] } else { (old into)[i] }
    }

    stop = skip_bits(words, start, end, pattern)
    next = skip_bits(words, stop, end, ~pattern)
    soon = min(start + word_size, end)
    if next < soon {
      chosen = matching_bits(words, start, pattern)
      blend_bytes(chosen, from[start - at..soon - at], edit into[start - at..soon - at])
      stop = soon
      start = skip_bits(words, stop, end, ~pattern)
    } else {
      into[start - at..stop - at].copy_from(from[start - at..stop - at])
      start = next
    }
  }

  stop
}

// Copies the bytes whose bits are set in `chosen`, with no branch on those bits.
fn blend_bytes(chosen: u64, from: [u8], edit into: [u8]) {
  require from.size == into.size <= word_size
  claim never panics
  claim every i, byte in into {
    byte == if has_bit(chosen, i) { from[i] } else { (old into)[i] }
  }

  var done: Size = 0
  while done < into.size {
    invariant every i, byte in into {
      byte == if i < done and has_bit(chosen, i) { from[i] } else { (old into)[i] }
    }

    if done + 8 <= into.size {
      blend_eight(chosen >> done, from[done..done + 8], edit into[done..done + 8])
      done += 8
    } else {
      into[done] = u8(blend(into[done], from[done], ((chosen >> done) & 1) * 0xff))
      done += 1
    }
  }
}

inline fn blend_eight(chosen: u64, from: [u8], edit into: [u8]) {
  require from.size == into.size == 8
  claim every k, byte in into {
    byte == if has_bit(chosen, k) { from[k] } else { (old into)[k] }
  }

  // Byte k keeps just bit k, which the sum carries to its top, and the product then fills it with.
  spread = ((chosen & 0xff) * 0x0101_0101_0101_0101) & 0x8040_2010_0804_0201
  mask = (((spread + 0x7f7f_7f7f_7f7f_7f7f) >> 7) & 0x0101_0101_0101_0101) * 0xff
  into.store_le64(0, blend(into.load_le64(0), from.load_le64(0), mask))
}

// Says which of the word_size bits from `start` on match `pattern`.
inline fn matching_bits(words: [u64], start: Size, pattern: u64) -> u64 {
  require start / word_size + 1 < words.size
  proved require pattern == 0 or pattern == u64.max_value()
  claim every k in 0..word_size {
    has_bit(result, k) == (is_set(words, start + k) == (pattern != 0))
  }

  low = words[start / word_size] >> (start % word_size)
  high = words[start / word_size + 1] <<% 1 <<% (word_size - 1 - start % word_size)
  ~((low | high) ^ pattern)
}

// This has no branch on whether the bits cross into a second word, which can't be predicted.
inline fn set_few_bits(edit words: [u64], start: Size, count: Size) {
  require 1 <= count <= word_size
  claim every i: Int {
    is_set(words, i) == (is_set(old words, i) or start <= i < start + count)
  }

  bits = u64.max_value() >> (word_size - count)
  words[start / word_size] |= bits <<% (start % word_size)
  words[start / word_size + 1] |= bits >> 1 >> (word_size - 1 - start % word_size)
}

// Makes the bits in start..end match `pattern`, which is all ones or all zeros.
fn set_bits(edit words: [u64], start: Size, end: Size, pattern: u64) {
  proved require pattern == 0 or pattern == u64.max_value()
  claim every i: Int {
    is_set(words, i) == if start <= i < end { pattern != 0 } else { is_set(old words, i) }
  }

  if start >= end { return }
  first = start / word_size
  last = (end - 1) / word_size
  from_start = u64.max_value() <<% (start % word_size)
  up_to_end = u64.max_value() >> (word_size - 1 - (end - 1) % word_size)
  if first == last {
    words[first] = blend(words[first], pattern, from_start & up_to_end)
  } else {
    words[first] = blend(words[first], pattern, from_start)
    words[first + 1..last].fill(pattern)
    words[last] = blend(words[last], pattern, up_to_end)
  }
}

fn blend(word: u64, pattern: u64, mask: u64) -> u64 { (word & ~mask) | (pattern & mask) }

// Returns the first position in start..end whose bit differs from `pattern`, or else `end`.
fn skip_bits(words: [u64], start: Size, end: Size, pattern: u64) -> Size {
  proved require start <= end <= words.size * word_size
  proved require pattern == 0 or pattern == u64.max_value()
  claim start <= result <= end
  claim every i in start..result { is_set(words, i) == (pattern != 0) }
  claim result == end or is_set(words, result) != (pattern != 0)

  var at = start
  while at < end {
    invariant start <= at and every i in start..min(at, end) { is_set(words, i) == (pattern != 0) }

    differing = (words[at / word_size] ^ pattern) >> (at % word_size)
    if differing != 0 { return min(at + differing.trailing_zeros(), end) }
    at += word_size - at % word_size
  }

  end
}
