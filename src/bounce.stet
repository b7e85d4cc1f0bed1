// The bounce pages of one device. They're outside the owner's memory, and a device never gets
// room that another has used.
//
// A device can't touch the unmapped part of a bounce page, so that part isn't stored. Each mapping
// has one block of the pool, which holds its bounced bytes end to end.
//
// The pool records which bytes the device has written, and only those are copied back. So a buffer
// that the device can't read needn't be copied in, nor its block cleared.
import ./bits { copy_where, is_set, set_bits, set_few_bits, skip_bits, word_size }

// Blocks come in multiples of `grain` up to `max_fine_size`, and then in powers of two. With more
// classes, a device that moved from one size to the next would strand more spare blocks.
const grain = 16
const max_fine_size = 256
const fine_classes = max_fine_size / grain

// Stands for the block of a loan that has none, in claims.
pub const no_block = -1

// What the proofs know of a block. `size` is what it was allocated for, or 0 while it's spare.
type Block { class: Size, size: Size }

// A position is an index into `bytes`, and `written` has a bit for each, and a word more. `spare`
// lists the released blocks of each class, and nothing from `end` on has been given out.
pub type BouncePool {
  bytes: List<u8> = [],
  written: List<u64> = [],
  spare: List<List<Size>> = [],
  end: Size = 0,
  blocks: ProofOnly<SpecMap<Int, Block>> = proof_only(SpecMap<Int, Block>()),
}
  claim @end == @bytes.size
  claim @end == 0 or @written.size > @end.ceil_div(word_size)
  claim every at, block in @blocks {
    0 <= at
      and at + room_in(block.class) <= @end
      and block.size <= room_in(block.class)
      and block.class < @spare.size
      and (block.size == 0 or class_of(block.size) == block.class)
  }

  // Blocks never overlap.
  claim every at, block in @blocks {
    every other, _ in @blocks { other <= at or at + room_in(block.class) <= other }
  }

  // A spare block isn't in use, and is listed once.
  claim every class, listed in @spare {
    every i, at in listed {
      @blocks.get(at) is some(block)
        and block.class == class
        and block.size == 0
        and every j in 0..i { listed[j] != at }
    }
  }

  // Marks of writing never outlast the block that they were made in.
  claim every at: Int {
    if @is_marked(at) { @is_in_use(at) }
  }

pub fn BouncePool.new() -> BouncePool {
  claim every block: Int { result.size_of(block) == 0 }

  BouncePool {}
}

pub spec fn BouncePool.contents(self) -> [u8] { @bytes }

pub spec fn BouncePool.byte_at(self, at: Int) -> u8 { @bytes.get(at) else 0 }

// Whether the device has written this byte since it was last collected.
pub spec fn BouncePool.is_marked(self, at: Int) -> Bool { is_set(@written, at) }

// What the device has written here since the byte was last collected.
pub spec fn BouncePool.written_at(self, at: Int) -> u8? {
  if @is_marked(at) { @byte_at(at) } else { none }
}

// What the block at this position was allocated for, or 0 if none is in use there.
pub spec fn BouncePool.size_of(self, block: Int) -> Int { @blocks.get(block)?.size else 0 }

pub spec fn BouncePool.is_in_use(self, at: Int) -> Bool {
  any block: Int { block <= at < block + @size_of(block) }
}

pub spec fn BouncePool.has_no_marks(self, block: Int) -> Bool {
  every at in block..block + @size_of(block) { not @is_marked(at) }
}

pub spec fn BouncePool.has_same_blocks(self, before: BouncePool) -> Bool {
  identical(@blocks, before.blocks)
}

// Whether all that has changed is one loan's block, which was at `was` and is `now`. If those
// differ, the first has been released and the second is newly allocated.
pub spec fn BouncePool.has_only_changed(self, before: BouncePool, was: Int, now: Int) -> Bool {
  (was == now or (@size_of(was) == 0 and before.size_of(now) == 0)) and every block: Int {
    if block != was and block != now {
      @size_of(block) == before.size_of(block) and every at in block..block + @size_of(block) {
        @byte_at(at) == before.byte_at(at) and @is_marked(at) == before.is_marked(at)
      }
    }
  }
}

// Whether all that has changed is that the device has written these bytes.
pub spec fn BouncePool.has_stored(self, before: BouncePool, at: Int, bytes: [u8]) -> Bool {
  @has_same_blocks(before) and every i: Int {
    is_stored = at <= i < at + bytes.size
    @is_marked(i) == (is_stored or before.is_marked(i))
      and @byte_at(i) == if is_stored { bytes[i - at] } else { before.byte_at(i) }
  }
}

spec fn room_in(class: Int) -> Int {
  opaque

  claim if class >= 0 { result > 0 }

  if class < fine_classes { return (class + 1) * grain }
  (2 * max_fine_size) << (class - fine_classes)
}

fn class_of(size: Size) -> Size {
  require size > 0
  claim size <= room_in(result)

  if size <= max_fine_size { return (size - 1) / grain }
  fine_classes + ((size - 1) / (2 * max_fine_size)).bit_width()
}

fn capacity_of(class: Size) -> Size {
  claim result == room_in(class)

  if class < fine_classes { return (class + 1) * grain }
  (2 * max_fine_size) << (class - fine_classes)
}

// Returns a block's position. The block may still hold what its last user left there, but none of
// that is marked as written.
pub inline fn BouncePool.allocate(edit self, size: Size) -> Size {
  claim @size_of(result) == size > 0 and @has_no_marks(result)
  claim @has_only_changed(old self, no_block, result)

  class = class_of(size)
  block = if edit @spare.get(class) is some(blocks) and blocks.pop() is some(spare) {
    spare
  } else {
    @add_block(class)
  }

  @blocks = proof_only(@blocks.with_entry(block, Block { class, size }))
  block
}

fn BouncePool.add_block(edit self, class: Size) -> Size {
  // Large blocks are quicker to copy if they start on one of the host's cache lines.
  block = if class < fine_classes { @end } else { @end.round_up(word_size) }
  @end = block + capacity_of(class)
  @bytes.grow_to(@end, 0)
  @written.grow_to(@end.ceil_div(word_size) + 1, 0)
  @spare.grow_to(class + 1, [])
  @blocks = proof_only(@blocks.with_entry(block, Block { class, size: 0 }))
  block
}

// Takes the size that the block was allocated for. Whatever the device wrote to the block has to
// be collected first.
pub inline fn BouncePool.release(edit self, block: Size, size: Size) {
  proved require @size_of(block) == size > 0 and @has_no_marks(block)
  claim @has_only_changed(old self, block, no_block)

  class = class_of(size)
  @spare[class].push(block)
  @blocks = proof_only(@blocks.with_entry(block, Block { class, size: 0 }))
}

// Stores the owner's bytes for the device to read.
pub fn BouncePool.fill(edit self, at: Size, bytes: [u8]) {
  require at + bytes.size <= @bytes.size
  claim @has_same_blocks(old self)
  claim every i: Int { @is_marked(i) == (old self).is_marked(i) }
  claim every i: Int {
    @byte_at(i) == if at <= i < at + bytes.size { bytes[i - at] } else { (old self).byte_at(i) }
  }

  @bytes[at..at + bytes.size].copy_from(bytes)
}

// The same, but it leaves the bytes that the device has written and that have yet to be collected.
pub fn BouncePool.fill_unwritten(edit self, at: Size, bytes: [u8]) {
  require at + bytes.size <= @bytes.size
  claim never panics
  claim @has_same_blocks(old self)
  claim every i: Int { @is_marked(i) == (old self).is_marked(i) }
  claim every i: Int {
    is_filled = at <= i < at + bytes.size and not (old self).is_marked(i)
    @byte_at(i) == if is_filled { bytes[i - at] } else { (old self).byte_at(i) }
  }

  _ = copy_where(@written, at, false, bytes, edit @bytes[at..at + bytes.size])
}

pub fn BouncePool.read(self, at: Size, edit into: [u8]) {
  require at + into.size <= @bytes.size
  claim never panics
  claim every i, byte in into { byte == @byte_at(at + i) }

  into.copy_from(@bytes[at..at + into.size])
}

// Stores the device's bytes for the owner to collect.
pub inline fn BouncePool.write(edit self, at: Size, bytes: [u8]) {
  require at + bytes.size <= @bytes.size
  proved require every i in at..at + bytes.size { @is_in_use(i) }
  claim @has_stored(old self, at, bytes)

  @fill(at, bytes)
  @mark(at, bytes.size)
}

// Records that the device has written these bytes.
pub inline fn BouncePool.mark(edit self, at: Size, size: Size) {
  proved require every i in at..at + size { @is_in_use(i) }
  claim @has_same_blocks(old self) and @contents() == (old self).contents()
  claim every i: Int {
    @is_marked(i) == ((old self).is_marked(i) or at <= i < at + size)
  }

  if 1 <= size <= word_size {
    set_few_bits(edit @written, at, size)
  } else {
    set_bits(edit @written, at, at + size, true)
  }
}

// Copies out the bytes that the device has written since they were last collected, and leaves the
// rest of `into` alone.
pub fn BouncePool.collect(edit self, at: Size, edit into: [u8]) {
  proved require at + into.size <= @contents().size
  claim never panics
  claim @has_same_blocks(old self) and @contents() == (old self).contents()
  claim every i: Int {
    @is_marked(i) == ((old self).is_marked(i) and not at <= i < at + into.size)
  }

  claim every i, byte in into {
    byte == if (old self).is_marked(at + i) { @byte_at(at + i) } else { (old into)[i] }
  }

  end = at + into.size
  start = skip_bits(@written, at, end, false)
  if start == end { return }
  stop = copy_where(@written, start, true, @bytes[start..end], edit into[start - at..])
  set_bits(edit @written, start, stop, false)
}
