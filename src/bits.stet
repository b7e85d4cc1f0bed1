// A row of bits that's kept in words, lowest bit first, and copies that it picks the bytes for. The
// bounce pool has such a row, to mark the bytes that a device has written.

pub const word_size = 64

pub spec fn is_set(words: [u64], at: Int) -> Bool {
  at >= 0 and words.get(at / word_size) is some(word) and has_bit(word, at % word_size)
}

// Copies the bytes whose bits, counting from `at`, have this value. A run is copied by itself
// unless another starts soon after it, so no pattern of a device's writes makes many short copies.
// Returns where the last copy ended.
pub inline fn copy_where(words: [u64], at: Size, value: Bool, from: [u8], edit into: [u8]) -> Size {
  proved require from.size == into.size
    and (into.size == 0 or at + into.size <= (words.size - 1) * word_size)
  claim never panics
  claim every i, byte in into {
    byte == if is_set(words, at + i) == value { from[i] } else { (old into)[i] }
  }

  claim at <= result <= at + into.size
  claim every i in result..at + into.size { is_set(words, i) != value }

  if into.is_empty() { return at }
  end = at + into.size
  var start = skip_bits(words, at, end, not value), stop = at
  while start < end {
    invariant every i in stop..start { is_set(words, i) != value }
    invariant at <= stop <= start <= end and (start == end or is_set(words, start) == value)
    invariant every i, byte in into {
      is_copied = at + i < start and is_set(words, at + i) == value
      byte == if is_copied { from[i] } else { (old into)[i] }
    }

    stop = skip_bits(words, start, end, value)
    next = skip_bits(words, stop, end, not value)
    soon = min(start + word_size, end)
    if next < soon {
      chosen = matching_bits(words, start, value)
      blend_bytes(chosen, from[start - at..soon - at], edit into[start - at..soon - at])
      stop = soon
      start = skip_bits(words, stop, end, not value)
    } else {
      into[start - at..stop - at].copy_from(from[start - at..stop - at])
      start = next
    }
  }

  stop
}

// Copies the bytes whose bits are set in `chosen`, with no branch on those bits.
fn blend_bytes(chosen: u64, from: [u8], edit into: [u8]) {
  require from.size == into.size <= word_size
  claim never panics
  claim every i, byte in into {
    byte == if has_bit(chosen, i) { from[i] } else { (old into)[i] }
  }

  var done: Size = 0
  while done < into.size {
    invariant every i, byte in into {
      byte == if i < done and has_bit(chosen, i) { from[i] } else { (old into)[i] }
    }

    if done + 8 <= into.size {
      blend_eight(chosen >> done, from[done..done + 8], edit into[done..done + 8])
      done += 8
    } else {
      into[done] = u8(blend(into[done], from[done], ((chosen >> done) & 1) * 0xff))
      done += 1
    }
  }
}

// This works on a u64, since vector instructions were over ten times slower in a test's build.
inline fn blend_eight(chosen: u64, from: [u8], edit into: [u8]) {
  require from.size == into.size == 8
  claim every k, byte in into {
    byte == if has_bit(chosen, k) { from[k] } else { (old into)[k] }
  }

  // Byte k keeps just bit k, which the sum carries to its top, and the product then fills it with.
  spread = ((chosen & 0xff) * 0x0101_0101_0101_0101) & 0x8040_2010_0804_0201
  mask = (((spread + 0x7f7f_7f7f_7f7f_7f7f) >> 7) & 0x0101_0101_0101_0101) * 0xff
  into.store_le64(0, blend(into.load_le64(0), from.load_le64(0), mask))
}

// Says which of the word_size bits from `start` on have this value.
inline fn matching_bits(words: [u64], start: Size, value: Bool) -> u64 {
  require start / word_size + 1 < words.size
  claim every k in 0..word_size { has_bit(result, k) == (is_set(words, start + k) == value) }

  low = words[start / word_size] >> (start % word_size)

  // This shifts twice because no one shift can move a whole word out.
  high = words[start / word_size + 1] <<% 1 <<% (word_size - 1 - start % word_size)
  ~((low | high) ^ word_of(value))
}

// Sets up to a word's worth of bits, more quickly than `set_bits`. It has no branch on whether they
// cross into a second word, which can't be predicted, so there always has to be a word after them.
pub inline fn set_few_bits(edit words: [u64], start: Size, count: Size) {
  require 1 <= count <= word_size
  claim every i: Int {
    is_set(words, i) == (is_set(old words, i) or start <= i < start + count)
  }

  bits = u64.max_value() >> (word_size - count)
  words[start / word_size] |= bits <<% (start % word_size)
  words[start / word_size + 1] |= bits >> 1 >> (word_size - 1 - start % word_size)
}

// Gives the bits in start..end this value.
pub fn set_bits(edit words: [u64], start: Size, end: Size, value: Bool) {
  claim every i: Int {
    is_set(words, i) == if start <= i < end { value } else { is_set(old words, i) }
  }

  if start >= end { return }
  filled = word_of(value)
  first = start / word_size
  last = (end - 1) / word_size
  from_start = u64.max_value() <<% (start % word_size)
  up_to_end = u64.max_value() >> (word_size - 1 - (end - 1) % word_size)
  if first == last {
    words[first] = blend(words[first], filled, from_start & up_to_end)
  } else {
    words[first] = blend(words[first], filled, from_start)
    words[first + 1..last].fill(filled)
    words[last] = blend(words[last], filled, up_to_end)
  }
}

// Takes the bits that are set in `mask` from `other`, and the rest from `word`.
fn blend(word: u64, other: u64, mask: u64) -> u64 { (word & ~mask) | (other & mask) }

// The word whose bits all have this value.
inline fn word_of(value: Bool) -> u64 {
  if value { u64.max_value() } else { 0 }
}

// Returns the first position in start..end whose bit doesn't have this value, or else `end`.
pub fn skip_bits(words: [u64], start: Size, end: Size, value: Bool) -> Size {
  proved require start <= end <= words.size * word_size
  claim start <= result <= end
  claim every i in start..result { is_set(words, i) == value }
  claim result == end or is_set(words, result) != value

  var at = start
  while at < end {
    invariant start <= at and every i in start..min(at, end) { is_set(words, i) == value }

    differing = (words[at / word_size] ^ word_of(value)) >> (at % word_size)
    if differing != 0 { return min(at + differing.trailing_zeros(), end) }
    at += word_size - at % word_size
  }

  end
}
