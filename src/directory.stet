// Finds the index of a number, in a list that only grows. It's what a page table uses in place of
// a Map, since a lookup is a handful of instructions and reads only two small lists.

// The index of every number that hasn't been added.
pub const missing: u32 = 0

const min_buckets = 64

// Each bucket is a chain of indexes, newest first, that starts in `heads` and goes on in `links`.
pub type Directory { pub readonly numbers: List<Int>, links: List<u32>, heads: List<u32> }
  claim @numbers.size == @links.size >= 1 and @numbers[missing] == -1 and @heads.size >= min_buckets
  claim every index in 1..@numbers.size { @numbers[index] >= 0 }
  claim every index in 1..@numbers.size {
    every other in 1..index { @numbers[other] != @numbers[index] }
  }

  claim are_chained(@numbers, @links, @heads, @numbers.size)

// Whether the chains lead to each of the indexes below `end`, and to no others.
spec fn are_chained(numbers: [Int], links: [u32], heads: [u32], end: Int) -> Bool {
  (every bucket, head in heads {
    head == missing or (head < end and bucket_of(numbers[head], heads.size) == bucket)
  })
    and every index in 1..end {
      bucket = bucket_of(numbers[index], heads.size)
      link = links[index]
      index <= heads[bucket]
        and (link == missing or (link < index and bucket_of(numbers[link], heads.size) == bucket))
        and every other in link + 1..index { bucket_of(numbers[other], heads.size) != bucket }
    }
}

// This is Fibonacci hashing, which spreads most runs of evenly spaced numbers with few collisions.
// The worst spacings are large Fibonacci numbers.
fn bucket_of(number: Int, buckets: Size) -> Size {
  claim if buckets > 0 { result < buckets }

  Size((u64.wrap(number) *% 0x9e37_79b9_7f4a_7c15).mul_high(u64(buckets)))
}

pub fn Directory.new() -> Directory {
  claim result.numbers.size == 1

  Directory { numbers: [-1], links: [missing], heads: List.filled(min_buckets, missing) }
}

pub inline fn Directory.find(self, number: Size) -> u32 {
  claim result < @numbers.size
  claim if result == missing { not @numbers.has(number) } else { @numbers[result] == number }

  var index = @heads[bucket_of(number, @heads.size)]
  while @numbers[index] != number and index != missing {
    invariant index == missing
      or (index < @numbers.size
        and bucket_of(@numbers[index], @heads.size) == bucket_of(number, @heads.size))
    invariant every later in index + 1..@numbers.size { @numbers[later] != number }

    index = @links[index]
  }

  index
}

// Returns the number's index, which is the next one.
pub fn Directory.add(edit self, number: Size) -> u32 {
  proved require not @numbers.has(number)
  claim @numbers == old @numbers + [number] and result == (old @numbers).size

  if 2 * @numbers.size > @heads.size { @grow() }
  index = u32(@numbers.size)
  bucket = bucket_of(number, @heads.size)
  @numbers.push(number)
  @links.push(@heads[bucket])
  @heads[bucket] = index
  index
}

fn Directory.grow(edit self) {
  claim @numbers == old @numbers

  @heads = List.filled(2 * @heads.size, missing)
  for index in 1..@numbers.size {
    bucket = bucket_of(@numbers[index], @heads.size)
    @links[index] = @heads[bucket]
    @heads[bucket] = u32(index)
  }
}
