// One device's page table. A hashed directory leads to leaves of entries, so a mapping can go
// anywhere in a 64-bit space, and a long one needs only one lookup for each leaf.
//
// A leaf that empties stays where it is, since drivers tend to use the same addresses again. The
// empty ones are swept away whenever the number of leaves has doubled.
import ./directory { Directory, missing }
import ./entry { Entry, vacant }

const leaf_size = 64

// A table with fewer leaves isn't worth sweeping.
const min_sweep_size = 8

// `leaves[i]` has the pages from `index.numbers[i] * leaf_size` on. The first leaf stands for all
// those that the table doesn't have.
pub type PageTable { index: Directory, leaves: List<[Entry; leaf_size]>, sweep_size: Size }
  claim @leaves.size == @index.numbers.size
  claim every entry in @leaves[missing] { entry == vacant }

pub fn PageTable.new() -> PageTable {
  claim every page: Size { result.at(page) == vacant }

  PageTable { index: Directory.new(), leaves: [[vacant; leaf_size]], sweep_size: min_sweep_size }
}

inline fn PageTable.leaf_of(self, page: Size) -> u32 {
  claim @is_leaf_of(result, page)

  @index.find(page / leaf_size)
}

spec fn PageTable.is_leaf_of(self, leaf: Int, page: Int) -> Bool {
  0 <= leaf < @leaves.size
    and (if leaf == missing {
      not @index.numbers.has(page / leaf_size)
    } else {
      @index.numbers[leaf] == page / leaf_size
    })
    and every other: Size {
      if other / leaf_size == page / leaf_size { @at(other) == @leaves[leaf][other % leaf_size] }
    }
}

// What the table has for a page, without going by the directory's hashing.
pub spec fn PageTable.at(self, page: Int) -> Entry { entry_in(@index.numbers, @leaves, page) }

spec fn entry_in(numbers: [Int], leaves: [[Entry; leaf_size]], page: Int) -> Entry {
  if page < 0 { return vacant }
  leaf = numbers.find(page / leaf_size) else return vacant
  entries = leaves.get(leaf) else return vacant
  entries[page % leaf_size]
}

pub inline fn PageTable.get(self, page: Size) -> Entry {
  claim result == @at(page)

  @leaves[@leaf_of(page)][page % leaf_size]
}

// Whether none of the pages in first..end has an entry.
pub fn PageTable.is_vacant(self, first: Size, end: Size) -> Bool {
  claim result == every page in first..end { @at(page) == vacant }

  var page = first
  while page < end {
    invariant first <= page and every done in first..min(page, end) { @at(done) == vacant }

    count = pages_in_leaf(page, end)
    at = page % leaf_size
    leaf = @leaf_of(page)
    prove every i, entry in @leaves[leaf][at..at + count] { entry == @at(page + i) }
    if not are_vacant(@leaves[leaf][at..at + count]) { return false }
    page += count
  }

  true
}

// Gives an entry to each of the pages in first..end, by its index in that range.
pub fn PageTable.insert(edit self, first: Size, end: Size, entry_at: pure fn(Size) -> Entry) {
  claim every other: Size {
    @at(other) == if first <= other < end { entry_at(other - first) } else { (old self).at(other) }
  }

  var page = first
  while page < end {
    count = pages_in_leaf(page, end)
    at = page % leaf_size
    leaf = @leaf_to_fill(page)
    for i, edit entry in @leaves[leaf][at..at + count] { entry = entry_at(page - first + i) }
    page += count
  }
}

// The same, for pages that all have an entry already. `insert` would give the same result, but it
// can panic when it adds a leaf. This copy never adds one, so `set_access` is proved not to panic.
pub fn PageTable.replace(edit self, first: Size, end: Size, entry_at: pure fn(Size) -> Entry) {
  proved require every page in first..end { @at(page) != vacant }
  claim every other: Size {
    @at(other) == if first <= other < end { entry_at(other - first) } else { (old self).at(other) }
  }

  var page = first
  while page < end {
    count = pages_in_leaf(page, end)
    at = page % leaf_size
    leaf = @leaf_of(page)
    for i, edit entry in @leaves[leaf][at..at + count] { entry = entry_at(page - first + i) }
    page += count
  }
}

pub inline fn PageTable.set(edit self, page: Size, entry: Entry) {
  claim every other: Size {
    @at(other) == if other == page { entry } else { (old self).at(other) }
  }

  leaf = @leaf_to_fill(page)
  @leaves[leaf][page % leaf_size] = entry
}

pub inline fn PageTable.clear(edit self, page: Size) {
  claim every other: Size {
    @at(other) == if other == page { vacant } else { (old self).at(other) }
  }

  leaf = @leaf_of(page)
  @leaves[leaf][page % leaf_size] = vacant
}

// Removes whatever entries the pages in first..end have.
pub fn PageTable.remove(edit self, first: Size, end: Size) {
  claim every other: Size {
    @at(other) == if first <= other < end { vacant } else { (old self).at(other) }
  }

  var page = first
  while page < end {
    invariant first <= page <= max(first, end)
    invariant every other: Size {
      @at(other) == if first <= other < page { vacant } else { (old self).at(other) }
    }

    count = pages_in_leaf(page, end)
    at = page % leaf_size
    leaf = @leaf_of(page)
    @leaves[leaf][at..at + count].fill(vacant)
    page += count
  }
}

inline fn PageTable.leaf_to_fill(edit self, page: Size) -> u32 {
  claim missing < result < @leaves.size and @index.numbers[result] == page / leaf_size
  claim every other: Size { @at(other) == (old self).at(other) }

  leaf = @leaf_of(page)
  if leaf != missing { leaf } else { @add_leaf(page / leaf_size) }
}

fn PageTable.add_leaf(edit self, number: Size) -> u32 {
  proved require not @index.numbers.has(number)
  claim missing < result < @leaves.size and @index.numbers[result] == number
  claim every other: Size { @at(other) == (old self).at(other) }

  if @leaves.size >= @sweep_size { @sweep() }
  @leaves.push([vacant; leaf_size])
  @index.add(number)
}

// Drops the empty leaves.
fn PageTable.sweep(edit self) {
  claim every page: Size { @at(page) == (old self).at(page) }
  claim every number in @index.numbers { (old @index.numbers).has(number) }

  var kept = Directory.new()
  for leaf in 1..@leaves.size {
    invariant kept.numbers.size <= leaf and @leaves.size == (old @leaves).size
    invariant every i in 0..@leaves.size {
      if i == missing or i >= leaf { @leaves[i] == (old @leaves)[i] }
    }

    invariant every place in 1..kept.numbers.size {
      any i in 1..leaf {
        kept.numbers[place] == @index.numbers[i] and @leaves[place] == (old @leaves)[i]
      }
    }

    invariant every i in 1..leaf {
      kept.numbers.has(@index.numbers[i]) or every entry in (old @leaves)[i] { entry == vacant }
    }

    if are_vacant(@leaves[leaf]) { continue }
    place = kept.add(@index.numbers[leaf])
    if place != leaf { @leaves[place] = @leaves[leaf] }
  }

  @leaves.truncate(kept.numbers.size)
  @index = kept
  @sweep_size = max(2 * @leaves.size, min_sweep_size)
}

fn are_vacant(entries: [Entry]) -> Bool {
  claim result == every entry in entries { entry == vacant }

  entries.count(entry => entry != vacant) == 0
}

// How many of the pages in page..end share the first one's leaf.
fn pages_in_leaf(page: Size, end: Size) -> Int { min(end - page, leaf_size - page % leaf_size) }
