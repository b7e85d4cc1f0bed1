// One device's page table. A hashed directory leads to leaves of entries, so a mapping can go
// anywhere in a 64-bit space, and a long one needs only one lookup for each leaf.
//
// A leaf that empties stays where it is, since drivers tend to use the same addresses again. The
// empty ones are swept away whenever the number of leaves has doubled.
import hint
import ./directory { Directory, missing }
import ./entry { Entry, vacant }

const leaf_size = 64

// A table with fewer leaves isn't worth sweeping.
const min_sweep_size = 8

// `leaves[i]` has the pages from `index.numbers[i] * leaf_size` on. The first leaf stands for all
// those that the table doesn't have.
pub type PageTable { index: Directory, leaves: List<[Entry; leaf_size]>, sweep_size: Size }
  claim @leaves.size == @index.numbers.size
  claim every entry in @leaves[missing] { entry == vacant }

pub fn PageTable.new() -> PageTable {
  tested claim every page: Size { result.get(page) == vacant }

  PageTable { index: Directory.new(), leaves: [[vacant; leaf_size]], sweep_size: min_sweep_size }
}

inline fn PageTable.leaf_of(self, page: Size) -> u32 { @index.find(page / leaf_size) }

pub inline fn PageTable.get(self, page: Size) -> Entry { @leaves[@leaf_of(page)][page % leaf_size] }

// Whether none of the pages in first..end has an entry.
pub fn PageTable.is_vacant(self, first: Size, end: Size) -> Bool {
  tested claim result == every page in first..end { @get(page) == vacant }

  var page = first
  while page < end {
    count = pages_in_leaf(page, end)
    at = page % leaf_size
    if not are_vacant(@leaves[@leaf_of(page)][at..at + count]) { return false }
    page += count
  }

  true
}

// Gives an entry to each of the pages in first..end, by its index in that range.
pub fn PageTable.insert(edit self, first: Size, end: Size, entry_at: pure fn(Size) -> Entry) {
  tested claim every other: Size {
    @get(other)
      == if first <= other < end { entry_at(other - first) } else { (old self).get(other) }
  }

  var page = first
  while page < end {
    count = pages_in_leaf(page, end)
    at = page % leaf_size
    leaf = @leaf_to_fill(page)
    for i, edit entry in @leaves[leaf][at..at + count] { entry = entry_at(page - first + i) }
    page += count
  }
}

pub inline fn PageTable.set(edit self, page: Size, entry: Entry) {
  tested claim every other: Size {
    @get(other) == if other == page { entry } else { (old self).get(other) }
  }

  leaf = @leaf_to_fill(page)
  @leaves[leaf][page % leaf_size] = entry
}

pub inline fn PageTable.clear(edit self, page: Size) {
  tested claim every other: Size {
    @get(other) == if other == page { vacant } else { (old self).get(other) }
  }

  leaf = @leaf_of(page)
  @leaves[leaf][page % leaf_size] = vacant
}

// Removes whatever entries the pages in first..end have.
pub fn PageTable.remove(edit self, first: Size, end: Size) {
  tested claim every other: Size {
    @get(other) == if first <= other < end { vacant } else { (old self).get(other) }
  }

  var page = first
  while page < end {
    count = pages_in_leaf(page, end)
    at = page % leaf_size
    leaf = @leaf_of(page)
    @leaves[leaf][at..at + count].fill(vacant)
    page += count
  }
}

inline fn PageTable.leaf_to_fill(edit self, page: Size) -> u32 {
  leaf = @leaf_of(page)
  if leaf != missing { leaf } else { @add_leaf(page / leaf_size) }
}

fn PageTable.add_leaf(edit self, number: Size) -> u32 {
  hint.no_inline()
  if @leaves.size >= @sweep_size { @sweep() }
  @leaves.push([vacant; leaf_size])
  @index.add(number)
}

// Drops the empty leaves.
fn PageTable.sweep(edit self) {
  var kept = Directory.new()
  for leaf in 1..@leaves.size {
    if are_vacant(@leaves[leaf]) { continue }
    place = kept.add(@index.numbers[leaf])
    if place != leaf { @leaves[place] = @leaves[leaf] }
  }

  @leaves.truncate(kept.numbers.size)
  @index = kept
  @sweep_size = max(2 * @leaves.size, min_sweep_size)
}

fn are_vacant(entries: [Entry]) -> Bool { entries.count(entry => entry != vacant) == 0 }

// How many of the pages in page..end share the first one's leaf.
fn pages_in_leaf(page: Size, end: Size) -> Int { min(end - page, leaf_size - page % leaf_size) }
