// One device's page table. A hashed directory leads to leaves of 64 entries, so a mapping can go
// anywhere in a 64-bit space, and a long one needs only one lookup for each 64 pages.
import ./translation { Translation }

const leaf_size = 64

// An entry means nothing unless its bit is set in `present`, so it never has to be erased.
type Leaf { present: u64, entries: [Translation; leaf_size] }

// Leaves that have emptied are kept in `spare`, so that steady use doesn't allocate.
pub type PageTable { leaves: Map<Int, Box<Leaf>> = Map(), spare: List<Box<Leaf>> = [] }
  claim every leaf in @spare { leaf.present == 0 }

pub fn PageTable.new() -> PageTable {
  claim every page: Size { result.get(page) is none }

  PageTable {}
}

pub fn PageTable.get(self, page: Size) -> Translation? {
  leaf = try @leaves.get(page / leaf_size)
  slot = page % leaf_size
  if is_set(leaf.present, slot) { leaf.entries[slot] } else { none }
}

// Whether none of the pages in first..end has an entry.
pub fn PageTable.is_vacant(self, first: Size, end: Size) -> Bool {
  claim if result {
    every page in first..end { @get(page) is none }
  }

  var page = first
  while page < end {
    count = pages_in_leaf(page, end)
    if @leaves.get(page / leaf_size) is some(leaf) and leaf.present & bits_for(page, count) != 0 {
      return false
    }

    page += count
  }

  true
}

// Gives the entries to consecutive pages, starting at `first`.
pub fn PageTable.insert(edit self, first: Size, entries: [Translation]) {
  claim every other: Size {
    @get(other)
      == if first <= other < first + entries.size {
        some(entries[other - first])
      } else {
        (old self).get(other)
      }
  }

  end = first + entries.size
  var page = first
  while page < end {
    invariant every other: Size {
      @get(other)
        == if first <= other < page { some(entries[other - first]) } else { (old self).get(other) }
    }

    count = pages_in_leaf(page, end)
    slot = page % leaf_size
    edit leaf = @leaves.get_or_insert_by(page / leaf_size, () => @spare.pop() else empty_leaf())
    leaf.entries[slot..slot + count].copy_from(entries[page - first..page - first + count])
    leaf.present |= bits_for(page, count)
    page += count
  }
}

// Removes whatever entries the pages in first..end have.
pub fn PageTable.remove(edit self, first: Size, end: Size) {
  claim every other: Size {
    @get(other) == if first <= other < end { none } else { (old self).get(other) }
  }

  var page = first
  while page < end {
    invariant first <= page <= max(first, end)
    invariant every other: Size {
      @get(other) == if first <= other < page { none } else { (old self).get(other) }
    }

    count = pages_in_leaf(page, end)
    if edit @leaves.get(page / leaf_size) is some(leaf) {
      leaf.present &= ~bits_for(page, count)
      if leaf.present == 0 and @leaves.swap_remove(page / leaf_size) is some(emptied) {
        @spare.push(emptied)
      }
    }

    page += count
  }
}

fn empty_leaf() -> Box<Leaf> {
  Box.of(Leaf { present: 0, entries: [Translation { access: :read_only }; leaf_size] })
}

// How many of the pages in page..end share the first one's leaf.
fn pages_in_leaf(page: Size, end: Size) -> Int { min(end - page, leaf_size - page % leaf_size) }

// The bits of `present` that stand for `count` pages of one leaf, starting at `page`.
fn bits_for(page: Size, count: Int) -> u64 {
  require 1 <= count <= leaf_size - page % leaf_size
  claim every slot in 0..leaf_size {
    is_set(result, slot) == (page % leaf_size <= slot < page % leaf_size + count)
  }

  (u64.max_value() >> (leaf_size - count)) <<% (page % leaf_size)
}

fn is_set(word: u64, slot: Int) -> Bool { (word >> slot) & 1 == 1 }
