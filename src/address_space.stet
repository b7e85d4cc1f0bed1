// A device's page table, together with the translations that the device remembers (its TLB). They
// share a module so that nothing can change the table and leave the cache behind.
import ./page_table { PageTable }
import ./translation { Translation }

// A page is cached in the slot that its low bits pick.
const cache_size = 256

const no_page = -1

type Cached { page: Int, translation: Translation }

pub type AddressSpace { pages: PageTable, cache: Box<[Cached; cache_size]> }
  // A device never remembers a translation that its page table no longer has.
  claim every slot in 0..cache_size { is_current(@cache[slot], slot, @pages) }

spec fn is_current(cached: Cached, slot: Int, pages: PageTable) -> Bool {
  if cached.page == no_page { return true }
  Size.of(cached.page) is some(page)
    and page % cache_size == slot
    and pages.get(page) == cached.translation
}

// What the page table has for a page.
pub spec fn AddressSpace.entry(self, page: Size) -> Translation? { @pages.get(page) }

pub spec fn AddressSpace.has_same_table(self, other: AddressSpace) -> Bool {
  identical(@pages, other.pages)
}

pub fn AddressSpace.new() -> AddressSpace {
  claim every page: Size { result.entry(page) is none }

  empty = Cached { page: no_page, translation: Translation { access: :read_only } }
  AddressSpace { pages: PageTable.new(), cache: Box.of([empty; cache_size]) }
}

// Looks a page up as the device does: it only consults the table for a page that it doesn't
// remember.
pub fn AddressSpace.translate(edit self, page: Size) -> Translation? {
  claim result == @entry(page) and @has_same_table(old self)

  edit cached = @cache[page % cache_size]
  if cached.page != page { cached = Cached { page, translation: try @pages.get(page) } }
  cached.translation
}

pub fn AddressSpace.remembers(self, page: Size) -> Bool {
  claim if result { @entry(page) is not none }

  @cache[page % cache_size].page == page
}

pub fn AddressSpace.is_vacant(self, first: Size, end: Size) -> Bool {
  claim if result {
    every page in first..end { @entry(page) is none }
  }

  @pages.is_vacant(first, end)
}

// Failed lookups aren't cached, so there's nothing to forget about vacant pages.
pub fn AddressSpace.insert(edit self, first: Size, entries: [Translation]) {
  proved require every page: Size {
    if first <= page < first + entries.size { @entry(page) is none }
  }

  claim every page: Size {
    @entry(page)
      == if first <= page < first + entries.size {
        some(entries[page - first])
      } else {
        (old self).entry(page)
      }
  }

  @pages.insert(first, entries)
}

// Removes the pages in first..end from the table, and makes the device forget them.
pub fn AddressSpace.revoke(edit self, first: Size, end: Size) {
  claim every page in first..end { not @remembers(page) }
  claim every page: Size {
    @entry(page) == if first <= page < end { none } else { (old self).entry(page) }
  }

  @pages.remove(first, end)

  // However long the range is, its first cache_size pages visit every slot.
  for page in first..min(end, first + cache_size) {
    invariant every slot in 0..cache_size { is_current(@cache[slot], slot, old @pages) }
    invariant every slot in 0..cache_size {
      if first <= @cache[slot].page < end {
        first + (@cache[slot].page - first) % cache_size >= page
      }
    }

    edit cached = @cache[page % cache_size]
    if first <= cached.page < end { cached.page = no_page }
  }
}
