// A device's page table, together with the translations that the device remembers (its TLB). They
// share a module so that nothing can change the table and leave the cache behind.
import ./page_table { PageTable }
import ./translation { Translation }

// A page is cached in the slot that its low bits pick.
const cache_size = 256

const no_page = -1

type Cached { page: Int, translation: Translation }

pub type AddressSpace { pages: PageTable, cache: Box<[Cached; cache_size]> }

pub fn AddressSpace.new() -> AddressSpace {
  empty = Cached { page: no_page, translation: Translation { access: :read_only } }
  AddressSpace { pages: PageTable.new(), cache: Box.of([empty; cache_size]) }
}

// Looks a page up as the device does: it only consults the table for a page that it doesn't
// remember.
pub fn AddressSpace.translate(edit self, page: Size) -> Translation? {
  edit cached = @cache[page % cache_size]
  if cached.page != page { cached = Cached { page, translation: try @pages.get(page) } }
  cached.translation
}

pub fn AddressSpace.remembers(self, page: Size) -> Bool { @cache[page % cache_size].page == page }

pub fn AddressSpace.is_vacant(self, first: Size, end: Size) -> Bool { @pages.is_vacant(first, end) }

// The pages have to be vacant. Failed lookups aren't cached, so there's then nothing to forget.
pub fn AddressSpace.insert(edit self, first: Size, entries: [Translation]) {
  @pages.insert(first, entries)
}

// Removes the pages in first..end from the table, and makes the device forget them.
pub fn AddressSpace.revoke(edit self, first: Size, end: Size) {
  @pages.remove(first, end)

  // However long the range is, its first cache_size pages visit every slot.
  for page in first..min(end, first + cache_size) {
    edit cached = @cache[page % cache_size]
    if first <= cached.page < end { cached.page = no_page }
  }
}
