// A device's page table, together with the translations that the device remembers (its TLB). They
// share a module so that nothing can change the table and leave the cache behind.
import ./entry { Entry, vacant }
import ./page_table { PageTable }

// A page is cached in the slot that its low bits pick.
const cache_size = 32

const no_page = -1

type Cached { page: Int, entry: Entry }

pub type AddressSpace { pages: PageTable, cache: [Cached; cache_size] }
  // A device never remembers a translation that its page table no longer has.
  claim every slot in 0..cache_size { is_current(@cache[slot], slot, @pages) }

spec fn is_current(cached: Cached, slot: Int, pages: PageTable) -> Bool {
  if cached.page == no_page { return true }
  Size.of(cached.page) is some(page)
    and page % cache_size == slot
    and cached.entry != vacant
    and pages.at(page) == cached.entry
}

// What the page table has for a page.
pub spec fn AddressSpace.entry(self, page: Int) -> Entry { @pages.at(page) }

// Looks a page up as the gatekeeper does, without the device remembering it.
pub inline fn AddressSpace.look_up(self, page: Size) -> Entry {
  claim result == @entry(page)

  @pages.get(page)
}

pub spec fn AddressSpace.has_same_table(self, other: AddressSpace) -> Bool {
  identical(@pages, other.pages)
}

pub fn AddressSpace.new() -> AddressSpace {
  claim every page: Size { result.entry(page) == vacant }

  AddressSpace {
    pages: PageTable.new(),
    cache: [Cached { page: no_page, entry: vacant }; cache_size],
  }
}

// Looks a page up as the device does: it only consults the table for a page that it doesn't
// remember.
pub inline fn AddressSpace.translate(edit self, page: Size) -> Entry {
  claim result == @entry(page) and @has_same_table(old self)

  translate_by(edit @cache, @pages, page)
}

// This takes the cache and the table apart, so that a test can give it two that disagree.
inline fn translate_by(edit cache: [Cached; cache_size], pages: PageTable, page: Size) -> Entry {
  cached = cache[page % cache_size]
  if cached.page == page { return cached.entry }
  entry = pages.get(page)
  if entry != vacant { cache[page % cache_size] = Cached { page, entry } }
  entry
}

pub fn AddressSpace.remembers(self, page: Size) -> Bool {
  claim result == any cached in @cache { cached.page == page }
  claim if result { @entry(page) != vacant }

  @cache[page % cache_size].page == page
}

pub fn AddressSpace.is_vacant(self, first: Size, end: Size) -> Bool {
  claim result == every page in first..end { @entry(page) == vacant }

  @pages.is_vacant(first, end)
}

// Failed lookups aren't cached, so there's nothing to forget about vacant pages.
pub fn AddressSpace.insert(edit self, first: Size, end: Size, entry_at: pure fn(Size) -> Entry) {
  proved require every page in first..end { @entry(page) == vacant }
  claim every page: Size {
    @entry(page)
      == if first <= page < end { entry_at(page - first) } else { (old self).entry(page) }
  }

  @pages.insert(first, end, entry_at)
}

pub inline fn AddressSpace.insert_page(edit self, page: Size, entry: Entry) {
  proved require @entry(page) == vacant
  claim every other: Size {
    @entry(other) == if other == page { entry } else { (old self).entry(other) }
  }

  @pages.set(page, entry)
}

// Gives the pages in first..end other entries, and makes the device forget the old ones.
pub fn AddressSpace.replace(edit self, first: Size, end: Size, entry_at: pure fn(Size) -> Entry) {
  proved require every page in first..end { @entry(page) != vacant }
  claim every page: Size {
    @entry(page)
      == if first <= page < end { entry_at(page - first) } else { (old self).entry(page) }
  }

  @forget(first, end)
  @pages.replace(first, end, entry_at)
}

// Removes the pages in first..end from the table, and makes the device forget them.
pub inline fn AddressSpace.revoke(edit self, first: Size, end: Size) {
  claim every page in first..end { not @remembers(page) }
  claim every page: Size {
    @entry(page) == if first <= page < end { vacant } else { (old self).entry(page) }
  }

  if not 1 <= end - first <= 2 { return @revoke_many(first, end) }
  @revoke_page(first)
  if end - first == 2 { @revoke_page(first + 1) }
}

inline fn AddressSpace.revoke_page(edit self, page: Size) {
  @pages.clear(page)

  // Forgetting another page that's in its slot is harmless, and cheaper than testing.
  @cache[page % cache_size].page = no_page
}

fn AddressSpace.revoke_many(edit self, first: Size, end: Size) {
  claim every page in first..end { not @remembers(page) }
  claim every page: Size {
    @entry(page) == if first <= page < end { vacant } else { (old self).entry(page) }
  }

  @forget(first, end)
  @pages.remove(first, end)
}

inline fn AddressSpace.forget(edit self, first: Size, end: Size) {
  claim @has_same_table(old self) and every cached in @cache { not first <= cached.page < end }

  // However long the range is, its first cache_size pages visit every slot.
  for page in first..min(end, first + cache_size) {
    invariant every slot in 0..cache_size {
      if first <= @cache[slot].page < end {
        first + (@cache[slot].page - first) % cache_size >= page
      }
    }

    edit cached = @cache[page % cache_size]
    if first <= cached.page < end { cached.page = no_page }
  }
}
