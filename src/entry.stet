// A page table's entry, packed into one word. It's either vacant or one of these:
//
//     63                   29       16       4       0
//     |        a page of memory              | flags |   in place
//     | at                 | end    | start  | flags |   bounced
//     |        the slot of a loan            | flags |   via a loan
//
// A page that's in place is a whole page of memory. One that's bounced has only bytes of the bounce
// pool. For any other page, the loan knows where the bytes are.
import ./translation { Access, Direction, Place, Run, page_size }

const readable: u64 = 1
const writable: u64 = 2
const in_place: u64 = 4
const bounced: u64 = 8

const flag_bits = 4
const end_shift = 16
const at_shift = 29

pub type Entry { bits: u64 }
pub Entry is Equal

pub const vacant = Entry { bits: 0 }

table rights(access: Access) -> u64 {
  :read_only  => readable
  :write_only => writable
  :read_write => readable | writable
}

table right_to(direction: Direction) -> u64 {
  :read  => readable
  :write => writable
}

// Whether an entry allows what this access does, and no more.
pub spec fn Entry.grants(self, access: Access) -> Bool {
  @allows(:read) == translation.allows(access, :read)
    and @allows(:write) == translation.allows(access, :write)
}

pub fn Entry.in_place(access: Access, page: u32) -> Entry {
  claim result.grants(access) and result.is_in_place() and result.page() == page

  Entry { bits: u64(page) << flag_bits | in_place | rights(access) }
}

// The offsets in start..end stand for the pool's bytes from `at` on. They may run on into the next
// page. Returns none if `at` is too far into the pool for an entry to say.
pub fn Entry.bounced(access: Access, start: Size, end: Size, at: Size) -> Entry? {
  require start < page_size, end < 2 * page_size
  claim if result is some(entry) {
    entry.grants(access) and entry.is_bounced() and entry.has_window(start, end, at)
  }

  if at >= 1 << (64 - at_shift) { return none }
  window = u64(at) << at_shift | u64(end) << end_shift | u64(start) << flag_bits
  Entry { bits: window | bounced | rights(access) }
}

pub fn Entry.via_loan(access: Access, slot: Size) -> Entry {
  claim result.grants(access) and result.is_via_loan() and result.slot() == slot

  Entry { bits: u64(slot) << flag_bits | rights(access) }
}

pub fn Entry.allows(self, direction: Direction) -> Bool { @bits & right_to(direction) != 0 }

pub fn Entry.is_in_place(self) -> Bool { @bits & in_place != 0 }

pub fn Entry.is_bounced(self) -> Bool { not @is_in_place() and @bits & bounced != 0 }

pub fn Entry.is_via_loan(self) -> Bool { not @is_in_place() and not @is_bounced() }

// The page of memory that an entry in place leads to.
pub fn Entry.page(self) -> u32 { u32.wrap(@bits >> flag_bits) }

fn Entry.start(self) -> Int { Int((@bits >> flag_bits) % page_size) }

fn Entry.end(self) -> Int { Int((@bits >> end_shift) % (2 * page_size)) }

fn Entry.at(self) -> Int { Int(@bits >> at_shift) }

pub spec fn Entry.has_window(self, start: Int, end: Int, at: Int) -> Bool {
  @start() == start and @end() == end and @at() == at
}

// Where the bytes of a bounced entry end in the pool.
pub spec fn Entry.bounced_end(self) -> Int { @at() + @end() - @start() }

pub spec fn Entry.bounced_place(self, offset: Int) -> Place {
  if @start() <= offset < @end() { :in_pool(@at() + offset - @start()) } else { :forbidden }
}

// The bytes of a bounced entry from an offset on, unless that offset isn't mapped.
pub inline fn Entry.bounced_run(self, offset: Size) -> Run? {
  if not @start() <= offset < @end() { return none }
  Run { store: :pool, at: @at() + offset - @start(), size: @end() - offset }
}

// The slot that an entry via a loan leads to.
pub fn Entry.slot(self) -> Int { Int(@bits >> flag_bits) }
