// A page table's entry, packed into one word. It's either vacant or one of these:
//
// - In place: the device's page is a whole page of memory.
// - Via a loan: the loan in a slot knows where the page's bytes are.
import ./translation { Access, Direction }

const readable: u64 = 1
const writable: u64 = 2
const in_place: u64 = 4

// The low bits are flags, and the rest is a page of memory or a slot.
const flag_bits = 4

pub type Entry { bits: u64 }
pub Entry is Equal

pub const vacant = Entry { bits: 0 }

table rights(access: Access) -> u64 {
  :read_only  => readable
  :write_only => writable
  :read_write => readable | writable
}

table right_to(direction: Direction) -> u64 {
  :read  => readable
  :write => writable
}

pub fn Entry.in_place(access: Access, page: u32) -> Entry {
  Entry { bits: u64(page) << flag_bits | in_place | rights(access) }
}

pub fn Entry.via_loan(access: Access, slot: Size) -> Entry {
  Entry { bits: u64(slot) << flag_bits | rights(access) }
}

pub fn Entry.allows(self, direction: Direction) -> Bool { @bits & right_to(direction) != 0 }

pub fn Entry.is_in_place(self) -> Bool { @bits & in_place != 0 }

// The page of memory that an entry in place leads to.
pub fn Entry.page(self) -> u32 { u32.wrap(@bits >> flag_bits) }

// The slot that an entry via a loan leads to.
pub fn Entry.slot(self) -> Int { Int(@bits >> flag_bits) }
