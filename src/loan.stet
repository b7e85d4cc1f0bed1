// What a device keeps for each of its mappings, to find its bytes and to undo it.
import ./bounce { BouncePool }
import ./entry { Entry }
import ./memory { Buffer, are_well_formed, total_size }
import ./mixed_loan { MixedLoan }
import ./short_loan { ShortLoan }
import ./translation { Access, Offset, Run, allows, page_size }

// Any mapping could be `mixed`. The other two are the common shapes, which are cheaper. `aligned`
// lists a whole page of memory for each of the device's pages.
pub type Shape = short(ShortLoan) | aligned(List<u32>) | mixed(Box<MixedLoan>)

// It has the device's pages from `first_page` on.
pub data Loan { serial: Int, first_page: Size, access: Access, shape: Shape }

// The shape of a mapping that isn't short. The buffers have to be in memory, and to have `size`
// bytes between them, which can't be none.
pub fn long_shape_of(
  buffers: [Buffer],
  size: Size,
  start: Offset,
  access: Access,
  edit pool: BouncePool,
) -> Shape {
  proved require are_well_formed(buffers) and size == total_size(buffers) > 0

  if start > 0 or buffers.any(buffer => (buffer.address | buffer.size) % page_size != 0) {
    return :mixed(Box.of(MixedLoan.new(buffers, start, access, edit pool)))
  }

  var pages = List<u32>()
  pages.reserve_exact(size / page_size)
  for buffer in buffers {
    for page in buffer.address / page_size..buffer.end() / page_size { pages.push(u32(page)) }
  }

  :aligned(pages)
}

pub spec fn Loan.buffers(self) -> [Buffer] {
  match @shape {
    :short(short) => short.buffers()
    :aligned(pages) => pages.map(page => Buffer { address: page * page_size, size: page_size })
    :mixed(mixed) => mixed.buffers
  }
}

pub spec fn Loan.has_same_terms(self, other: Loan) -> Bool {
  @serial == other.serial
    and @first_page == other.first_page
    and @access == other.access
    and @buffers() == other.buffers()
}

pub inline fn Loan.end_page(self) -> Size {
  @first_page + match @shape {
    :short(short) => short.device_pages()
    :aligned(pages) => pages.size
    :mixed(mixed) => mixed.translations.size
  }
}

pub inline fn Loan.bounced_size(self) -> Size {
  match @shape {
    :short(short) => short.size()
    :aligned(_) => 0
    :mixed(mixed) => mixed.bounced_size
  }
}

pub inline fn Loan.bounce_pages(self) -> Size {
  match @shape {
    :short(short) => short.device_pages()
    :aligned(_) => 0
    :mixed(mixed) => mixed.bounce_pages
  }
}

// Visits a page of memory once for each of the loan's buffers that has a byte in it.
pub inline fn Loan.each_page(self, visit: fn(Size)) {
  match @shape {
    :short(short) => short.each_page(visit)
    :aligned(pages) => for page in pages { visit(page) }
    :mixed(mixed) => mixed.each_page(visit)
  }
}

// What the page table has for one of the loan's pages, counting from its first.
pub inline fn Loan.entry_at(self, slot: Size, index: Size) -> Entry {
  match @shape {
    :short(short) => short.entry_at(@access, slot, index)
    :aligned(pages) => Entry.in_place(@access, pages[index])
    :mixed(mixed) if mixed.translations[index].lead_end == page_size =>
      Entry.in_place(@access, mixed.translations[index].lead_page)
    :mixed(_) => Entry.via_loan(@access, slot)
  }
}

// Whether the loan in this slot accounts for an entry of the page table.
pub spec fn Loan.explains(self, slot: Size, page: Size, entry: Entry) -> Bool {
  @first_page <= page < @end_page()
    and (entry == @entry_at(slot, page - @first_page) or entry == Entry.via_loan(@access, slot))
}

// The bytes from an offset in one of the loan's pages on, unless that offset isn't mapped.
pub inline fn Loan.run_from(self, slot: Size, page: Size, offset: Size) -> Run? {
  position = (page - @first_page) * page_size + offset
  match @shape {
    :short(short) => short.run_from(slot, position)
    :aligned(pages) => Run.in_page(pages[position / page_size], position % page_size)
    :mixed(mixed) => mixed.run_from(position)
  }
}

// Gives the device the owner's bytes, if it may read them.
pub inline fn Loan.copy_in(self, memory: [u8], edit pool: BouncePool) {
  if not allows(@access, :read) { return }
  match @shape {
    :short(short) => short.copy_in(memory, edit pool)
    :aligned(_) => {}
    :mixed(mixed) => mixed.copy_in(memory, edit pool)
  }
}

// Gives the owner what the device has written since the last call.
pub inline fn Loan.copy_back(edit self, edit memory: [u8], edit pool: BouncePool) {
  if not allows(@access, :write) { return }
  match edit @shape {
    :short(short) => short.copy_back(edit memory, edit pool)
    :aligned(_) => {}
    :mixed(mixed) => mixed.copy_back(edit memory, edit pool)
  }
}

pub inline fn Loan.release(self, edit pool: BouncePool) {
  match @shape {
    :short(short) => short.release(edit pool)
    :aligned(_) => {}
    :mixed(mixed) => mixed.release(edit pool)
  }
}
