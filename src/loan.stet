// What a device keeps for each of its mappings, to find its bytes and to undo it.
import ./entry { Entry }
import ./layout { Bounced, are_remnants }
import ./memory { Buffer }
import ./translation { Access, Run, Translation, page_size }

// It has the device's pages from `first_page` on, and an item of `translations` for each.
pub type Loan {
  pub readonly serial: Int,
  pub readonly first_page: Size,
  pub readonly access: Access,
  pub readonly buffers: List<Buffer>,
  pub readonly translations: List<Translation>,
  pub readonly bounced: List<Bounced>,
  pub readonly bounced_size: Size,
  pub readonly bounce_pages: Size,
}
  // Only bytes of the buffers are copied, and none from a page that its buffer covers completely.
  tested claim are_remnants(@bounced, @buffers)

pub fn Loan.new(
  serial: Int,
  first_page: Size,
  access: Access,
  take buffers: List<Buffer>,
  take laid_out: layout.Layout,
  bounced_size: Size,
) -> Loan {
  Loan {
    serial,
    first_page,
    access,
    buffers,
    bounced_size,
    bounce_pages: laid_out.bounce_pages,
    translations: take laid_out.entries,
    bounced: take laid_out.bounced,
  }
}

pub fn Loan.end_page(self) -> Size { @first_page + @translations.size }

// What the page table has for one of the loan's pages, counting from its first.
pub fn Loan.entry_at(self, slot: Size, index: Size) -> Entry {
  translation = @translations[index]
  if translation.lead_end == page_size { return Entry.in_place(@access, translation.lead_page) }
  Entry.via_loan(@access, slot)
}

// The bytes from an offset in one of the loan's pages on, unless that offset isn't mapped.
pub fn Loan.run_from(self, page: Size, offset: Int) -> Run? {
  translation = @translations[page - @first_page]
  if translation.start <= offset < translation.end { translation.run_from(offset) } else { none }
}

// Whether the loan in this slot accounts for an entry of the page table.
pub spec fn Loan.explains(self, slot: Size, page: Size, entry: Entry) -> Bool {
  @first_page <= page < @end_page() and entry == @entry_at(slot, page - @first_page)
}
