// Packs scattered buffers end to end into device pages. Whole pages of memory are mapped in place,
// and what's left at either end of a buffer gets room in a bounce page.
import ./bounce { BouncePool }
import ./memory { Buffer }
import ./translation { Access, Offset, Translation, page_size }

// Part of a buffer, and the position of its stand-in in the bounce pool. The stand-in lies in one
// bounce page, which it may share with the pieces just before and after it.
pub data Bounced { address: Size, size: Size, at: Size }

// `open` is the entry that's being filled, and the next byte goes at its `end`.
pub type Layout {
  pub entries: List<Translation> = [],
  pub bounced: List<Bounced> = [],
  open: Translation,
}

// The first byte goes at `start` in the first page. The buffers have to be in memory.
pub fn lay_out(buffers: [Buffer], start: Offset, access: Access, edit pool: BouncePool) -> Layout {
  require start < page_size

  var layout = Layout { open: Translation { access, start, end: start } }
  for buffer in buffers {
    first_whole = buffer.address.ceil_div(page_size)
    end_whole = buffer.end() / page_size
    if first_whole < end_whole {
      layout.add_bounced(buffer.address, first_whole * page_size, edit pool)
      layout.add_whole_pages(first_whole, end_whole)
      layout.add_bounced(end_whole * page_size, buffer.end(), edit pool)
    } else {
      layout.add_bounced(buffer.address, buffer.end(), edit pool)
    }
  }

  if layout.open.end > layout.open.start { layout.close_entry() }
  layout
}

// Adds the bytes of memory in start..end, by way of bounce pages.
fn Layout.add_bounced(edit self, start: Size, end: Size, edit pool: BouncePool) {
  var address = start
  while address < end {
    has_bounce_page = @open.end > max(@open.start, @open.lead_end)
    if not has_bounce_page { @open.bounce_page = pool.allocate() }
    size = min(end - address, page_size - Int(@open.end))
    @bounced.push(Bounced { address, size, at: Int(@open.bounce_page) * page_size + @open.end })
    address += size
    @open.end += u16(size)
    if @open.end == page_size { @close_entry() }
  }
}

// Adds the pages of memory in first..end, in place.
fn Layout.add_whole_pages(edit self, first: Size, end: Size) {
  access = @open.access
  shift = @open.end
  if shift == 0 {
    for page in first..end {
      @entries.push(Translation {
        access,
        end: page_size,
        lead_end: page_size,
        lead_page: u32(page),
      })
    }

    return
  }

  // Each page starts in the open entry, and ends in the next one.
  for page in first..end {
    @entries.push(Translation { ..@open, end: page_size, tail_start: shift, tail_page: u32(page) })
    @open = Translation { access, end: shift, lead_end: shift, lead_page: u32(page) }
  }
}

fn Layout.close_entry(edit self) {
  @entries.push(@open)
  @open = Translation { access: @open.access }
}
