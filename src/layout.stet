// Packs scattered buffers end to end into device pages. Whole pages of memory are mapped in place,
// and what's left at either end of a buffer gets room in a bounce page.
import ./memory { Buffer, are_well_formed, total_partial_size, total_size }
import ./translation { Access, Offset, Translation, page_size }

// Part of a buffer, and the position of its stand-in in the bounce pool.
pub data Bounced { address: Size, size: Size, at: Size }

// A piece lies inside the buffer, and has no byte of a page that the buffer covers completely.
pub spec fn Bounced.is_remnant_of(self, buffer: Buffer) -> Bool {
  end = @address + @size
  buffer.address <= @address and end <= buffer.address + buffer.size and every page: Int {
    if buffer.has_whole(page) {
      end <= page * page_size or (page + 1) * page_size <= @address
    }
  }
}

pub spec fn are_remnants(bounced: [Bounced], buffers: [Buffer]) -> Bool {
  every piece in bounced {
    any buffer in buffers { piece.is_remnant_of(buffer) }
  }
}

// `open` is the entry that's being filled, and the next byte goes at its `end`. If that byte is
// bounced, its stand-in is at `next_at`.
pub type Layout {
  pub entries: List<Translation> = [],
  pub bounced: List<Bounced> = [],
  // How many of the entries have bounced bytes.
  pub bounce_pages: Size = 0,
  open: Translation,
  next_at: Size,
}

pub spec fn Layout.reaches(self, page: Int) -> Bool {
  @open.reaches(page) or any entry in @entries { entry.reaches(page) }
}

pub spec fn Layout.bounced_size(self) -> Int { @bounced.sum(piece => piece.size) }

// Where the next byte goes, counting from the start of the first page.
spec fn Layout.position(self) -> Int { @entries.size * page_size + @open.end }

// The open entry has room, only the first entry can start late, and all have the same access.
spec fn Layout.is_orderly(self) -> Bool {
  @open.start <= @open.end < page_size
    and (@entries.is_empty() or @open.start == 0)
    and every entry in @entries { entry.access == @open.access }
}

spec fn Layout.has_advanced(self, before: Layout, size: Int) -> Bool {
  @is_orderly()
    and @position() == before.position() + size
    and @open.access == before.open.access
    and @open.start <= before.open.start
}

// The first byte goes at `start` in the first page, and the stand-ins go end to end from `block`.
// The buffers have to be in memory.
pub fn lay_out(buffers: [Buffer], start: Offset, access: Access, block: Size) -> Layout {
  require start < page_size
  proved require are_well_formed(buffers) and total_size(buffers) > 0
  claim result.entries.size == (start + total_size(buffers)).ceil_div(page_size)
  claim every entry in result.entries { entry.access == access }
  claim every page: Int {
    if result.reaches(page) { memory.have_whole(buffers, page) }
  }

  claim are_remnants(result.bounced, buffers)
  claim result.bounced_size() == total_partial_size(buffers)

  var layout = Layout { open: Translation { access, start, end: start }, next_at: block }
  layout.entries.reserve(buffers.size + 1)
  for index, buffer in buffers {
    invariant layout.is_orderly() and layout.open.access == access and layout.open.start <= start
    invariant layout.position() == start + total_size(buffers[..index])
    invariant layout.bounced_size() == total_partial_size(buffers[..index])

    first_whole = buffer.address.ceil_div(page_size)
    end_whole = buffer.end() / page_size
    if first_whole < end_whole {
      layout.add_bounced(buffer.address, first_whole * page_size)
      layout.add_whole_pages(first_whole, end_whole)
      layout.add_bounced(end_whole * page_size, buffer.end())
    } else {
      layout.add_bounced(buffer.address, buffer.end())
    }
  }

  if layout.open.end > layout.open.start { layout.close_entry() }
  layout
}

// Adds the bytes of memory in start..end, by way of bounce pages.
fn Layout.add_bounced(edit self, start: Size, end: Size) {
  proved require start <= end and @is_orderly()
  claim @has_advanced(old self, end - start)
  claim @bounced_size() == (old self).bounced_size() + end - start
  claim every page: Int {
    if @reaches(page) { (old self).reaches(page) }
  }

  claim every piece in @bounced {
    (old @bounced).has(piece) or (start <= piece.address and piece.address + piece.size <= end)
  }

  if start == end { return }
  @bounced.push(Bounced { address: start, size: end - start, at: @next_at })
  var left = end - start
  while left > 0 {
    invariant left >= 0 and @has_advanced(old self, end - start - left)

    has_bounce_page = @open.end > max(@open.start, @open.lead_end)
    if not has_bounce_page {
      @open.bounce_at = @next_at
      @bounce_pages += 1
    }

    size = min(left, page_size - Int(@open.end))
    left -= size
    @next_at += size
    @open.end += u16(size)
    if @open.end == page_size { @close_entry() }
  }
}

// Adds the pages of memory in first..end, in place.
fn Layout.add_whole_pages(edit self, first: Size, end: Size) {
  proved require first <= end and @is_orderly()
  claim @has_advanced(old self, (end - first) * page_size) and @bounced == old @bounced
  claim every page: Int {
    if @reaches(page) { (old self).reaches(page) or first <= page < end }
  }

  access = @open.access
  shift = @open.end
  if shift == 0 {
    for page in first..end {
      @entries.push(Translation {
        access,
        end: page_size,
        lead_end: page_size,
        lead_page: u32(page),
      })
    }

    return
  }

  // Each page starts in the open entry, and ends in the next one.
  for page in first..end {
    @entries.push(Translation { ..@open, end: page_size, tail_start: shift, tail_page: u32(page) })
    @open = Translation { access, end: shift, lead_end: shift, lead_page: u32(page) }
  }
}

fn Layout.close_entry(edit self) {
  @entries.push(@open)
  @open = Translation { access: @open.access }
}
