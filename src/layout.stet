// Packs scattered buffers end to end into device pages. Whole pages of memory are mapped in place,
// and what's left at either end of a buffer gets room in a bounce page.
import ./memory {
  Buffer, addresses_of, are_joined, are_well_formed, is_in_whole_page, total_partial_size,
  total_size,
}
import ./translation { Offset, Place, Translation, page_size, place_in }

// Part of a buffer, and the position of its stand-in in the bounce pool.
pub data Bounced { address: Size, size: Size, at: Size }

// A piece lies inside the buffer, and has no byte of a page that the buffer covers completely.
pub spec fn Bounced.is_remnant_of(self, buffer: Buffer) -> Bool {
  end = @address + @size
  buffer.address <= @address and end <= buffer.address + buffer.size and every page: Int {
    if buffer.has_whole(page) {
      end <= page * page_size or (page + 1) * page_size <= @address
    }
  }
}

pub spec fn are_remnants(bounced: [Bounced], buffers: [Buffer]) -> Bool {
  every piece in bounced {
    any buffer in buffers { piece.is_remnant_of(buffer) }
  }
}

// What a layout is meant to do, byte by byte. A position counts from the start of the device's
// first page, and the mapping's bytes have those from `start` on. `homes` has their addresses in
// memory. The stand-ins go end to end from `block`, and `positions` says which byte each one stands
// for.
pub spec data Plan { start: Int, block: Int, homes: List<Int> = [], positions: List<Int> = [] }

pub spec fn Plan.end(self) -> Int { @start + @homes.size }

pub spec fn Plan.block_end(self) -> Int { @block + @positions.size }

pub spec fn Plan.home_of(self, position: Int) -> Int { @homes.get(position - @start) else -1 }

// The position of the byte whose stand-in is here in the pool.
pub spec fn Plan.position_of(self, at: Int) -> Int { @positions.get(at - @block) else -1 }

// Whether each byte leads to its home or to a stand-in of its own, and nothing else leads anywhere.
pub spec fn Plan.is_met_by(self, entries: [Translation]) -> Bool {
  (every position: Int {
    is_mapped = @start <= position < @end()
    match place_in(entries, position) {
      :in_memory(at) => is_mapped and at == @home_of(position)
      :in_pool(at) => is_mapped and @block <= at < @block_end() and @position_of(at) == position
      :in_loan(_, _) => false
      :forbidden => not is_mapped
    }
  })
    and every at in @block..@block_end() {
      @start <= @position_of(at) < @end() and place_in(entries, @position_of(at)) == :in_pool(at)
    }
}

// Whether the first few bytes are in place just where they make up whole pages.
pub spec fn has_whole_pages_in_place(
  entries: [Translation],
  start: Int,
  homes: [Int],
  count: Int,
) -> Bool {
  every position in start..start + count {
    (place_in(entries, position) is :in_memory(_)) == is_in_whole_page(homes, position - start)
  }
}

// Whether the pieces fill the block in order, and pair each stand-in with its home.
pub spec fn Plan.is_copied_by(self, pieces: [Bounced]) -> Bool {
  @edge(pieces, pieces.size) == @block_end() and every index, piece in pieces {
    piece.at == @edge(pieces, index)
      and @block <= piece.at < piece.at + piece.size <= @block_end()
      and every at in piece.at..piece.at + piece.size {
        @home_of(@position_of(at)) == piece.address + at - piece.at
      }
  }
}

// Where the stand-ins of the first few pieces end.
pub spec fn Plan.edge(self, pieces: [Bounced], count: Int) -> Int {
  if pieces.get(count - 1) is some(last) { last.at + last.size } else { @block }
}

// `open` is the entry that's being filled, and the next byte goes at its `end`. If that byte is
// bounced, its stand-in is at `next_at`.
pub type Layout {
  pub entries: List<Translation> = [],
  pub bounced: List<Bounced> = [],
  // How many of the entries have bounced bytes.
  pub bounce_pages: Size = 0,
  open: Translation,
  next_at: Size,
  pub plan: ProofOnly<Plan>,
}

pub spec fn Layout.reaches(self, page: Int) -> Bool {
  @open.reaches(page) or any entry in @entries { entry.reaches(page) }
}

pub spec fn Layout.bounced_size(self) -> Int { @bounced.sum(piece => piece.size) }

// Where the next byte goes, counting from the start of the first page.
spec fn Layout.position(self) -> Int { @entries.size * page_size + @open.end }

spec fn Layout.place_at(self, position: Int) -> Place { place_in(@entries + [@open], position) }

// The open entry has room, and any stand-ins that it has were the last to be given out. Only the
// first entry can start late.
spec fn Layout.is_orderly(self) -> Bool {
  @open.start <= @open.end < page_size
    and (@entries.is_empty() or @open.start == 0)
    and @open.has_whole_lead()
    and @open.tail_start == page_size
    and (@open.end == max(@open.start, @open.lead_end)
      or @open.bounce_at + @open.end - max(@open.start, @open.lead_end) == @next_at)
    and every entry in @entries { entry.has_whole_lead() }
}

spec fn Layout.has_advanced(self, before: Layout, size: Int) -> Bool {
  @is_orderly() and @position() == before.position() + size and @open.start <= before.open.start
}

spec fn Layout.follows_plan(self) -> Bool {
  0 <= @plan.start <= @plan.end() == @position()
    and @plan.block_end() == @next_at
    and @plan.is_met_by(@entries + [@open])
    and @plan.is_copied_by(@bounced)
}

// Whether the plan has gained the bytes of memory in start..end.
spec fn Plan.has_gained(self, before: Plan, start: Int, end: Int) -> Bool {
  @start == before.start
    and @block == before.block
    and @homes == before.homes + range_list(start, end)
}

// The first byte goes at `start` in the first page, and the stand-ins go end to end from `block`.
// The buffers have to be in memory.
pub fn lay_out(buffers: [Buffer], start: Offset, block: Size) -> Layout {
  require start < page_size
  proved require are_well_formed(buffers) and total_size(buffers) > 0
  claim result.entries.size == (start + total_size(buffers)).ceil_div(page_size)
  claim every entry in result.entries { entry.has_whole_lead() }
  claim every page: Int {
    if result.reaches(page) { memory.have_whole(buffers, page) }
  }

  claim are_remnants(result.bounced, buffers)
  claim result.bounced_size() == total_partial_size(buffers)

  // The buffers appear end to end.
  claim result.plan.start == start and result.plan.homes == addresses_of(buffers)
  claim result.plan.block == block and result.plan.positions.size == total_partial_size(buffers)
  claim result.plan.is_met_by(result.entries) and result.plan.is_copied_by(result.bounced)
  claim Size.of(result.plan.block_end()) is not none

  spec homes = addresses_of(buffers)
  claim if are_joined(buffers) {
    has_whole_pages_in_place(result.entries, start, homes, total_size(buffers))
  }

  var layout = Layout {
    open: Translation { start, end: start },
    next_at: block,
    plan: proof_only(Plan { start, block }),
  }

  layout.entries.reserve(buffers.size + 1)
  for index, buffer in buffers {
    invariant layout.is_orderly() and layout.open.start <= start
    invariant layout.position() == start + total_size(buffers[..index])
    invariant layout.next_at == block + layout.bounced_size() and layout.follows_plan()

    // The buffers so far are end to end.
    invariant layout.plan.homes == addresses_of(buffers[..index])
    invariant if are_joined(buffers) {
      has_whole_pages_in_place(
        layout.entries + [layout.open],
        start,
        homes,
        total_size(buffers[..index]),
      )
    }

    proof if are_joined(buffers) { memory.whole_pages_of_one(buffers, index) }
    layout.add_buffer(buffer)
  }

  if layout.open.end > layout.open.start { layout.close_entry() }
  layout
}

inline fn Layout.add_buffer(edit self, buffer: Buffer) {
  proved require buffer.address >= 0 and buffer.size >= 0 and @is_orderly() and @follows_plan()
  spec from = (old self).position()
  claim @has_advanced(old self, buffer.size)
  claim @follows_plan()
    and @plan.has_gained(old @plan, buffer.address, buffer.address + buffer.size)
  claim @next_at - old @next_at
    == @bounced_size() - (old self).bounced_size()
    == buffer.partial_size()
  claim every page: Int {
    if @reaches(page) { (old self).reaches(page) or buffer.has_whole(page) }
  }

  claim every piece in @bounced { (old @bounced).has(piece) or piece.is_remnant_of(buffer) }
  claim every position in 0..from { @place_at(position) == (old self).place_at(position) }
  claim every position in from..from + buffer.size {
    (@place_at(position) is :in_memory(_))
      == buffer.has_whole((buffer.address + position - from) / page_size)
  }

  first_whole = buffer.address.ceil_div(page_size)
  end_whole = buffer.end() / page_size
  if first_whole < end_whole {
    @add_bounced(buffer.address, first_whole * page_size)
    @add_whole_pages(first_whole, end_whole)
    @add_bounced(end_whole * page_size, buffer.end())
  } else {
    @add_bounced(buffer.address, buffer.end())
  }
}

// Adds the bytes of memory in start..end, by way of bounce pages.
fn Layout.add_bounced(edit self, start: Size, end: Size) {
  proved require start <= end and @is_orderly() and @follows_plan()
  claim @has_added_bounced(old self, end - start)
  claim @follows_plan() and @plan.has_gained(old @plan, start, end)
  claim @bounced_size() == (old self).bounced_size() + end - start
  claim every page: Int {
    if @reaches(page) { (old self).reaches(page) }
  }

  claim every piece in @bounced {
    (old @bounced).has(piece) or (start <= piece.address and piece.address + piece.size <= end)
  }

  if start == end { return }
  @bounced.push(Bounced { address: start, size: end - start, at: @next_at })
  spec from = @position()
  var left = end - start
  while left > 0 {
    invariant left >= 0 and @has_added_bounced(old self, end - start - left)

    has_bounce_page = @open.end > max(@open.start, @open.lead_end)
    if not has_bounce_page {
      @open.bounce_at = @next_at
      @bounce_pages += 1
    }

    size = min(left, page_size - Int(@open.end))
    left -= size
    @next_at += size
    @open.end += u16(size)
    if @open.end == page_size { @close_entry() }
  }

  @plan = proof_only(
    Plan {
      ..@plan,
      homes: @plan.homes + range_list(start, end),
      positions: @plan.positions + range_list(from, @position()),
    }
  )
}

spec fn Layout.has_added_bounced(self, before: Layout, size: Int) -> Bool {
  @has_advanced(before, size) and @next_at == before.next_at + size and every position: Int {
    @place_at(position)
      == if before.position() <= position < @position() {
        :in_pool(before.next_at + position - before.position())
      } else {
        before.place_at(position)
      }
  }
}

// Adds the pages of memory in first..end, in place.
fn Layout.add_whole_pages(edit self, first: Size, end: Size) {
  proved require first <= end and @is_orderly() and @follows_plan()
  claim @has_added_in_place(old self, first, end) and @bounced == old @bounced
  claim @follows_plan() and @plan.has_gained(old @plan, first * page_size, end * page_size)
  claim @next_at == old @next_at
  claim every page: Int {
    if @reaches(page) { (old self).reaches(page) or first <= page < end }
  }

  @plan = proof_only(
    Plan { ..@plan, homes: @plan.homes + range_list(first * page_size, end * page_size) }
  )

  shift = @open.end
  if shift == 0 {
    for page in first..end {
      invariant @has_added_in_place(old self, first, page)

      @entries.push(Translation { end: page_size, lead_end: page_size, lead_page: u32(page) })
    }

    return
  }

  // Each page starts in the open entry, and ends in the next one.
  for page in first..end {
    invariant @has_added_in_place(old self, first, page) and @open.end == shift

    @entries.push(Translation { ..@open, end: page_size, tail_start: shift, tail_page: u32(page) })
    @open = Translation { end: shift, lead_end: shift, lead_page: u32(page) }
  }
}

spec fn Layout.has_added_in_place(self, before: Layout, first: Int, end: Int) -> Bool {
  @has_advanced(before, (end - first) * page_size) and every position: Int {
    @place_at(position)
      == if before.position() <= position < @position() {
        :in_memory(first * page_size + position - before.position())
      } else {
        before.place_at(position)
      }
  }
}

fn Layout.close_entry(edit self) {
  @entries.push(@open)
  @open = Translation {}
}
