// A mapping of any shape: whole pages wherever they fall, with bounced bytes between them.
import ./bounce { BouncePool }
import ./layout { Bounced, are_remnants, lay_out }
import ./memory { Buffer, are_well_formed, join_neighbors, total_size }
import ./translation { Access, Offset, Run, Translation, page_size }

// `translations` has an item for each of the device's pages.
pub type MixedLoan {
  pub readonly buffers: List<Buffer>,
  pub readonly translations: List<Translation>,
  pub readonly bounced_size: Size,
  pub readonly bounce_pages: Size,
  bounced: List<Bounced>,
}
  // Only bytes of the buffers are copied, and none from a page that its buffer covers completely.
  claim are_remnants(@bounced, @buffers)

pub fn MixedLoan.new(
  pieces: [Buffer],
  start: Offset,
  access: Access,
  edit pool: BouncePool,
) -> MixedLoan {
  proved require are_well_formed(pieces) and total_size(pieces) > 0
  require start < page_size

  buffers = join_neighbors(pieces)
  bounced_size = buffers.sum(buffer => buffer.bounced_size())
  block = if bounced_size > 0 { pool.allocate(bounced_size) } else { 0 }
  layout = lay_out(buffers, start, access, block)
  MixedLoan {
    buffers,
    bounced_size,
    bounce_pages: layout.bounce_pages,
    translations: take layout.entries,
    bounced: take layout.bounced,
  }
}

// Visits a page of memory once for each buffer that has a byte in it.
pub fn MixedLoan.each_page(self, visit: fn(Size)) {
  for buffer in @buffers {
    for page in buffer.address / page_size..buffer.end().ceil_div(page_size) { visit(page) }
  }
}

// The bytes from a position on, counting from the start of the device's first page.
pub fn MixedLoan.run_from(self, position: Size) -> Run? {
  translation = @translations[position / page_size]
  offset = position % page_size
  if translation.start <= offset < translation.end { translation.run_from(offset) } else { none }
}

pub fn MixedLoan.copy_in(self, memory: [u8], edit pool: BouncePool) {
  for piece in @bounced {
    pool.fill(piece.at, memory[piece.address..piece.address + piece.size])
  }
}

pub fn MixedLoan.copy_back(self, edit memory: [u8], edit pool: BouncePool) {
  claim every at in 0..memory.size {
    memory[at] == (old memory)[at]
      or any piece in @bounced { piece.address <= at < piece.address + piece.size }
  }

  for piece in @bounced {
    pool.collect(piece.at, edit memory[piece.address..piece.address + piece.size])
  }
}

pub fn MixedLoan.release(self, edit pool: BouncePool) {
  if @bounced.first() is some(first) { pool.release(first.at, @bounced_size) }
}
