fn layout_of(start: Offset, pieces: [(Int, Int)]) -> Layout {
  buffers = pieces.map(((address, size)) => Buffer { address, size })
  lay_out(buffers, start, 0)
}

test "aligned pages get an entry each, and nothing is bounced" {
  layout = layout_of(0, [(5 * page_size, 2 * page_size), (page_size, page_size)])
  expect layout.bounced.is_empty()
  expect layout.entries == [u32(5), 6, 1].map(lead_page => {
    Translation { end: page_size, lead_end: page_size, lead_page }
  })
}

test "only the two ends of an unaligned buffer are bounced" {
  layout = layout_of(4000, [(4000, 96 + page_size + 10)])
  expect layout.bounced == [
    Bounced { address: 4000, size: 96, at: 0 },
    Bounced { address: 2 * page_size, size: 10, at: 96 },
  ]

  expect layout.entries == [
    Translation { start: 4000, end: page_size },
    Translation { end: page_size, lead_end: page_size, lead_page: 1 },
    Translation { end: 10, bounce_at: 96 },
  ]
}

test "whole pages stay in place when small buffers push them off a boundary" {
  layout = layout_of(0, [(10, 100), (3 * page_size, page_size), (500, 7), (page_size, page_size)])
  expect layout.bounced.map(piece => (piece.address, piece.size)) == [(10, 100), (500, 7)]
  expect layout.entries == [
    Translation { end: page_size, tail_start: 100, tail_page: 3 },
    Translation {
      end: page_size,
      lead_end: 100,
      lead_page: 3,
      bounce_at: 100,
      tail_start: 107,
      tail_page: 1,
    },
    Translation { end: 107, lead_end: 107, lead_page: 1 },
  ]
}

test "small buffers share a bounce page, and spill into the next" {
  layout = layout_of(0, [(1, 3000), (9000, 3000)])
  expect layout.bounced
    == [Bounced { address: 1, size: 3000, at: 0 }, Bounced { address: 9000, size: 3000, at: 3000 }]

  expect layout.entries.map(entry => (entry.bounce_at, entry.end))
    == [(0, page_size), (page_size, 1904)]
  expect layout.bounce_pages == 2
}
