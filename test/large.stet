// Tries the package at a real size: a memory of 4 GiB, one mapping of a scattered 1 GiB, and
// 200,000 small ones.
import gatekeeper { Buffer, Gatekeeper, page_size }
import ./fixtures { Shape }
import ./timing { ensure }

const memory_pages = 1 << 18

// The number of the page that comes at this index. Page 0 is kept for a small header.
fn scattered(index: Int) -> Int { (index + 1) * 40_503 % memory_pages }

// The header pushes every whole page off the device's page boundaries.
fn fill_one_large_mapping(edit gate: Gatekeeper) {
  disk = gate.attach()
  count = memory_pages - 1
  header = Buffer { address: 1, size: 100 }
  pages = List.filled_by(count, i => Buffer { address: scattered(i) * page_size, size: page_size })
  mapping = gate.map(disk, 1 << 63, [header] + pages, :write_only)
  ensure(mapping.bounced_size == header.size, "a whole page was bounced")

  var block = List.filled(page_size, u8(0))
  for index in 0..count {
    block.store_le32(0, u32(index))
    block.store_le32(page_size - 4, u32(index))
    gate.device_write(disk, mapping.address + u64(header.size + index * page_size), block)
  }

  gate.set_access(mapping, :read_only)
  gate.device_read(disk, mapping.address + u64(mapping.size - page_size), edit block)
  ensure(block.le32(0) == u32(count - 1), "the device can't read back its last page")

  gate.unmap(mapping)
  for index, page in pages {
    bytes = gate.memory()[page.address..page.end()]
    ensure(bytes.le32(0) == u32(index), "a page has the wrong start")
    ensure(bytes.le32(page_size - 4) == u32(index), "a page has the wrong end")
  }

  ensure(gate.memory()[..page_size].all(byte => byte == 0), "the header's page changed")
}

// Each buffer is 4 bytes from the next, and they're mapped far apart.
fn fill_many_small_mappings(edit gate: Gatekeeper) {
  nic = gate.attach()
  count = 200_000
  gate.memory()[..count * 8].fill(0xff)
  mappings = List.filled_by(count, i => {
    gate.map(nic, u64(i) << 16, [Buffer { address: i * 8, size: 4 }], :read_write)
  })

  for index, mapping in mappings {
    gate.device_write(nic, mapping.address, u32(index).le_bytes())
  }

  for mapping in mappings { gate.unmap(mapping) }
  for index in 0..count {
    ensure(gate.memory().le32(index * 8) == u32(index), "a small buffer is wrong")
    ensure(gate.memory().le32(index * 8 + 4) == u32.max_value(), "a neighbor changed")
  }

  ensure(gate.bounce_pages_in_use(nic) == 0, "a bounce page is still in use")
}

// A memory this large is claimed from the host only as it's used.
fn reach_past_4_gib() {
  pages = (1 << 20) + 2
  var gate = Gatekeeper.new(pages)
  nic = gate.attach()
  end = pages * page_size
  for shape in Shape.all {
    size = shape.size(odd_bytes: 3)
    mapping = gate.map(nic, 0, [Buffer { address: end - size, size }], :write_only)
    gate.device_write(nic, u64(size - 2), u16(size).le_bytes())
    gate.unmap(mapping)
    ensure(gate.memory().le16(end - 2) == u16(size), "the last bytes of a large memory are wrong")
  }
}

fn main() {
  reach_past_4_gib()
  var gate = Gatekeeper.new(memory_pages)
  fill_one_large_mapping(edit gate)
  fill_many_small_mappings(edit gate)
  for page in 0..memory_pages { ensure(not gate.is_page_lent(page), "a page is still lent") }
}
