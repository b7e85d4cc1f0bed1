// Blocks of the bounce pool lie end to end, and are reused without being cleared.
import gatekeeper { Access, Buffer, page_size }
import /test/fixtures { span }
import ./helpers { machine, seen_by }

// Two pieces make a short loan, and three a mixed one. Both come to 60 bytes, so they get blocks of
// the same class.
fn pieces_at(address: Int, count: Int) -> List<Buffer> {
  List.filled_by(count, i => span(address + 100 * i, 60 / count))
}

fn bytes_of(memory: [u8], pieces: [Buffer]) -> List<u8> {
  pieces.flat_map(piece => copy memory[piece.address..piece.end()])
}

test "a mapping gets nothing from the one that had its block before" {
  var (gate, nic) = machine()
  gate.memory()[..page_size].fill('S')
  earlier_access = each(Access.all)
  earlier = gate.map(nic, 0, pieces_at(0, each(2, 3)), earlier_access)
  if earlier_access != :read_only {
    from = each(0, 1)
    gate.device_write(nic, u64(from), List.filled(60 - from, u8('W')))
  }

  gate.unmap(earlier)

  access = each(Access.all)
  pieces = pieces_at(page_size, each(2, 3))
  mapping = gate.map(nic, 0, pieces, access)
  var expected = List.filled(60, u8('.'))
  if access != :read_only {
    at = each(0, 29)
    gate.device_write(nic, u64(at), "new")
    expected[at..at + 3].copy_from("new")
  }

  if access != :write_only { expect seen_by(edit gate, nic, 0, 60) == expected }
  gate.unmap(mapping)
  expect bytes_of(gate.memory(), pieces) == expected
}

test "mappings whose blocks are neighbors keep their bytes apart" {
  var (gate, nic) = machine()

  // These sizes fill their blocks to the last byte.
  size = each(16, 64, 256, 512, 2048)
  access = each(Access.write_only, :read_write)
  mappings = List.filled_by(3, i => {
    gate.map(nic, u64(i * page_size), [span(i * page_size, size)], access)
  })

  // Writing the last byte first makes even a receive buffer use the pool's marks.
  for i in [1, 0, 2] {
    gate.device_write(nic, mappings[i].address + u64(size - 1), [u8(i)])
    gate.device_write(nic, mappings[i].address, List.filled(size - 1, u8(i)))
  }

  for i, mapping in mappings {
    expected = List.filled(size, u8(i))
    if access == :read_write {
      expect seen_by(edit gate, nic, mapping.address, size) == expected
    }

    gate.unmap(mapping)
    expect gate.memory()[i * page_size..][..size + 1] == expected + ['.']
  }
}
