import /test/fixtures { keep_reclaiming, span, two_devices, whole_page }

fn Gatekeeper.notes_of(self, id: DeviceId) -> Int {
  @index.find(span(0, @ram.bytes.size)).count(note => note.tag.device == id.number)
}

fn Gatekeeper.lend_often(edit self, id: DeviceId, page: Int, times: Size) -> List<Mapping> {
  List.filled_by(times, i => @map(id, u64((i + 1) * page_size), [whole_page(page)], :read_write))
}

test "the index has no note of a detached device, however many it has of another" {
  var (gate, nic, disk) = two_devices()
  kept = gate.lend_often(nic, 1, times: 1000)
  ended = gate.lend_often(disk, 2, times: 100)
  keep_reclaiming(edit gate, nic)
  for mapping in ended[..50] { gate.unmap(mapping) }
  expect gate.notes_of(disk) == 100

  expect gate.detach(disk).map(entry => entry.mapping) == ended[50..]
  expect gate.notes_of(disk) == 0
  expect gate.reclaim(4096, 1).map(entry => entry.mapping) == kept
}
