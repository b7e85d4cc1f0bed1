// Times many calls that each take back little, on machines that have lent a lot.
import gatekeeper { Buffer, DeviceId, Gatekeeper, Holding, page_size }
import ./fixtures { keep_reclaiming, two_devices, whole_page }
import ./timing { ensure, timed }

const count = 200_000
const repeats = 100_000

fn lend_and_reclaim(edit gate: Gatekeeper, disk: DeviceId, situation: Str) {
  page = Buffer { address: page_size, size: page_size }
  timed("lend a page and reclaim it, {situation}", () => {
    for _ in 0..repeats {
      mapping = gate.map(disk, 0x8000, [page], :read_write)
      entry = Holding { mapping, access: :read_write, buffers: [page] }
      ensure(gate.reclaim(page.address, page.size) == [entry], "the page has other holders")
    }
  })
}

// They end by a reset, or else all but the last are unmapped.
fn after_mappings_have_ended(is_reset: Bool) {
  var (gate, nic, disk) = two_devices()
  mappings = List.filled_by(count, i => {
    gate.map(nic, u64(i * page_size), [Buffer { address: 16 * (i % 256), size: 16 }], :read_write)
  })

  if is_reset {
    _ = gate.reset(nic)
  } else {
    for mapping in mappings[..count - 1] { gate.unmap(mapping) }
  }

  left = gate.list(nic)
  ensure(left.map(entry => entry.mapping) == mappings.last_items(Int(not is_reset)), "wrong list")

  situation = if is_reset { "after a reset" } else { "after unmapping" }
  lend_and_reclaim(edit gate, disk, situation)
  timed("list, {situation}", () => {
    for _ in 0..repeats { ensure(gate.list(nic) == left, "the list has changed") }
  })

  timed("reset, {situation}", () => {
    ensure(gate.reset(nic) == left, "the first reset has the wrong entries")
    for _ in 1..repeats {
      ensure(gate.reset(nic).is_empty(), "a later reset has entries")
    }
  })
}

fn after_devices_have_gone() {
  var (gate, _, disk) = two_devices()
  for _ in 0..count { _ = gate.detach(gate.attach()) }
  lend_and_reclaim(edit gate, disk, "after devices have been detached")
  ensure(gate.attach().number == count + 2, "a number was used again")
}

// A detach that looked at the whole index would take minutes over this.
fn detach_one_by_one() {
  var (gate, nic, _) = two_devices()
  ids = List.filled_by(repeats, _ => gate.attach())
  for id in ids { _ = gate.map(id, 0x1000, [whole_page(1)], :read_write) }
  keep_reclaiming(edit gate, nic)

  timed("detach each device, with its mapping filed", () => {
    for id in ids {
      ensure(gate.detach(id).size == 1, "detach ended the wrong number")
    }
  })

  ensure(not gate.is_page_lent(1), "the page is still lent")
}

fn reclaim_one_by_one(size: Int) {
  var (gate, nic, _) = two_devices(count)
  entries = List.filled_by(count, i => {
    buffers: List<Buffer> = [Buffer { address: i * size, size }]
    mapping = gate.map(nic, u64(i * page_size), buffers, :read_write)
    Holding { mapping, access: :read_write, buffers }
  })

  timed("reclaim each buffer of {size} bytes", () => {
    for i, entry in entries {
      ensure(gate.reclaim(i * size, size) == [entry], "a buffer has the wrong holders")
    }
  })

  for page in 0..count { ensure(not gate.is_page_lent(page), "a page is still lent") }
}

fn beside_a_large_mapping(address: u64) {
  var (gate, nic, disk) = two_devices(262_160)
  large = Buffer { address: 65536, size: 1 << 30 }
  mapping = gate.map(nic, address, [large], :read_write)
  lend_and_reclaim(edit gate, disk, "with 1 GiB lent at {address}")
  entry = Holding { mapping, access: :read_write, buffers: [large] }
  ensure(gate.reclaim(1_073_807_359, 1) == [entry], "the last byte has the wrong holders")
}

fn main() {
  after_mappings_have_ended(is_reset: true)
  after_mappings_have_ended(is_reset: false)
  after_devices_have_gone()
  detach_one_by_one()
  reclaim_one_by_one(page_size)
  reclaim_one_by_one(page_size / 2)
  beside_a_large_mapping(0)
  beside_a_large_mapping(1)
}
