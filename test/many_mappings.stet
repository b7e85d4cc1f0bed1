// Times the calls that find, change and take back mappings, with 200,000 of them live.
import gatekeeper { Access, Buffer, DeviceId, Gatekeeper, page_size }
import ./fixtures { Shape }
import ./timing { ensure, timed }

const count = 200_000

fn take_back_small_buffers() {
  var gate = Gatekeeper.new(16)
  nic = gate.attach()
  for i in reverse 0..count {
    _ = gate.map(
      nic,
      u64(i * page_size),
      [Buffer { address: 16 * (i % 256), size: 16 }],
      :read_write,
    )
  }

  listed = timed("list", () => gate.list(nic))
  ensure(listed.size == count, "the list has the wrong size")
  for i, entry in listed {
    ensure(entry.mapping.address == u64(i * page_size), "the list is out of order")
  }

  timed("reclaim a free page a million times", () => {
    for _ in 0..1_000_000 {
      ensure(gate.reclaim(page_size, page_size).is_empty(), "a free page has a holder")
    }
  })

  ensure(timed("holders", () => gate.holders(0, page_size)) == listed, "page 0 has other holders")
  ensure(timed("reclaim", () => gate.reclaim(0, 1)).size == 782, "reclaim ended the wrong number")
  ensure(timed("detach", () => gate.detach(nic)).size == 199_218, "detach ended the wrong number")
  ensure(not gate.is_page_lent(0), "page 0 is still lent")
}

// The mappings are of every shape and in no order, and each has something to copy back.
fn lend_scattered(edit gate: Gatekeeper, ids: [DeviceId]) {
  buffers = Shape.all.map(shape => shape.samples()[0])
  for i in 0..count {
    id = ids[i % ids.size]
    mapping = gate.map(id, u64(i * 7919 % count) << 16, [buffers[i % 3]], :read_write)
    gate.device_write(id, mapping.address, "data")
  }
}

fn take_back_every_shape() {
  var gate = Gatekeeper.new(16)
  ids = List.filled_by(1000, _ => gate.attach())
  lend_scattered(edit gate, ids[..1])
  ensure(timed("reset", () => gate.reset(ids[0])).size == count, "reset ended the wrong number")

  lend_scattered(edit gate, ids)
  ended = timed("reclaim all from 1,000 devices", () => gate.reclaim(0, 16 * page_size))
  ensure(ended.size == count, "reclaim ended the wrong number")
  for page in 0..16 { ensure(not gate.is_page_lent(page), "a page is still lent") }
}

// A call that looked at every mapping would take minutes over this.
fn set_every_access() {
  var gate = Gatekeeper.new(16)
  nic = gate.attach()
  lend_scattered(edit gate, [nic])
  listed = gate.list(nic)
  for access in [Access.write_only, :read_only] {
    timed("set each to {access.name}", () => {
      for entry in listed { gate.set_access(entry.mapping, access) }
    })

    ensure(gate.list(nic).all(entry => entry.access == access), "a mapping has its old access")
  }
}

fn reset_after_scattered_writes() {
  var gate = Gatekeeper.new(count)
  nic = gate.attach()
  for i in 0..count {
    buffer = Buffer { address: i * page_size, size: 1500 }
    mapping = gate.map(nic, u64(buffer.address), [buffer], :write_only)
    for offset in 0..buffer.size by 2 { gate.device_write(nic, mapping.address + u64(offset), "x") }
  }

  gate.memory()[1] = 'o'
  ended = timed("reset, with every other byte written", () => gate.reset(nic))
  ensure(ended.size == count, "reset ended the wrong number")
  ensure(gate.memory()[..4] == "xox".bytes + [0], "the first buffer is wrong")
  ensure(gate.memory()[819_197_402..][..2] == "x".bytes + [0], "the last buffer is wrong")
}

fn main() {
  take_back_small_buffers()
  take_back_every_shape()
  set_every_access()
  reset_after_scattered_writes()
}
