// Checks that a device can't slow its driver's calls by its choice of which bytes to write. Each
// call that goes through the bounced bytes is timed after writes of many patterns.
import gatekeeper { Buffer, Gatekeeper }
import random
import ./fixtures { Shape }
import ./timing { ensure }

const count = 100

// That's a second for 200,000 buffers of 1,500 bytes.
const min_bytes_per_second = 200_000 * 1500

type Call = sync | unmap | make_read_only | make_readable | reclaim | reset

// Returns the best of several times, for mappings in which the device has written these offsets.
fn time(call: Call, buffers: [Buffer], offsets: [Int]) -> Duration {
  var gate = Gatekeeper.new(4), best = 1h
  nic = gate.attach()
  for _ in 0..10 {
    mappings = List.filled_by(count, i => gate.map(nic, u64(i) << 16, buffers, :write_only))
    for mapping in mappings {
      for offset in reverse offsets { gate.device_write(nic, mapping.address + u64(offset), "x") }
    }

    start = Clock.monotonic()
    for mapping in mappings {
      match call {
        :sync => gate.sync(mapping)
        :unmap => gate.unmap(mapping)
        :make_read_only => gate.set_access(mapping, :read_only)
        :make_readable => gate.set_access(mapping, :read_write)
        :reclaim => _ = gate.reclaim(buffers[0].address, 1)
        :reset => _ = gate.reset(nic)
      }
    }

    best = min(best, Clock.monotonic() - start)
    _ = gate.reset(nic)
  }

  best
}

fn main() {
  var rng = random.new(1)

  // An aligned mapping has no bounced bytes.
  for shape in [Shape.short, :mixed] {
    size = shape.size(odd_bytes: 1500)
    buffers = [Buffer { address: 100, size }]
    all = List.filled_by(size, offset => offset)
    patterns = [
      ("every byte", all),
      ("every other byte", all.filter(offset => offset % 2 == 0)),
      ("two bytes in three", all.filter(offset => offset % 3 != 0)),
      ("one byte in eight", all.filter(offset => offset % 8 == 0)),
      ("all but one in 64", all.filter(offset => offset % 64 != 0)),
      ("bytes at random", all.filter(_ => rng.below(2) == 0)),
    ]

    limit = 1s * (count * size) / min_bytes_per_second
    for call in Call.all {
      for (name, offsets) in patterns {
        took = time(call, buffers, offsets)
        ensure(took < limit, "{call} took {took}, with {name} of {size} written")
      }
    }
  }
}
