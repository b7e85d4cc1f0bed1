// Times mappings and transfers in a machine with 1 GiB of memory.
import gatekeeper { Access, Buffer, DeviceId, Gatekeeper, page_size }

const memory_pages = 1 << 18

// Reports the best of five rounds.
fn measure<E>(name: Str, calls: Int, call: fn(Int) fails E) fails E {
  var best = 1h
  for _ in 0..5 {
    start = Clock.monotonic()
    for number in 0..calls { call(number) }
    best = min(best, Clock.monotonic() - start)
  }

  nanoseconds = best.float_seconds() * 1e9 / F64(calls)
  Console.print("{name.pad_end(56)} {nanoseconds.to_fixed(0).pad_start(9)} ns")
}

fn measure_mapping(
  edit gate: Gatekeeper,
  nic: DeviceId,
  name: Str,
  calls: Int,
  buffers: [Buffer],
  access: Access,
) {
  measure("map and unmap {name}", calls, number => {
    gate.unmap(gate.map(nic, u64(number % 1024 * page_size), buffers, access))
  })
}

// Every other call makes the mapping readable, which is the costly way.
fn measure_access(edit gate: Gatekeeper, nic: DeviceId, name: Str, calls: Int, buffers: [Buffer]) {
  mapping = gate.map(nic, 1 << 50, buffers, :read_only)
  measure("set the access of {name}", calls, number => {
    gate.set_access(mapping, if number % 2 == 0 { :write_only } else { :read_only })
  })

  gate.unmap(mapping)
}

// Multiplying by an odd number visits every page once, out of order.
fn scattered_pages(count: Size) -> List<Buffer> {
  List.filled_by(count, i => Buffer {
    address: i * 40_503 % memory_pages * page_size,
    size: page_size,
  })
}

fn main() {
  var gate = Gatekeeper.new(memory_pages)
  gate.memory().fill(1)
  nic = gate.attach()

  packet = [Buffer { address: 100, size: 1500 }]
  everything = [Buffer { address: 0, size: memory_pages * page_size }]
  measure_mapping(edit gate, nic, "one page", 1_000_000, scattered_pages(1), :read_write)
  measure_mapping(edit gate, nic, "1,500 bounced bytes to send", 1_000_000, packet, :read_only)
  measure_mapping(edit gate, nic, "1,500 bounced bytes to receive", 1_000_000, packet, :write_only)
  measure_mapping(edit gate, nic, "256 scattered pages", 20_000, scattered_pages(256), :read_write)
  measure_mapping(edit gate, nic, "1 GiB in one buffer", 10, everything, :read_write)
  measure_mapping(
    edit gate,
    nic,
    "1 GiB of scattered pages",
    10,
    scattered_pages(memory_pages),
    :read_write,
  )

  jumbo = [Buffer { address: 100, size: 9000 }]
  fragments = List.filled_by(3, i => Buffer { address: i * 5000, size: 100 })
  measure_mapping(edit gate, nic, "9,000 unaligned bytes", 200_000, jumbo, :read_write)
  measure_mapping(edit gate, nic, "three small buffers", 200_000, fragments, :read_write)
  measure("map and unmap a packet, each far from the last", 200_000, n => {
    gate.unmap(gate.map(nic, u64(n) << 30, packet, :read_only))
  })

  measure("make a machine of 16 pages, and map a packet", 20_000, _ => {
    var tiny = Gatekeeper.new(16)
    tiny.unmap(tiny.map(tiny.attach(), 0, packet, :read_only))
  })

  var small = [u8(7); 64], large = List.filled(1 << 20, u8(7))
  _ = gate.map(nic, 0, scattered_pages(memory_pages), :read_write)
  _ = gate.map(nic, 1 << 40, packet, :read_write)
  measure(
    "read 64 bytes, remembered",
    5_000_000,
    n => gate.device_read(nic, u64(n % 64 * 64), edit small),
  )
  measure("read 64 bytes, anywhere in 1 GiB", 1_000_000, n => {
    gate.device_read(nic, u64(n * 7919 % memory_pages * page_size), edit small)
  })

  measure(
    "write 64 bytes, remembered",
    5_000_000,
    n => gate.device_write(nic, u64(n % 64 * 64), small),
  )
  measure(
    "write 1,500 bounced bytes",
    1_000_000,
    _ => gate.device_write(nic, 1 << 40, large[..1500]),
  )
  measure("write the same page again", 200_000, _ => gate.device_write(nic, 0, large[..page_size]))
  measure("read a page, anywhere in 1 GiB", 100_000, n => {
    gate.device_read(nic, u64(n * 7919 % memory_pages * page_size), edit large[..page_size])
  })

  _ = gate.map(nic, (1 << 41) + 100, scattered_pages(memory_pages), :read_write)
  measure("read 64 bytes, anywhere in 1 GiB that's out of step", 1_000_000, n => {
    gate.device_read(nic, u64((1 << 41) + 200 + n * 7919 % memory_pages * page_size), edit small)
  })

  measure("write 1 MiB", 500, _ => gate.device_write(nic, 0, large))
  measure("copy 1 MiB with no gatekeeper", 500, _ => gate.memory()[..large.size].copy_from(large))

  measure_access(edit gate, nic, "one page", 1_000_000, scattered_pages(1))
  measure_access(edit gate, nic, "1,500 bounced bytes", 1_000_000, packet)
  measure_access(edit gate, nic, "1 GiB", 10, everything)
  for i in 0..200_000 {
    _ = gate.map(nic, u64((1 << 42) + (i << 16)), packet, :write_only)
  }

  measure_access(edit gate, nic, "one page, among 200,000 mappings", 1_000_000, scattered_pages(1))
}
