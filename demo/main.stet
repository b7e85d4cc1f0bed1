// A network card receives a packet into three scattered buffers. Then it goes looking for the
// password that's next to the first of them.
import gatekeeper { Buffer, Gatekeeper, page_size }

// The driver chose this address, and told the card.
const packet_address: u64 = 0x8000_0000

// A device's code is given only a way to write at its own addresses, and never the Gatekeeper.
fn receive_packet<E>(write: fn(u64, [u8]) fails E) fails E {
  write(packet_address, "HEADER" + "x".repeat(2 * page_size) + "END")
}

fn main() {
  var gate = Gatekeeper.new(16)
  nic = gate.attach()
  gate.memory()[106..113].copy_from("hunter2")

  header = Buffer { address: 100, size: 6 }
  body = Buffer { address: 8 * page_size, size: 2 * page_size }
  trailer = Buffer { address: 20_000, size: 3 }
  packet = gate.map(nic, packet_address, [header, body, trailer], :write_only)
  Console.print("mapped {packet.size} bytes, of which {packet.bounced_size} are bounced")

  receive_packet((address, bytes) => gate.device_write(nic, address, bytes))

  // The card tries to read the packet back, and to write just past its end.
  var stolen = [u8(0); 13]
  gate.device_read(nic, packet_address, edit stolen) catch _ {}
  gate.device_write(nic, packet_address + u64(packet.size), "overrun") catch _ {}

  // It tries again once the driver has taken the buffers back.
  gate.unmap(packet)
  gate.device_write(nic, packet_address, "too late") catch _ {}

  Console.print("the header and its neighbor: {gate.memory()[100..113].utf8_lossy()}")
  Console.print("the trailer: {gate.memory()[trailer.address..trailer.end()].utf8_lossy()}")
  for fault in gate.take_faults(nic).records { Console.print("fault: {fault}") }
}
