// Times a network card, a disk and an accelerator that share 1 GiB of memory.
//
//     load [BURST [PART...]]
//
// The devices take turns, each with the work of BURST packets, which is 32 by default. Name parts
// (receive, send, ring, disk, accelerator) to run only those. It prints a checksum of what the
// devices read and of the memory that they leave, so that two builds can be compared.
import gatekeeper { Access, Buffer, DeviceId, Gatekeeper, Mapping, page_size }

const packets = 10_000_000
const packets_per_request = 50
const packets_per_sync = 32
const packets_per_fault_check = 100_000

// Each quarter of memory has its own use. The first has the rings and the small buffers.
const quarter = 256 << 20
const quarter_pages = quarter / page_size
const receive_base = 0
const header_base = 4 << 20
const ring_base = (5 << 20) + 1000
const small_base = 8 << 20
const payload_base = quarter
const disk_base = 2 * quarter
const accelerator_base = 3 * quarter

// A generator that costs little beside the calls that are being timed.
type Dice { state: u64 }

fn Dice.below(edit self, limit: Int) -> Int {
  @state = @state *% 6_364_136_223_846_793_005 +% 1_442_695_040_888_963_407
  Int(@state.mul_high(u64(limit)))
}

const packet_sizes = [64, 64, 64, 64, 64, 64, 64, 576, 576, 576, 576, 1500]

type Machine { gate: Gatekeeper, dice: Dice, bytes: [u8; page_size], checksum: u64 = 0 }

fn Machine.add_to_checksum(edit self, value: u64) { @checksum = @checksum.rotate_left(7) +% value }

fn Machine.read(edit self, id: DeviceId, address: u64, size: Int) {
  @gate.device_read(id, address, edit @bytes[..size])
  @add_to_checksum(@bytes[size - 1])
}

fn Machine.write(edit self, id: DeviceId, address: u64, size: Int) {
  @gate.device_write(id, address, @bytes[..size])
}

fn Machine.packet_size(edit self) -> Int { packet_sizes[@dice.below(packet_sizes.size)] }

const receive_slots = 1024
const send_slots = 256
const header_size = 66
const descriptor_size = 16
const descriptors = 250

type Card {
  id: DeviceId,
  ring: Mapping,
  receiving: List<Mapping>,
  sending: Deque<Mapping> = Deque(),
  payload_offset: Int = 0,
  next_descriptor: Int = 0,
}

fn map_receive_buffer(edit gate: Gatekeeper, id: DeviceId, slot: Int) -> Mapping {
  buffer = Buffer { address: receive_base + slot * 2048, size: 2048 }
  gate.map(
    id,
    u64(0x1000_0000 + slot * page_size + buffer.address % page_size),
    [buffer],
    :write_only,
  )
}

fn Card.new(edit gate: Gatekeeper) -> Card {
  id = gate.attach()
  buffer = Buffer { address: ring_base, size: descriptors * descriptor_size }
  ring = gate.map(id, u64(0x10_0000 + ring_base % page_size), [buffer], :read_write)
  receiving = List.filled_by(receive_slots, slot => map_receive_buffer(edit gate, id, slot))
  Card { id, ring, receiving }
}

fn Card.receive(edit self, edit machine: Machine, number: Int) {
  slot = number % receive_slots
  machine.write(@id, @receiving[slot].address, machine.packet_size())
  machine.gate.unmap(@receiving[slot])
  @receiving[slot] = map_receive_buffer(edit machine.gate, @id, slot)
}

// Both the payloads and the card's addresses move round a window of 256 MiB.
fn Card.send(edit self, edit machine: Machine, number: Int) {
  if @sending.size == send_slots { @finish_sending(edit machine) }
  size = machine.packet_size()
  @payload_offset = (@payload_offset + 1501 + machine.dice.below(1024)) % (quarter - page_size)
  header = Buffer { address: header_base + number % send_slots * 128, size: header_size }
  payload = Buffer { address: payload_base + @payload_offset, size }
  address = u64((1 << 32) + number % quarter_pages * page_size)
  @sending.push_back(machine.gate.map(@id, address, [header, payload], :read_only))
}

fn Card.finish_sending(edit self, edit machine: Machine) {
  packet = @sending.pop_front() else return
  machine.read(@id, packet.address, packet.size)
  machine.gate.unmap(packet)
}

// The driver fills one descriptor, and the card completes the one that's half a ring behind it.
fn Card.exchange_descriptors(edit self, edit machine: Machine) {
  number = @next_descriptor
  @next_descriptor += 1
  filled = ring_base + number % descriptors * descriptor_size
  machine.gate.memory().store_le64(filled, u64(number))
  machine.gate.memory().store_le64(filled + 8, machine.checksum)
  completed = (number + descriptors / 2) % descriptors * descriptor_size
  machine.write(@id, @ring.address + u64(completed), descriptor_size)
  if @next_descriptor % packets_per_sync == 0 { machine.gate.sync(@ring) }
}

const disk_slots = 64

type Request { mapping: Mapping, access: Access }
type Disk { id: DeviceId, requests: Deque<Request> = Deque(), buffers: List<Buffer> = [] }

fn Disk.submit(edit self, edit machine: Machine, number: Int) {
  if @requests.size == disk_slots { @serve(edit machine) }
  is_unaligned = machine.dice.below(4) == 0
  @buffers.clear()
  for _ in 0..1 + machine.dice.below(64) + Int(is_unaligned) {
    address = disk_base + machine.dice.below(quarter_pages) * page_size
    @buffers.push(Buffer { address, size: page_size })
  }

  if is_unaligned {
    @buffers[0] = Buffer { address: @buffers[0].address + 512, size: page_size - 512 }
    @buffers[@buffers.size - 1].size = 512
  }

  access = if machine.dice.below(2) == 0 { Access.read_only } else { :write_only }
  mapping = machine.gate.map(@id, u64(number % disk_slots) << 20, @buffers, access)
  @requests.push_back(Request { mapping, access })
}

fn Disk.serve(edit self, edit machine: Machine) {
  Request { mapping, access } = @requests.pop_front() else return
  for done in 0..mapping.size by page_size {
    if access == :read_only {
      machine.read(@id, mapping.address + u64(done), page_size)
    } else {
      machine.write(@id, mapping.address + u64(done), page_size)
    }
  }

  machine.gate.unmap(mapping)
}

const small_buffers = 50_000
const large_address = 1 << 40

type Accelerator { id: DeviceId }

fn small_buffer(index: Int) -> Buffer {
  Buffer { address: small_base + index * 300, size: 16 + index * 7919 % 241 }
}

fn small_address(index: Int) -> Int {
  (1 << 41) + index * 2 * page_size + small_buffer(index).address % page_size
}

fn Accelerator.new(edit gate: Gatekeeper) -> Accelerator {
  id = gate.attach()

  // Multiplying by an odd number visits every page once, out of order.
  pages = List.filled_by(quarter_pages, i => Buffer {
    address: accelerator_base + i * 40_503 % quarter_pages * page_size,
    size: page_size,
  })

  _ = gate.map(id, large_address, pages, :read_write)
  for index in 0..small_buffers {
    _ = gate.map(id, u64(small_address(index)), [small_buffer(index)], :read_write)
  }

  Accelerator { id }
}

fn Accelerator.access(self, edit machine: Machine) {
  var size = 1 + machine.dice.below(64), address = large_address
  if machine.dice.below(2) == 0 {
    address += machine.dice.below(quarter - size)
  } else {
    index = machine.dice.below(small_buffers)
    size = min(size, small_buffer(index).size)
    address = small_address(index) + machine.dice.below(small_buffer(index).size - size + 1)
  }

  if machine.dice.below(10_000) == 0 { address += 1 << 30 }
  if machine.dice.below(2) == 0 {
    machine.read(@id, u64(address), size) catch _ {}
  } else {
    machine.write(@id, u64(address), size) catch _ {}
  }
}

fn is_chosen(arguments: [Setting], part: Str) -> Bool {
  arguments.size < 2 or arguments.any(argument => argument == part)
}

fn main() {
  arguments = Env.args()
  burst = max(arguments.first()?.to_int() else 32, 1)
  receives = is_chosen(arguments, "receive")
  sends = is_chosen(arguments, "send")
  has_ring = is_chosen(arguments, "ring")
  has_disk = is_chosen(arguments, "disk")
  has_accelerator = is_chosen(arguments, "accelerator")

  var machine = Machine {
    gate: Gatekeeper.new(4 * quarter_pages),
    dice: Dice { state: 1 },
    bytes: [7; page_size],
  }

  for at in 0..4 * quarter by 512 {
    machine.gate.memory().store_le64(at, machine.dice.state *% u64(at))
  }

  start = Clock.monotonic()
  var card = Card.new(edit machine.gate), disk = Disk { id: machine.gate.attach() }, faults = 0
  accelerator = Accelerator.new(edit machine.gate)
  for first in 0..packets by burst {
    end = min(first + burst, packets)
    for number in first..end {
      if receives { card.receive(edit machine, number) }
      if has_ring { card.exchange_descriptors(edit machine) }
    }

    for number in first..end {
      if sends { card.send(edit machine, number) }
      if has_ring { card.exchange_descriptors(edit machine) }
    }

    for number in first..end {
      if has_disk and number % packets_per_request == 0 {
        disk.submit(edit machine, number / packets_per_request)
      }
    }

    for number in first..end {
      if has_accelerator { accelerator.access(edit machine) }
      if (number + 1) % packets_per_fault_check == 0 {
        faults += machine.gate.take_faults(accelerator.id).records.size
      }
    }
  }

  while not card.sending.is_empty() { card.finish_sending(edit machine) }
  while not disk.requests.is_empty() { disk.serve(edit machine) }
  Log.line("took {(Clock.monotonic() - start).ms()} ms")

  for at in 0..4 * quarter by 8 { machine.add_to_checksum(machine.gate.memory().load_le64(at)) }
  Console.print("checksum {machine.checksum.hex(16)}, with {faults} faults")
}
