// A driver and two unruly devices act at random, on both the package and the model.
import gatekeeper {
  Access, Buffer, DeviceId, Direction, Fault, Gatekeeper, Holding, Mapping, NotMapped,
  OutsideMemory, page_size,
}
import random { Rng }
import /test/fixtures { span, whole_page }
import ./helpers { lent_pages, machine, memory_pages, pattern, seen_by }
import ./model { Model }

// Where mappings start: at 0, across the edge of a page table's leaf, in the same cache slots as 0,
// and at the top of the address space.
const first_pages: [u64] = [0, 3, 62, 256, (1 << 52) - 4]

// `live` is in the same order as the model's loans, and `targets` has the ended mappings too.
type Trial {
  rng: Rng,
  gate: Gatekeeper,
  model: Model,
  ids: List<DeviceId>,
  attached: List<Int> = [0, 1],
  live: List<Mapping> = [],
  targets: List<Mapping> = [],
  transfers: Int = 0,
  faults: Int = 0,
  taken_back: Int = 0,
  changes_of_access: Int = 0,
}

// The number of a device, which is usually one that's still attached.
fn Trial.device(edit self) -> Int {
  if @rng.below(8) == 0 { @rng.below(@ids.size) } else { @attached[@rng.below(2)] }
}

// A number below a page's size, which is often at an edge.
fn Trial.offset(edit self) -> Int {
  [0, 0, 0, 1, page_size - 1, @rng.below(130), @rng.below(page_size)][@rng.below(7)]
}

// Mappings of whole pages, and of a few bytes, each have their own code, so both are favored.
fn Trial.map(edit self) {
  var buffers = List<Buffer>()
  kind = @rng.below(4)
  is_aligned = kind == 0
  is_small = kind == 1
  for _ in 0..=@rng.below(if is_small { 3 } else { 4 }) {
    var address = @rng.below(memory_pages) * page_size + @offset()
    if @rng.below(4) == 0 and buffers.last() is some(last) { address = last.address + last.size }
    pages = if is_small { 0 } else { max(@rng.below(4) - 1, 0) }
    if is_aligned {
      buffers.push(span(address.round_down(page_size), pages * page_size))
    } else {
      buffers.push(span(address, pages * page_size + @offset()))
    }
  }

  device = @device()
  address = first_pages[@rng.below(first_pages.size)] * page_size + u64(@offset())
  @lend(device, address, buffers, Access.all[@rng.below(3)])
}

fn Trial.lend(edit self, device: Int, address: u64, buffers: [Buffer], access: Access) {
  refusal = @model.map(device, address, buffers, access)
  mapping = @gate.map(@ids[device], address, buffers, access) catch error {
    expect refusal == error
    return
  }

  expect refusal is none
  expect mapping.bounced_size == @model.loans.last()?.bounced_size()
  @live.push(mapping)
  @targets.push(mapping)
  @compare_loans(device)
}

// Aims at a mapping that may have ended or be another device's, and sometimes misses its edge.
fn Trial.transfer(edit self, direction: Direction) {
  target = @rng.choice(if @rng.below(4) == 0 { @targets } else { @live }) else return
  id = if @rng.below(8) == 0 { @ids[@device()] } else { target.device }
  from = [-1, 0, 0, @rng.below(target.size), @rng.below(target.size)][@rng.below(5)]
  left = target.size - from
  size = [left + 1, left, left, @rng.below(left), min(left, 70)][@rng.below(5)]
  @move(id, direction, u64.wrap(i128(target.address) + from), size)
}

fn Trial.move(edit self, id: DeviceId, direction: Direction, address: u64, size: Size) {
  bytes = pattern(size, @rng.below(251))

  if @model.objection(id.number, direction, address, size) is some((offset, reason)) {
    var into = copy bytes
    if direction == :read {
      expect @gate.device_read(id, address, edit into) fails Fault { .. }
    } else {
      expect @gate.device_write(id, address, bytes) fails Fault { .. }
    }

    expect into == bytes
    fault = Fault { device: id, direction, address, size, offset, reason }
    expect @gate.take_faults(id).records == [fault]
    @faults += 1
    return
  }

  if direction == :read {
    expect seen_by(edit @gate, id, address, size) == @model.read(id.number, address, size)
  } else {
    @gate.device_write(id, address, bytes)
    @model.write(id.number, address, bytes)
  }

  @transfers += 1
}

fn Trial.write_as_owner(edit self) {
  address = @rng.below(memory_pages - 1) * page_size + @offset()
  bytes = pattern(@rng.below(page_size), @rng.below(251))
  @gate.memory()[address..address + bytes.size].copy_from(bytes)
  @model.memory[address..address + bytes.size].copy_from(bytes)
}

fn Trial.sync(edit self, index: Int) {
  @gate.sync(@live[index])
  @model.sync(index)
}

// Aims at a mapping that may have ended.
fn Trial.set_access(edit self) {
  mapping = @rng.choice(if @rng.below(4) == 0 { @targets } else { @live }) else return
  access = Access.all[@rng.below(3)]
  if @live.find(mapping) is some(index) {
    @changes_of_access += Int(access != @model.loans[index].access)
    @gate.set_access(mapping, access)
    @model.set_access(index, access)
  } else {
    expect @gate.set_access(mapping, access) fails NotMapped {}
  }

  @compare_loans(mapping.device.number)
}

fn Trial.unmap(edit self, index: Int) {
  mapping = @live.remove(index)
  @gate.unmap(mapping)
  @model.unmap(index)
  @compare_loans(mapping.device.number)
}

// A range of memory that often starts or ends at the edge of a lent buffer, and may be outside.
fn Trial.range(edit self) -> Buffer {
  size = [0, 1, 1, 2, @offset(), page_size, @rng.below(3 * page_size)][@rng.below(7)]
  anywhere = @rng.below(memory_pages) * page_size + @offset()
  buffer = @rng.choice(@model.loans.flat_map(loan => loan.buffers())) else span(anywhere, 0)
  start = [anywhere, buffer.address - size, buffer.end() - 1][@rng.below(3)]
  span(start + @rng.below(2), size)
}

fn Trial.compare_holders(edit self) {
  Buffer { address, size } = @range()
  if @model.holders(address, size) is some(indexes) {
    expect @gate.holders(address, size) == @holdings(indexes)
  } else {
    expect @gate.holders(address, size) fails OutsideMemory {}
  }
}

fn Trial.reclaim(edit self) {
  Buffer { address, size } = @range()
  if @model.holders(address, size) is some(indexes) {
    @take_back(indexes, @gate.reclaim(address, size))
  } else {
    expect @gate.reclaim(address, size) fails OutsideMemory {}
  }
}

fn Trial.reset(edit self, device: Int) {
  @take_back(@model.list(device), @gate.reset(@ids[device]))
}

// A new device takes the place of the one that's detached, which keeps acting now and then.
fn Trial.detach(edit self, device: Int) {
  @take_back(@model.list(device), @gate.detach(@ids[device]))
  @model.detached.add(device)
  if @attached.find(device) is some(place) {
    @attached[place] = @ids.size
    @ids.push(@gate.attach())
  }
}

// The package has ended these entries, and the model is to end the loans at these indexes.
fn Trial.take_back(edit self, indexes: [Int], ended: [Holding]) {
  expect ended == @holdings(indexes)
  @model.take_back(indexes)
  for index in reverse indexes.sorted() { @live.remove(index) }
  for entry in ended { expect @gate.sync(entry.mapping) fails NotMapped {} }
  for id in @ids { @compare_loans(id.number) }
  @taken_back += ended.size
}

fn Trial.compare_loans(self, device: Int) {
  expect lent_pages(@gate) == @model.lent_pages()
  expect @gate.bounce_pages_in_use(@ids[device]) == @model.bounce_pages(device)
  expect @gate.list(@ids[device]) == @holdings(@model.list(device))
}

// The entries for the model's loans at these indexes.
fn Trial.holdings(self, indexes: [Int]) -> List<Holding> {
  indexes.map(index => Holding {
    mapping: @live[index],
    access: @model.loans[index].access,
    buffers: @model.loans[index].buffers(),
  })
}

fn Trial.new(seed: u64) -> Trial {
  var (gate, first) = machine()
  ids: List<DeviceId> = [first, gate.attach()]
  memory = pattern(memory_pages * page_size)
  gate.memory().copy_from(memory)
  Trial { rng: random.new(seed), gate, model: Model { memory }, ids }
}

fn run_trial(seed: u64, steps: Int) -> Trial {
  var trial = Trial.new(seed)
  for _ in 0..steps {
    match if trial.live.is_empty() { 0 } else { trial.rng.below(13) } {
      0..=2 => trial.map()
      3..=5 => trial.transfer(:read)
      6..=8 => trial.transfer(:write)
      9 => trial.write_as_owner()
      10 => trial.sync(trial.rng.below(trial.live.size))
      11 => match trial.rng.below(8) {
        0 => trial.reset(trial.device())
        1 => trial.detach(trial.device())
        else => trial.reclaim()
      }
      else => trial.unmap(trial.rng.below(trial.live.size))
    }

    if trial.rng.below(3) == 0 { trial.set_access() }
    trial.compare_holders()
    expect trial.gate.memory() == trial.model.memory
  }

  while not trial.live.is_empty() { trial.unmap(0) }
  expect trial.gate.memory() == trial.model.memory
  for id in trial.ids {
    expect trial.gate.bounce_pages_in_use(id) == 0
    expect trial.gate.take_faults(id).records.is_empty()
  }

  trial
}

test "short runs agree with the model" (seed: u64) {
  set_time_limit(120s)
  _ = run_trial(seed, 40)
}

test "a long run agrees with the model, and has plenty of good and stray transfers" {
  set_time_limit(120s)
  trial = run_trial(1, 2000)
  expect trial.transfers > 200 and trial.faults > 200 and trial.targets.size > 100
  expect trial.taken_back > 50 and trial.model.detached.size > 5 and trial.changes_of_access > 200
}

// In the runs above, few mappings last through several changes of access with writes between them.
test "one mapping whose access keeps changing agrees with the model" (seed: u64) {
  set_time_limit(120s)
  var trial = Trial.new(seed)
  while trial.live.is_empty() { trial.map() }
  for _ in 0..30 {
    match trial.rng.below(8) {
      0..=2 => trial.set_access()
      3 | 4 => trial.transfer(:write)
      5 => trial.transfer(:read)
      6 => trial.write_as_owner()
      else => trial.sync(0)
    }

    expect trial.gate.memory() == trial.model.memory
  }

  trial.unmap(0)
  expect trial.gate.memory() == trial.model.memory
}

// Moves the bytes of the mapping at an address, up to `limit` and a page at a time, and unmaps it.
fn Trial.complete(edit self, address: u64, direction: Direction, limit: Size) {
  index = @live.find_where(mapping => mapping.address == address) else return
  size = min(@live[index].size, limit)
  for done in 0..size by page_size {
    @move(@live[index].device, direction, address + u64(done), min(size - done, page_size))
  }

  @unmap(index)
}

// Each packet is sent from a new leaf of the page table, so that the old ones have to be swept.
fn send_address(number: Int) -> u64 { u64((1 << 32) + number * 70 * page_size) }

test "a card and a disk at their everyday work agree with the model" {
  set_time_limit(120s)
  var trial = Trial.new(1)
  ring_address: u64 = 0x10_0000 + 1000
  trial.lend(0, ring_address, [span(page_size + 1000, 4000)], :read_write)
  for number in 0..48 {
    size = [64, 576, 1500][trial.rng.below(3)]
    receive_address = u64(number % 2 * (page_size + 2048))
    trial.complete(receive_address, :write, size)
    trial.lend(0, receive_address, [span(number % 2 * 2048, 2048)], :write_only)

    trial.complete(send_address(number - 4), :read, page_size)
    packet = [span(3 * page_size + number % 4 * 66, 66), span(3 * page_size + 301 * number, size)]
    trial.lend(0, send_address(number), packet, :read_only)

    trial.write_as_owner()
    trial.move(trial.ids[0], :write, ring_address + u64(number * 7 % 250 * 16), 16)
    trial.move(trial.ids[0], :read, ring_address + u64(number * 13 % 250 * 16), 16)
    if number % 8 == 0 {
      trial.sync(0)
      skipped = number % 3 / 2 * 512
      request = [
        span(7 * page_size + skipped, page_size - skipped),
        whole_page(4),
        whole_page(6),
        span(5 * page_size, skipped),
      ]
      is_read = number % 16 == 0
      trial.lend(1, 1 << 40, request, if is_read { :read_only } else { :write_only })
      trial.complete(1 << 40, if is_read { :read } else { :write }, 3 * page_size)
    }

    expect trial.gate.memory() == trial.model.memory
  }

  expect trial.faults == 0 and trial.transfers == 46 + 44 + 96 + 18
}
