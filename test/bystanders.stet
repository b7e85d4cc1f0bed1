// Checks that calls aren't slowed by mappings and devices that they have nothing to do with. Each
// is timed on a new machine, and on ones that have had a crowd of every shape, spread and ending.
import gatekeeper { Buffer, DeviceId, Gatekeeper, Mapping, page_size }
import ./fixtures { Shape, span }
import ./timing { ensure }

const crowd_size = 10_000

// A call that looked at the whole crowd would be hundreds of times slower.
const max_slowdown = 10

// The calls are about this page, and the crowd's buffers are on both sides of it.
const target = Buffer { address: 16 * page_size, size: page_size }

type Spread = one_mapping | one_device | a_device_each
type Ending = unmap | unmap_all_but_one | reclaim | reset | detach
type Call = list | holders | reclaim | reset

// The buffers touch the target, but have no byte of it.
fn crowd_buffers(shape: Shape) -> [Buffer; 2] {
  size = shape.size(odd_bytes: 100, pages: 3)
  [span(target.address - size, size), span(target.end(), size)]
}

type Machine { gate: Gatekeeper, nic: DeviceId, crowd: List<Mapping> = [] }

fn Machine.new() -> Machine {
  var gate = Gatekeeper.new(32)
  nic = gate.attach()
  Machine { gate, nic }
}

fn Machine.lend_crowd(edit self, shape: Shape, spread: Spread) {
  if spread == :one_mapping {
    buffers = List.filled_by(2 * crowd_size, i => crowd_buffers(shape)[i % 2])
    return @crowd.push(@gate.map(@nic, 1 << 16, buffers, :read_write))
  }

  for i in 1..=crowd_size {
    id = if spread == :one_device { @nic } else { @gate.attach() }
    @crowd.push(@gate.map(id, u64(i) << 16, crowd_buffers(shape), :read_write))
  }
}

fn Machine.end_crowd(edit self, ending: Ending) {
  for i, mapping in @crowd {
    match ending {
      :unmap => @gate.unmap(mapping)
      :unmap_all_but_one => if i != crowd_size / 2 { @gate.unmap(mapping) }
      :reclaim => _ = @gate.reclaim(target.end(), 1)
      :reset => _ = @gate.reset(mapping.device)
      :detach => _ = @gate.detach(mapping.device)
    }
  }

  if ending == :detach { @nic = @gate.attach() }
}

// Lends the target, makes the call, and has the target back.
fn Machine.round(edit self, call: Call) {
  mapping = @gate.map(@nic, 0, [target], :read_write)
  entries = match call {
    :list => @gate.list(@nic)
    :holders => @gate.holders(target.address, target.size)
    :reclaim => @gate.reclaim(target.address, target.size)
    :reset => @gate.reset(@nic)
  }

  ensure(entries.first()?.mapping == mapping, "{call} missed the target's mapping")
  if call is :list | :holders { @gate.unmap(mapping) }
}

// The best of several tries leaves out the host's pauses, and work that's only done once.
fn Machine.time(edit self, call: Call) -> Duration {
  var best = 1h
  for _ in 0..20 {
    start = Clock.monotonic()
    for _ in 0..200 { @round(call) }
    best = min(best, Clock.monotonic() - start)
  }

  best
}

fn Machine.ensure_is_quick(edit self, call: Call, situation: Str) {
  var new = Machine.new()
  (took, usual) = (@time(call), new.time(call))
  ensure(took <= usual * max_slowdown, "{call} took {took} and not {usual}, {situation}")
}

// Reclaim has to be quick beside a live crowd too. Whatever it does for that mustn't outlast them.
fn try_crowd(shape: Shape, spread: Spread, ending: Ending, is_tried_while_live: Bool) {
  var machine = Machine.new()
  machine.lend_crowd(shape, spread)
  if is_tried_while_live {
    machine.ensure_is_quick(:reclaim, "beside {shape}, {spread}")
  }

  machine.end_crowd(ending)
  for call in Call.all {
    machine.ensure_is_quick(call, "after {shape}, {spread}, {ending}")
  }
}

fn main() {
  for shape in Shape.all {
    for spread in Spread.all {
      for ending in Ending.all {
        try_crowd(shape, spread, ending, is_tried_while_live: false)
        try_crowd(shape, spread, ending, is_tried_while_live: true)
      }
    }
  }
}
