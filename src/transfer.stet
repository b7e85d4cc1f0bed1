// A device's reads and writes. Each is checked from end to end before any byte moves.
import ./address_space { AddressSpace }
import ./bounce { BouncePool }
import ./translation { Direction, Run, allows, page_size }

pub type FaultReason = not_mapped | not_permitted

// Why a transfer can't go ahead, and how far into it the first bad byte is.
pub data Stray { reason: FaultReason, offset: Size }

pub fn read(edit space: AddressSpace, memory: [u8], pool: BouncePool, address: u64, edit into: [u8])
    fails Stray {
  each_run(edit space, :read, address, into.size, (done, run) => {
    edit target = into[done..done + run.size]
    if run.is_bounced {
      pool.read(run.at, edit target)
    } else {
      target.copy_from(memory[run.at..run.at + run.size])
    }
  })
}

pub fn write(
  edit space: AddressSpace,
  edit memory: [u8],
  edit pool: BouncePool,
  address: u64,
  bytes: [u8],
) fails Stray {
  each_run(edit space, :write, address, bytes.size, (done, run) => {
    source = bytes[done..done + run.size]
    if run.is_bounced {
      pool.write(run.at, source)
    } else {
      memory[run.at..run.at + run.size].copy_from(source)
    }
  })
}

// Visits each run of a transfer, with the number of bytes before it, or fails and visits none.
fn each_run(
  edit space: AddressSpace,
  direction: Direction,
  address: u64,
  size: Size,
  visit: fn(Size, Run),
) fails Stray {
  if size == 0 { return }

  // Most transfers are a single run, and need only this lookup.
  first = next_run(edit space, direction, address, 0, size)
  var checked = first.size
  while checked < size {
    checked += next_run(edit space, direction, address, checked, size).size
  }

  visit(0, first)
  var done = first.size
  while done < size {
    run = next_run(edit space, direction, address, done, size)
    visit(done, run)
    done += run.size
  }
}

// The run that comes after a transfer's first `done` bytes.
fn next_run(
  edit space: AddressSpace,
  direction: Direction,
  address: u64,
  done: Size,
  size: Size,
) -> Run fails Stray {
  // Counting in pages means that a transfer can't wrap around from the last address to 0.
  position = Int(address % page_size) + done
  page = Int(address / page_size) + position / page_size
  offset = position % page_size

  entry = space.translate(page) else fail Stray { reason: :not_mapped, offset: done }
  if not entry.start <= offset < entry.end { fail Stray { reason: :not_mapped, offset: done } }
  if not allows(entry.access, direction) { fail Stray { reason: :not_permitted, offset: done } }
  run = entry.run_from(offset)
  Run { ..run, size: min(run.size, size - done) }
}
