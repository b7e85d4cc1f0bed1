// A device's reads and writes. Each is checked from end to end before any byte moves.
import ./address_space { AddressSpace }
import ./bounce { BouncePool }
import ./translation { Direction, Run, allows, page_size }

pub type FaultReason = not_mapped | not_permitted

// Why a transfer can't go ahead, and how far into it the first bad byte is.
pub data Stray { reason: FaultReason, offset: Size }

pub spec type Place = in_memory(Int) | in_pool(Int) | forbidden

// Where one of the device's addresses leads, going by its page table and not by its cache.
pub spec fn place_of(space: AddressSpace, direction: Direction, address: Int) -> Place {
  page = Size.of(address / page_size) else return :forbidden
  offset = address % page_size
  entry = space.entry(page) else return :forbidden
  if not (entry.start <= offset < entry.end and allows(entry.access, direction)) {
    return :forbidden
  }

  if offset < entry.lead_end {
    :in_memory((entry.lead_page + 1) * page_size - entry.lead_end + offset)
  } else if offset >= entry.tail_start {
    :in_memory(entry.tail_page * page_size + offset - entry.tail_start)
  } else {
    :in_pool(entry.bounce_at + offset - max(entry.start, entry.lead_end))
  }
}

pub spec fn is_allowed(space: AddressSpace, direction: Direction, address: Int, size: Int) -> Bool {
  every byte in address..address + size { place_of(space, direction, byte) != :forbidden }
}

// Whether any of the device's addresses leads straight to this byte of memory.
pub spec fn can_reach(space: AddressSpace, direction: Direction, at: Int) -> Bool {
  any page: Size {
    space.entry(page) is some(entry)
      and allows(entry.access, direction)
      and entry.reaches(at / page_size)
  }
}

// Whether reading this address gives this value.
pub spec fn reads_as(
  space: AddressSpace,
  memory: [u8],
  pool: BouncePool,
  address: Int,
  value: u8,
) -> Bool {
  match place_of(space, :read, address) {
    :in_memory(at) => can_reach(space, :read, at) and memory.get(at) == value
    :in_pool(at) => pool.contents().get(at) == value
    :forbidden => false
  }
}

pub fn read(edit space: AddressSpace, memory: [u8], pool: BouncePool, address: u64, edit into: [u8])
    fails Stray {
  tested claim space.has_same_table(old space)
  tested claim succeeds == is_allowed(old space, :read, address, into.size)
  tested claim if fails { into == old into }
  tested claim if succeeds {
    every i in 0..into.size { reads_as(old space, memory, pool, address + i, into[i]) }
  }

  each_run(edit space, :read, address, into.size, (done, run) => {
    invariant every i in 0..done { reads_as(old space, memory, pool, address + i, into[i]) }

    edit target = into[done..done + run.size]
    if run.is_bounced {
      pool.read(run.at, edit target)
    } else {
      target.copy_from(memory[run.at..run.at + run.size])
    }
  })
}

pub fn write(
  edit space: AddressSpace,
  edit memory: [u8],
  edit pool: BouncePool,
  address: u64,
  bytes: [u8],
) fails Stray {
  tested claim space.has_same_table(old space)
  tested claim succeeds == is_allowed(old space, :write, address, bytes.size)
  tested claim if fails { memory == old memory and identical(pool, old pool) }
  tested claim every at in 0..memory.size {
    memory[at] == (old memory)[at] or can_reach(old space, :write, at)
  }

  each_run(edit space, :write, address, bytes.size, (done, run) => {
    invariant every at in 0..memory.size {
      memory[at] == (old memory)[at] or can_reach(old space, :write, at)
    }

    source = bytes[done..done + run.size]
    if run.is_bounced {
      pool.write(run.at, source)
    } else {
      memory[run.at..run.at + run.size].copy_from(source)
    }
  })
}

// Visits each run of a transfer, with the number of bytes before it, or fails and visits none.
fn each_run(
  edit space: AddressSpace,
  direction: Direction,
  address: u64,
  size: Size,
  visit: fn(Int, Run),
) fails Stray {
  if size == 0 { return }

  // Most transfers are a single run, and need only this lookup.
  first = next_run(edit space, direction, address, 0, size)
  var checked = first.size
  while checked < size {
    invariant is_allowed(old space, direction, address, checked)

    checked += next_run(edit space, direction, address, checked, size).size
  }

  visit(0, first)
  var done = first.size
  while done < size {
    run = next_run(edit space, direction, address, done, size)
    visit(done, run)
    done += run.size
  }
}

// The run that comes after a transfer's first `done` bytes.
fn next_run(
  edit space: AddressSpace,
  direction: Direction,
  address: u64,
  done: Size,
  size: Size,
) -> Run fails Stray {
  proved require done < size
  tested claim space.has_same_table(old space)
  tested claim fails == (place_of(old space, direction, address + done) == :forbidden)
  tested claim if succeeds { 1 <= result.size <= size - done }
  tested claim if succeeds {
    every byte in address + done..address + done + result.size {
      at = result.at + byte - address - done
      place_of(old space, direction, byte)
        == if result.is_bounced { Place.in_pool(at) } else { :in_memory(at) }
    }
  }

  tested claim if succeeds and not result.is_bounced {
    every at in result.at..result.at + result.size { can_reach(old space, direction, at) }
  }

  // Counting in pages means that a transfer can't wrap around from the last address to 0.
  position = Int(address % page_size) + done
  page = Int(address / page_size) + position / page_size
  offset = position % page_size

  entry = space.translate(page) else fail Stray { reason: :not_mapped, offset: done }
  if not entry.start <= offset < entry.end { fail Stray { reason: :not_mapped, offset: done } }
  if not allows(entry.access, direction) { fail Stray { reason: :not_permitted, offset: done } }
  run = entry.run_from(offset)
  Run { ..run, size: min(run.size, size - done) }
}
