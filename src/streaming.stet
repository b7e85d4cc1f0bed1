// Copies within a page of memory, while fetching the pages that a device is likely to want next.
//
// The host can't guess which scattered page comes next, so a plain copy spends most of its time
// waiting for memory. It also fetches several pages at once faster than one. So while a page is
// copied, a different quarter of each of the next four is fetched, and each has arrived in full by
// the time that it's needed.
import ./translation { page_size }

pub const depth = 4

const line_size = 64
const step = depth * line_size
const share = page_size / depth

// The pages of memory to fetch, soonest first. They never affect what's copied.
pub type Upcoming = [u32; depth]

pub simd fn read(memory: [u8], at: Size, edit into: [u8], upcoming: Upcoming) {
  require at + into.size <= memory.size
  claim into == memory[at..at + into.size]

  var done: Size = 0
  while done + step <= into.size {
    fetch(memory, upcoming, at + done)
    into[done..][..step].copy_from(memory[at + done..][..step])
    done += step
  }

  into[done..].copy_from(memory[at + done..at + into.size])
}

pub simd fn write(edit memory: [u8], at: Size, bytes: [u8], upcoming: Upcoming) {
  require at + bytes.size <= memory.size
  claim every i in 0..memory.size {
    memory[i] == if at <= i < at + bytes.size { bytes[i - at] } else { (old memory)[i] }
  }

  var done: Size = 0
  while done + step <= bytes.size {
    fetch(memory, upcoming, at + done)
    memory[at + done..][..step].copy_from(bytes[done..][..step])
    done += step
  }

  memory[at + done..at + bytes.size].copy_from(bytes[done..])
}

// Fetches a line of each upcoming page, to go with the step that's being copied at this address.
inline fn fetch(memory: [u8], upcoming: Upcoming, at: Size) {
  for k in 0..depth {
    memory.prefetch(Int(upcoming[k]) * page_size + (depth - 1 - k) * share + at % page_size / depth)
  }
}

// Fetches the bytes in start..end.
pub inline fn prefetch(memory: [u8], start: Size, end: Size) {
  var at = start - start % line_size
  while at < end {
    memory.prefetch(at)
    at += line_size
  }
}
