// A plain version of the gatekeeper, written from the spec. It lists every lent byte, and has no
// page tables, caches or bounce pages. It uses the package's plain records, but none of its code.
import gatekeeper { Access, Buffer, Direction, FaultReason, MapError }

const page = 4096

// A byte that isn't part of a whole page has a stand-in, which is what the device uses.
data LentByte { address: Int, is_in_place: Bool, stand_in: u8, is_written: Bool = false }

pub data Loan { device: Int, start: i128, access: Access, bytes: List<LentByte> }

fn Loan.end(self) -> i128 { @start + @bytes.size }

pub fn Loan.bounced_size(self) -> Int { @bytes.count(byte => not byte.is_in_place) }

// Each run of bytes that follow each other in memory is one buffer.
pub fn Loan.buffers(self) -> List<Buffer> {
  var buffers = List<Buffer>()
  for index, byte in @bytes {
    if index == 0 or @bytes[index - 1].address + 1 != byte.address {
      buffers.push(Buffer { address: byte.address, size: 0 })
    }

    buffers[buffers.size - 1].size += 1
  }

  buffers
}

pub data Model { memory: List<u8>, loans: List<Loan> = [], detached: Set<Int> = Set() }

// Returns why the mapping is refused, or else adds it at the end of `loans`.
pub fn Model.map(
  edit self,
  device: Int,
  start: u64,
  buffers: [Buffer],
  access: Access,
) -> MapError? {
  if @detached.has(device) { return :detached }
  var bytes = List<LentByte>()
  for index, buffer in buffers {
    end = buffer.address + buffer.size
    if buffer.address < 0 or buffer.size < 0 or end > @memory.size { return :outside_memory(index) }
    for address in buffer.address..end {
      bytes.push(LentByte { address, is_in_place: false, stand_in: @memory[address] })
    }
  }

  for at in 0..=bytes.size - page {
    if starts_whole_page(bytes, at) {
      for edit byte in bytes[at..at + page] { byte.is_in_place = true }
    }
  }

  loan = Loan { device, start, access, bytes }
  if loan.bytes.is_empty() { return :empty }
  if loan.end() - 1 > u64.max_value() { return :past_last_address }
  if @loans.any(other => other.device == device and share_a_page(loan, other)) {
    return :address_in_use
  }

  @loans.push(loan)
  none
}

fn starts_whole_page(bytes: [LentByte], at: Int) -> Bool {
  first = bytes[at].address
  if first % page != 0 { return false }
  for i in 0..page {
    if bytes[at + i].address != first + i { return false }
  }

  true
}

fn share_a_page(a: Loan, b: Loan) -> Bool {
  a.start / page <= (b.end() - 1) / page and b.start / page <= (a.end() - 1) / page
}

pub fn Model.sync(edit self, index: Int) {
  for byte in @loans[index].bytes {
    if byte.is_written { @memory[byte.address] = byte.stand_in }
  }

  for edit byte in @loans[index].bytes {
    byte.stand_in = @memory[byte.address]
    byte.is_written = false
  }
}

pub fn Model.set_access(edit self, index: Int, access: Access) {
  edit loan = @loans[index]
  if loan.access == :write_only and access != :write_only {
    for edit byte in loan.bytes {
      if not byte.is_written { byte.stand_in = @memory[byte.address] }
    }
  }

  if access == :read_only {
    for edit byte in loan.bytes {
      if byte.is_written { @memory[byte.address] = byte.stand_in }
      byte.is_written = false
    }
  }

  loan.access = access
}

pub fn Model.unmap(edit self, index: Int) {
  @sync(index)
  @loans.remove(index)
}

// Ends the loans at these indexes, in this order.
pub fn Model.take_back(edit self, indexes: [Int]) {
  for index in indexes { @sync(index) }
  for index in reverse indexes.sorted() { @loans.remove(index) }
}

// The indexes of the wanted loans, in order of device number and then of address.
fn Model.select(self, is_wanted: fn(Loan) -> Bool) -> List<Int> {
  List
    .filled_by(@loans.size, index => index)
    .filter(index => is_wanted(@loans[index]))
    .sorted_by(index => (@loans[index].device, @loans[index].start))
}

pub fn Model.list(self, device: Int) -> List<Int> { @select(loan => loan.device == device) }

// Returns none if the range isn't inside memory.
pub fn Model.holders(self, start: Int, size: Int) -> List<Int>? {
  if start < 0 or size < 0 or start + size > @memory.size { return none }
  @select(loan => loan.bytes.any(byte => start <= byte.address < start + size))
}

// Which loan has a device's address, and which of its bytes that is.
fn Model.find(self, device: Int, address: i128) -> (Int, Int)? {
  index =
    try @loans.find_where(loan => loan.device == device and loan.start <= address < loan.end())
  (index, Int(address - @loans[index].start))
}

// The offset of a transfer's first bad byte, and what's wrong with it.
pub fn Model.objection(
  self,
  device: Int,
  direction: Direction,
  start: u64,
  size: Int,
) -> (Int, FaultReason)? {
  if size > 0 and @detached.has(device) { return (0, :detached) }
  forbidding = if direction == :read { Access.write_only } else { :read_only }
  for offset in 0..size {
    (index, _) = @find(device, i128(start) + offset) else return (offset, :not_mapped)
    if @loans[index].access == forbidding { return (offset, :not_permitted) }
  }

  none
}

pub fn Model.read(self, device: Int, start: u64, size: Size) -> List<u8> {
  List.filled_by(size, offset => {
    (index, at) = @find(device, i128(start) + offset) else panic("there was an objection")
    byte = @loans[index].bytes[at]
    if byte.is_in_place { @memory[byte.address] } else { byte.stand_in }
  })
}

pub fn Model.write(edit self, device: Int, start: u64, values: [u8]) {
  for offset, value in values {
    (index, at) = @find(device, i128(start) + offset) else panic("there was an objection")
    edit byte = @loans[index].bytes[at]
    if byte.is_in_place {
      @memory[byte.address] = value
    } else {
      byte.stand_in = value
      byte.is_written = true
    }
  }
}

pub fn Model.lent_pages(self) -> List<Int> {
  var is_lent = List.filled(@memory.size / page, false)
  for loan in @loans {
    for byte in loan.bytes { is_lent[byte.address / page] = true }
  }

  List.filled_by(is_lent.size, number => number).filter(number => is_lent[number])
}

// How many of a device's pages have a byte with a stand-in.
pub fn Model.bounce_pages(self, device: Int) -> Int {
  var pages = Set<Int>()
  for loan in @loans {
    if loan.device != device { continue }
    for index, byte in loan.bytes {
      if not byte.is_in_place { pages.add(Int((loan.start + index) / page)) }
    }
  }

  pages.size
}
