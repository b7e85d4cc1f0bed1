// Lemmas about buffers.
part of memory

pub proof fn addresses_are_the_bytes(buffers: [Buffer]) {
  require are_well_formed(buffers)
  claim addresses_of(buffers).size == total_size(buffers)
}

pub proof fn counted_pages_have_bytes(buffers: [Buffer], page: Int) {
  require are_well_formed(buffers)
  claim (count_on(buffers, page) > 0) == any at in addresses_of(buffers) { is_in_page(at, page) }

  if buffers.last() is some(last) {
    rest = buffers[..buffers.size - 1]
    counted_pages_have_bytes(rest, page)
    if last.touches(page) {
      first = max(last.address, page * page_size)
      prove addresses_of(buffers)[addresses_of(rest).size + first - last.address] == first
    }
  }
}

proof fn addresses_of_one(buffers: [Buffer], index: Int) {
  require are_well_formed(buffers) and 0 <= index < buffers.size

  spec first = total_size(buffers[..index])
  spec buffer = buffers[index]
  claim 0 <= first
    and first + buffer.size == total_size(buffers[..index + 1]) <= addresses_of(buffers).size
  claim every offset in first..first + buffer.size {
    addresses_of(buffers)[offset] == buffer.address + offset - first
  }

  addresses_are_the_bytes(buffers[..index])
}

// Once buffers are joined, a page can only be whole within one of them.
pub proof fn whole_pages_of_one(buffers: [Buffer], index: Int) {
  require are_well_formed(buffers) and are_joined(buffers) and 0 <= index < buffers.size

  spec first = total_size(buffers[..index])
  spec buffer = buffers[index]
  spec addresses = addresses_of(buffers)
  claim every offset in first..first + buffer.size {
    is_in_whole_page(addresses, offset)
      == buffer.has_whole((buffer.address + offset - first) / page_size)
  } by {
    end = first + buffer.size
    addresses_are_the_bytes(buffers)
    addresses_of_one(buffers, index)
    if index > 0 { addresses_of_one(buffers, index - 1) }
    if index + 1 < buffers.size { addresses_of_one(buffers, index + 1) }
    prove first == 0 or addresses[first - 1] != buffer.address - 1
    prove end == addresses.size or addresses[end] != buffer.address + buffer.size
  }
}

pub proof fn buffers_have_their_addresses(buffers: [Buffer], at: Int) {
  require are_well_formed(buffers)
  claim have_byte(buffers, at) == addresses_of(buffers).has(at)

  if buffers.last() is some(last) {
    rest = buffers[..buffers.size - 1]
    buffers_have_their_addresses(rest, at)
    if last.has(at) {
      prove addresses_of(buffers)[addresses_of(rest).size + at - last.address] == at
    }
  }
}
