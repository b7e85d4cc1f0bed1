test "an entry gives back what it was made from" (access: Access, page: u32, slot: Size) {
  whole = Entry.in_place(access, page)
  indirect = Entry.via_loan(access, slot)
  expect whole.is_in_place() and whole.page() == page
  expect not indirect.is_in_place() and indirect.slot() == slot
  for entry in [whole, indirect] {
    expect entry != vacant
    for direction in Direction.all {
      expect entry.allows(direction) == translation.allows(access, direction)
    }
  }
}

test "a bounced entry has just the offsets that it was given" {
  (start, end) = each((0, 1), (100, 4195), (4095, 8191))
  at = each(0, 12_345, (1 << 35) - 1)
  entry = Entry.bounced(:read_only, start, end, at) else panic("it fits")
  expect entry.is_bounced() and not entry.is_in_place()
  expect entry.allows(:read) and not entry.allows(:write)
  expect entry.bounced_run(start) == Run { store: :pool, at, size: end - start }
  expect entry.bounced_run(end - 1) == Run { store: :pool, at: at + end - 1 - start, size: 1 }
  expect entry.bounced_run(end) is none and (start == 0 or entry.bounced_run(start - 1) is none)
}

expect Entry.bounced(:read_write, 0, 1, 1 << 35) is none
