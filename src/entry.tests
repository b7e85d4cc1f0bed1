import ./translation

test "an entry gives back what it was made from" (access: Access, page: u32, slot: Size) {
  whole = Entry.in_place(access, page)
  indirect = Entry.via_loan(access, slot)
  expect whole.is_in_place() and whole.page() == page
  expect not indirect.is_in_place() and indirect.slot() == slot
  for entry in [whole, indirect] {
    expect entry != vacant
    for direction in Direction.all {
      expect entry.allows(direction) == translation.allows(access, direction)
    }
  }
}
