// Each page below `count` leads to the page of memory with the same number.
fn space_with(count: Size) -> AddressSpace {
  var space = AddressSpace.new()
  space.insert(0, count, i => Entry.in_place(:read_write, u32(i)))
  space
}

test "a device goes by what it remembers, whatever the table says" {
  var space = space_with(1)
  entry = space.translate(0)

  // Emptying the space's own table would break its claim, so the lookup is given another.
  expect entry != vacant and translate_by(edit space.cache, PageTable.new(), 0) == entry
}

test "a device remembers a translation that it has used, but not a failed one" {
  var space = space_with(1)
  expect not space.remembers(0)
  expect space.translate(0) == Entry.in_place(:read_write, 0) and space.remembers(0)
  expect space.translate(1) == vacant and not space.remembers(1)
}

test "pages that share a slot aren't confused" {
  var space = space_with(cache_size + 2)
  for page in [1, cache_size + 1, 1] { expect space.translate(page).page() == u32(page) }
  expect space.translate(2 * cache_size + 1) == vacant
}

test "replacing changes the pages in the range, even if they're remembered, and no others" {
  size = each(1, 2, cache_size, 3 * cache_size)
  first = 7
  end = first + size
  page = each(first - 1, first, end - 1, end)
  var space = space_with(end + 1)
  _ = space.translate(page)
  space.replace(first, end, i => Entry.in_place(:read_only, u32(first + i)))
  is_kept = not first <= page < end
  expect space.remembers(page) == is_kept
  expect space.translate(page)
    == Entry.in_place(if is_kept { :read_write } else { :read_only }, u32(page))
}

test "revoking forgets the pages in the range, and no others" {
  size = each(1, 2, 5, cache_size - 1, cache_size, cache_size + 1, 3 * cache_size)
  first = 7
  end = first + size
  for page in [first - 1, first, first + size / 2, end - 1, end] {
    var space = space_with(end + 1)
    _ = space.translate(page)
    space.revoke(first, end)
    is_kept = not first <= page < end
    expect space.remembers(page) == is_kept
    expect (space.translate(page) != vacant) == is_kept
  }
}
