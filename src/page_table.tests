fn numbered(number: Int) -> Entry { Entry.in_place(:read_write, u32(number)) }

test "a run of entries can cross several leaves" {
  var pages = PageTable.new()
  first = leaf_size - 4
  end = 3 * leaf_size + 8
  pages.insert(first, end, i => numbered(1000 + i))
  expect pages.get(first - 1) == vacant and pages.get(end) == vacant
  for page in first..end { expect pages.get(page) == numbered(1000 + page - first) }
  expect pages.is_vacant(0, first) and pages.is_vacant(end, 9999)
  expect not pages.is_vacant(0, first + 1)
}

test "leaves that empty don't pile up, or bring back their old entries" {
  var pages = PageTable.new()
  pages.insert(1 << 51, (1 << 51) + 1, _ => numbered(7))
  for number in 0..100 {
    first = number * leaf_size
    expect pages.is_vacant(0, first + leaf_size)
    pages.insert(first, first + leaf_size, i => numbered(i))
    pages.remove(first, first + leaf_size)
  }

  expect pages.leaves.size <= min_sweep_size
  expect pages.get(1 << 51) == numbered(7) and pages.get((1 << 51) + 1) == vacant
}

test "the directory grows, and keeps leaves that are far apart" {
  var pages = PageTable.new()
  stride = each(leaf_size, 1 << 20, (1 << 40) + 1)
  for i in 0..300 { pages.insert(i * stride, i * stride + 1, _ => numbered(i)) }
  for i in 0..300 {
    expect pages.get(i * stride) == numbered(i) and pages.get(i * stride + 1) == vacant
  }
}

// A step has a position, and may have a size. The positions are spread over enough leaves to cause
// sweeps.
type Step = insert(u8, u8) | remove(u8, u8) | set(u8) | clear(u8)

const spread = leaf_size / 8 + 1

test "it behaves like a Map from pages to entries" (steps: List<Step>, first: u8, count: u8) {
  var pages = PageTable.new(), model = Map<Int, Entry>()
  for number, step in steps {
    match step {
      :insert(position, size) => {
        at = Int(position) * spread
        pages.insert(at, at + size, i => numbered(number * 256 + i))
        for i in 0..size { model[at + i] = numbered(number * 256 + i) }
      }
      :set(position) => {
        pages.set(Int(position) * spread, numbered(number))
        model[Int(position) * spread] = numbered(number)
      }
      :clear(position) => {
        pages.clear(Int(position) * spread)
        _ = model.swap_remove(Int(position) * spread)
      }
      :remove(position, size) => {
        at = Int(position) * spread
        pages.remove(at, at + size)
        model.retain((page, _) => not at <= page < at + size)
      }
    }
  }

  for page in 0..256 * spread + 256 { expect pages.get(page) == (model.get(page) else vacant) }
  start = Int(first) * spread
  expect pages.is_vacant(start, start + count)
    == model.all((page, _) => not start <= page < start + count)
}
