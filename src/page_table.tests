fn numbered(first: Int, count: Size) -> List<Translation> {
  List.filled_by(count, i => Translation { access: :read_write, lead_page: u32(first + i) })
}

test "a run of entries can cross several leaves" {
  var pages = PageTable.new()
  pages.insert(60, numbered(1000, 140))
  expect pages.get(59) is none and pages.get(200) is none
  for page in 60..200 { expect pages.get(page)?.lead_page == u32(940 + page) }
  expect pages.is_vacant(0, 60) and pages.is_vacant(200, 999) and not pages.is_vacant(0, 61)
}

test "a leaf that empties is reused, without its old entries" {
  var pages = PageTable.new()
  pages.insert(0, numbered(0, 64))
  pages.remove(0, 64)
  pages.insert(1 << 51, numbered(7, 1))
  expect pages.leaves.size == 1 and pages.spare.is_empty()
  expect pages.get(1 << 51)?.lead_page == 7 and pages.get((1 << 51) + 1) is none
}

type Step = insert(u8, u8) | remove(u8, u8)

test "it behaves like a Map from pages to entries" (steps: List<Step>, first: u8, count: u8) {
  var pages = PageTable.new(), model = Map<Int, Translation>()
  for number, step in steps {
    match step {
      :insert(at, size) => {
        entries = numbered(number * 256, size)
        pages.insert(at, entries)
        for i, entry in entries { model[at + i] = entry }
      }
      :remove(at, size) => {
        pages.remove(at, Int(at) + size)
        model.retain((page, _) => not at <= page < Int(at) + size)
      }
    }
  }

  for page in 0..512 { expect pages.get(page) == model.get(page) }
  end = Int(first) + count
  expect pages.is_vacant(first, end) == model.all((page, _) => not first <= page < end)
}
