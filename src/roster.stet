// A set of the numbers below a limit. Adding or removing one takes constant time, and going through
// the members takes no longer for there having been more. A member is recent from when it's added,
// and filed from the next `mark_filed`. reclaim.stet says what that's for.

// The numbers stand in a line: the filed members, the recent ones, and the rest. `cells[i]` says
// which number is at place i, and at which place number i is. That's one small list, since `map`
// and `unmap` wait for it.
pub type Roster { cells: List<Cell> = [], filed: u32 = 0, pub readonly size: u32 = 0 }
  claim @filed <= @size <= @cells.size <= u32.max_value() and are_inverse(@cells)

type Cell { number: u32, place: u32 }

spec fn are_inverse(cells: [Cell]) -> Bool {
  every i, cell in cells {
    cells.get(cell.number)?.place == i and cells.get(cell.place)?.number == i
  }
}

pub fn Roster.new() -> Roster { Roster {} }

pub spec fn Roster.limit(self) -> Int { @cells.size }

pub spec fn Roster.has(self, number: Int) -> Bool {
  @cells.get(number) is some(cell) and cell.place < @size
}

pub spec fn Roster.has_filed(self, number: Int) -> Bool {
  @cells.get(number) is some(cell) and cell.place < @filed
}

pub spec fn Roster.has_recent(self, number: Int) -> Bool { @has(number) and not @has_filed(number) }

// They're in no particular order.
pub fn Roster.members(self) -> List<Size> {
  claim are_distinct(result) and every number: Size { result.has(number) == @has(number) }

  @numbers_from(0)
}

pub fn Roster.recent(self) -> List<Size> {
  claim are_distinct(result) and every number: Size { result.has(number) == @has_recent(number) }

  @numbers_from(@filed)
}

fn Roster.numbers_from(self, first: Size) -> List<Size> {
  proved require first <= @size
  claim are_distinct(result)
  claim every number: Size {
    result.has(number) == (@cells.get(number) is some(cell) and first <= cell.place < @size)
  }

  @cells[first..@size].map(cell => Size(cell.number))
}

pub spec fn are_distinct(numbers: [Size]) -> Bool {
  every i in 0..numbers.size {
    every j in 0..i { numbers[i] != numbers[j] }
  }
}

pub fn Roster.mark_filed(edit self) {
  claim @limit() == (old self).limit() and @size == old @size
  claim every number: Int {
    @has(number) == (old self).has(number) and not @has_recent(number)
  }

  @filed = @size
}

// Asks the host for what removing this number will need.
pub inline fn Roster.prefetch(self, number: Size) {
  @cells.prefetch(number)
  @cells.prefetch(Int(@size) - 1)
}

// Raises the limit by one.
pub fn Roster.grow(edit self) {
  claim @limit() == (old self).limit() + 1 and @size == old @size
  claim every number: Int { @has(number) == (old self).has(number) }
  claim every number: Int { @has_filed(number) == (old self).has_filed(number) }

  limit = u32(@cells.size + 1)
  @cells.push(Cell { number: limit - 1, place: limit - 1 })
}

// A number that's already a member becomes recent again.
pub inline fn Roster.add(edit self, number: Size) {
  proved require number < @limit()
  claim @limit() == (old self).limit()
  claim every other: Int { @has(other) == (other == number or (old self).has(other)) }
  claim every other: Int {
    @has_filed(other) == (other != number and (old self).has_filed(other))
  }

  place = @cells[number].place
  if place >= @size {
    exchange(edit @cells, place, @size)
    @size += 1
  } else if place < @filed {
    @filed -= 1
    exchange(edit @cells, place, @filed)
  }
}

// Adds the number that was removed last, or a new one if every number is a member, and returns it.
pub inline fn Roster.add_spare(edit self) -> Size {
  claim not (old self).has(result)
  claim every other: Int { @has(other) == (other == result or (old self).has(other)) }
  claim every other: Int { @has_filed(other) == (old self).has_filed(other) }
  claim @limit() == (old self).limit()
    or (result == (old self).limit() == @limit() - 1 and every other in 0..result { @has(other) })

  if @size == @cells.size { @grow() }
  spare = @cells[@size].number
  @size += 1
  spare
}

pub inline fn Roster.is_filed(self, member: Size) -> Bool {
  proved require @has(member)
  claim result == @has_filed(member)

  @cells[member].place < @filed
}

pub inline fn Roster.remove(edit self, number: Size) {
  proved require @has(number)
  claim @limit() == (old self).limit()
  claim every other: Int { @has(other) == (other != number and (old self).has(other)) }
  claim every other: Int {
    @has_filed(other) == (other != number and (old self).has_filed(other))
  }

  place = @cells[number].place
  @size -= 1
  if place >= @filed { return exchange(edit @cells, place, @size) }

  @filed -= 1
  exchange(edit @cells, place, @filed)
  exchange(edit @cells, @filed, @size)
}

// Has the numbers at two places change places.
inline fn exchange(edit cells: [Cell], here: u32, there: u32) {
  if here == there { return }
  (leaving, coming) = (cells[here].number, cells[there].number)
  cells[here].number = coming
  cells[there].number = leaving
  cells[coming].place = here
  cells[leaving].place = there
}
