// A set of the numbers below a limit. Adding or removing one takes constant time, and going through
// the members takes no longer for there having been more.

// The numbers stand in a line, with the members first. `cells[i]` says which number is at place i,
// and at which place number i is. That's one small list, since `map` and `unmap` wait for it.
pub type Roster { cells: List<Cell> = [], pub readonly size: Size = 0 }
  claim @size <= @cells.size and are_inverse(@cells)

type Cell { number: u32, place: u32 }

spec fn are_inverse(cells: [Cell]) -> Bool {
  every i, cell in cells {
    cells.get(cell.number)?.place == i and cells.get(cell.place)?.number == i
  }
}

pub fn Roster.new() -> Roster { Roster {} }

pub spec fn Roster.limit(self) -> Int { @cells.size }

pub spec fn Roster.has(self, number: Int) -> Bool {
  @cells.get(number) is some(cell) and cell.place < @size
}

// They're in no particular order.
pub fn Roster.members(self) -> List<Size> {
  claim every number in result { @has(number) }
  claim every number in 0..@limit() {
    if @has(number) { result.has(number) }
  }

  claim every i in 0..result.size {
    every j in 0..i { result[i] != result[j] }
  }

  @cells[..@size].map(cell => Size(cell.number))
}

// Asks the host for what removing this number will need.
pub inline fn Roster.prefetch(self, number: Size) {
  @cells.prefetch(number)
  @cells.prefetch(@size - 1)
}

// Raises the limit by one.
pub fn Roster.grow(edit self) {
  claim @limit() == (old self).limit() + 1 and @size == old @size
  claim every number: Int { @has(number) == (old self).has(number) }

  last = u32(@cells.size)
  @cells.push(Cell { number: last, place: last })
}

pub inline fn Roster.add(edit self, number: Size) {
  proved require number < @limit()
  claim @limit() == (old self).limit()
  claim every other: Int { @has(other) == (other == number or (old self).has(other)) }

  if @cells[number].place < @size { return }
  move(edit @cells, number, @size)
  @size += 1
}

// Adds the number that was removed last, or a new one if every number is a member, and returns it.
pub inline fn Roster.add_spare(edit self) -> Size {
  claim not (old self).has(result)
  claim every other: Int { @has(other) == (other == result or (old self).has(other)) }
  claim @limit() == (old self).limit()
    or (result == (old self).limit() == @limit() - 1 and every other in 0..result { @has(other) })

  if @size == @cells.size { @grow() }
  @size += 1
  @cells[@size - 1].number
}

pub inline fn Roster.remove(edit self, number: Size) {
  proved require @has(number)
  claim @limit() == (old self).limit()
  claim every other: Int { @has(other) == (other != number and (old self).has(other)) }

  @size -= 1
  move(edit @cells, number, @size)
}

// Has a number change places with the one that's at `place`.
inline fn move(edit cells: [Cell], number: Size, place: Size) {
  from = cells[number].place
  if from == place { return }
  other = cells[place].number
  cells[from].number = other
  cells[other].place = from
  cells[place].number = u32(number)
  cells[number].place = u32(place)
}
