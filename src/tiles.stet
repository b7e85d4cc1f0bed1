// A tile is a run of memory whose size is a power of two. Any buffer is just the bytes of one or
// two tiles, and among tiles of one size, those that overlap a range are next to each other.
import ./memory { Buffer, max_memory_size }
import ./roster { Roster }

const scale_count = max_memory_size.bit_width()

// A tile has 2^scale bytes.
pub type Scale = Int where 0 <= it < scale_count

// It's packed into one number, to keep the index small. Tiles sort by scale and then by address.
pub type Tile = Int where 0 <= it < scale_count * max_memory_size

pub fn tile_at(scale: Scale, address: Size) -> Tile {
  proved require address < max_memory_size

  scale * max_memory_size + address
}

pub fn scale_of(tile: Tile) -> Scale { tile / max_memory_size }

pub spec fn bytes_of(tile: Tile) -> Buffer {
  Buffer { address: tile % max_memory_size, size: 1 << scale_of(tile) }
}

// A list of tiles for each device. `used` has the devices whose lists may not be empty, so that
// clearing takes no time for the others.
pub type TileLists { lists: List<List<Tile>> = [], used: Roster = Roster.new() }
  claim @used.limit() == @lists.size

pub fn TileLists.new() -> TileLists { TileLists {} }

pub spec fn TileLists.device_count(self) -> Int { @lists.size }

pub spec fn TileLists.has(self, device: Int, tile: Tile) -> Bool {
  @lists.get(device) is some(list) and list.has(tile)
}

pub fn TileLists.add_device(edit self) {
  @lists.push([])
  @used.grow()
}

pub inline fn TileLists.add(edit self, device: Size, tile: Tile) {
  proved require device < @device_count()
  claim @device_count() == (old self).device_count() and @has(device, tile)
  claim every other: Size {
    every each: Tile { @has(other, each) or not (old self).has(other, each) }
  }

  if @lists[device].is_empty() { @used.add(device) }
  @lists[device].push(tile)
}

pub fn TileLists.list_of(self, device: Size) -> [Tile] { @lists[device] }

// Empties a device's list, and frees its room.
pub fn TileLists.clear_list(edit self, device: Size) { @lists[device] = [] }

// Empties every list, and frees its room.
pub fn TileLists.clear(edit self) {
  claim never panics
  claim @device_count() == (old self).device_count()

  for device in @used.members() {
    @lists[device] = []
    @used.remove(device)
  }
}
