// A tile is a run of memory whose size is a power of two. Any buffer is just the bytes of one or
// two tiles, and among tiles of one size, those that overlap a range are next to each other.
import ./memory { Buffer, max_memory_size }

const scale_count = max_memory_size.bit_width()

// A tile has 2^scale bytes.
pub type Scale = Int where 0 <= it < scale_count

// It's packed into one number, to keep the index small. Tiles sort by scale and then by address.
pub type Tile = Int where 0 <= it < scale_count * max_memory_size

pub fn tile_at(scale: Scale, address: Size) -> Tile {
  proved require address < max_memory_size

  scale * max_memory_size + address
}

pub fn scale_of(tile: Tile) -> Scale { tile / max_memory_size }

pub spec fn bytes_of(tile: Tile) -> Buffer {
  Buffer { address: tile % max_memory_size, size: 1 << scale_of(tile) }
}
