// How a driver names its devices and mappings, and what it's told about them.
//
// Importers can call these types' methods, so what makes a DeviceId or a Mapping isn't a method.
import ./memory { Buffer }
import ./translation { Access }

pub type DeviceId { pub readonly number: Size }
pub DeviceId is Equal

internal fn device_id(number: Size) -> DeviceId { DeviceId { number } }

// Names a mapping. A device never uses a serial twice, so a stale one finds nothing.
pub type Mapping {
  pub readonly device: DeviceId,
  pub readonly address: u64,
  pub readonly size: Size,
  // How many of the bytes go through bounce pages.
  pub readonly bounced_size: Size,
  internal readonly slot: Size,
  internal readonly serial: Int,
}

pub Mapping is Equal

internal inline fn new_mapping(
  device: DeviceId,
  address: u64,
  size: Size,
  bounced_size: Size,
  slot: Size,
  serial: Int,
) -> Mapping {
  Mapping { device, address, size, bounced_size, slot, serial }
}

pub spec fn Mapping.covers(self, address: Int) -> Bool { @address <= address < @address + @size }

// Enough of a Mapping to find its loan again, in the Gatekeeper that made it.
pub data Tag { device: Size, slot: Size, serial: Int }
pub Tag is Ordered

pub fn Tag.least() -> Tag { Tag { device: 0, slot: 0, serial: Int.min_value() } }

pub fn Tag.of(mapping: Mapping) -> Tag {
  Tag { device: mapping.device.number, slot: mapping.slot, serial: mapping.serial }
}

// A live mapping, and what it lends. Its buffers are in order, with the empty ones left out, and
// those that follow each other in memory too are joined.
pub data Holding { mapping: Mapping, access: Access, buffers: List<Buffer> }

// Sorts entries by device number and then by address, and keeps one for each mapping.
pub fn in_order(take entries: List<Holding>) -> List<Holding> {
  claim never panics
  claim are_in_order(result) and every entry in result { (old entries).has(entry) }
  claim every entry in old entries { is_listed(result, entry.mapping) }

  entries.sort_by(entry => (entry.mapping.device.number, entry.mapping.address))
  entries.dedup_by(entry => (entry.mapping.device.number, entry.mapping.address))
  entries
}

// Whether an entry has this mapping's device and address, as no other live mapping does.
pub spec fn is_listed(entries: [Holding], mapping: Mapping) -> Bool {
  any entry in entries {
    entry.mapping.device == mapping.device and entry.mapping.address == mapping.address
  }
}

// Whether the entries are in order of device number and then of address, with none repeated.
pub spec fn are_in_order(entries: [Holding]) -> Bool {
  every i in 0..entries.size {
    every j in 0..i { entries[j].mapping.is_before(entries[i].mapping) }
  }
}

spec fn Mapping.is_before(self, other: Mapping) -> Bool {
  @device.number < other.device.number or (@device == other.device and @address < other.address)
}

// `outside_memory` holds the buffer's index in the list.
pub type MapError = outside_memory(Size) | empty | past_last_address | address_in_use | detached

MapError is Shown {
  fn text(self) -> Text {
    match self {
      :outside_memory(index) => "buffer {index} isn't inside memory"
      :empty => "there are no bytes to map"
      :past_last_address => "the range would run past the last 64-bit address"
      :address_in_use => "the range shares a device page with another mapping"
      :detached => "the device has been detached"
    }
  }
}

pub data NotMapped {}

NotMapped is Shown {
  fn text(self) -> Text { "the device has no such mapping" }
}
