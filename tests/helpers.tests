import gatekeeper { DeviceId, Gatekeeper, Holding, Mapping }

pub const memory_pages = 8

// A machine with one device, whose memory is full of dots.
pub fn machine() -> (Gatekeeper, DeviceId) {
  var gate = Gatekeeper.new(memory_pages)
  gate.memory().fill('.')
  id = gate.attach()
  (gate, id)
}

pub fn lent_pages(gate: Gatekeeper) -> List<Int> {
  List.filled_by(memory_pages, page => page).filter(page => gate.is_page_lent(page))
}

pub fn mappings_of(entries: [Holding]) -> List<Mapping> { entries.map(entry => entry.mapping) }

// Bytes that don't repeat from one page to the next.
pub fn pattern(size: Size, seed: Int = 0) -> List<u8> {
  List.filled_by(size, i => u8((i + seed) % 251))
}

pub fn seen_by(edit gate: Gatekeeper, id: DeviceId, address: u64, size: Size) -> List<u8> {
  var bytes = List.filled(size, u8(0))
  gate.device_read(id, address, edit bytes)
  bytes
}

// The message of the failure that a call ends in.
pub fn refusal_of<T, E: Shown>(call: fn() -> T fails E) -> Text? {
  _ = call() catch error { return "{error}" }
  none
}
