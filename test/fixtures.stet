// The machines and buffers that both the scripts here and the tests in tests/ use. A script can't
// import a .tests file, so they aren't in tests/helpers.tests.
import gatekeeper { Buffer, DeviceId, Gatekeeper, page_size }

// A machine with two devices, whose memory is all zeros.
pub fn two_devices(pages: Int = 16) -> (Gatekeeper, DeviceId, DeviceId) {
  var gate = Gatekeeper.new(pages)
  nic = gate.attach()
  disk = gate.attach()
  (gate, nic, disk)
}

pub fn span(address: Int, size: Int) -> Buffer { Buffer { address, size } }

pub fn whole_page(page: Int) -> Buffer { span(page * page_size, page_size) }

// Lends page 15 at address 0 and reclaims it, often enough that every other mapping is filed in
// reclaim's index.
pub fn keep_reclaiming(edit gate: Gatekeeper, id: DeviceId) {
  for _ in 0..20 {
    _ = gate.map(id, 0, [whole_page(15)], :read_write)
    _ = gate.reclaim(15 * page_size, page_size)
  }
}

// The package has code of its own for each shape of mapping. A short one is less than a page, an
// aligned one is all whole pages, and a mixed one is anything else.
pub type Shape = short | aligned | mixed

// A size that gives this shape, if the buffer starts or ends on a page boundary. `pages` is for the
// aligned shape, and `odd_bytes` for the others.
pub fn Shape.size(self, odd_bytes: Int, pages: Int = 1) -> Int {
  match self {
    :short => odd_bytes
    :aligned => pages * page_size
    :mixed => page_size + odd_bytes
  }
}

// Each of these has this shape, if it's mapped alone at the start of a page. None goes past page 8.
pub fn Shape.samples(self) -> [Buffer; 3] {
  match self {
    :short => [span(100, 1500), span(100, 6), span(2 * page_size - 3, 6)]
    :aligned => [span(page_size, 8 * page_size), whole_page(1), whole_page(2)]
    :mixed => [
      span(page_size - 100, page_size + 200),
      span(100, 2 * page_size),
      span(5000, 3 * page_size),
    ]
  }
}

pub const buffers_of_every_shape: List<Buffer> =
  Shape.all.flat_map(shape => copy shape.samples()[..])
