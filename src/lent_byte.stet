// What one of a device's addresses stands for. The claims on the package's calls are written in
// these terms, which have no page tables, caches or blocks in them. None of this is built.
import ./translation { Access, Direction }

// A byte that's `in_place` is reached in memory. Any other is bounced, and the device has a
// stand-in for it. That holds what the device has `written` and has yet to be copied back, or else
// what was last `copied` from or to the buffer. It's `blank` if it isn't written and the device may
// not read it.
pub spec type StandIn = in_place | blank | copied(u8) | written(u8)

// `home` is the byte's address in memory.
pub spec data LentByte { home: Int, access: Access, stand_in: StandIn }

// This doesn't call `translation.allows`, so that a slip in that table breaks the claims.
pub spec fn permits(byte: LentByte?, direction: Direction) -> Bool {
  forbidding = if direction == :read { Access.write_only } else { :read_only }
  byte is some(lent) and lent.access != forbidding
}

// Whether a device that reads the byte gets this value.
pub spec fn LentByte.shows(self, memory: [u8], value: u8) -> Bool {
  match @stand_in {
    :in_place => memory.get(@home) == value
    :blank => false
    :copied(held) | :written(held) => held == value
  }
}

// Whether the device has just what the owner has, as it does after a map or a sync.
pub spec fn LentByte.is_fresh(self, memory: [u8]) -> Bool {
  match @stand_in {
    :in_place => true
    :blank => @access == :write_only
    :copied(value) => @access != :write_only and memory.get(@home) == value
    :written(_) => false
  }
}

// Whether the two differ only in what their stand-ins hold.
pub spec fn LentByte.has_same_terms(self, other: LentByte) -> Bool {
  @home == other.home
    and @access == other.access
    and (@stand_in is :in_place) == (other.stand_in is :in_place)
}

// Whether this is what a byte becomes when its mapping is given an access. What the device wrote is
// kept, though a read-only byte no longer owes it to memory. A stand-in that was blank shows
// nothing but what its own buffer held.
pub spec fn LentByte.has_new_access(self, earlier: LentByte, access: Access, memory: [u8]) -> Bool {
  @home == earlier.home and @access == access and match earlier.stand_in {
    :blank => @stand_in is not :in_place and @is_fresh(memory)
    :copied(_) if access == :write_only => @stand_in is :blank
    :written(value) if access == :read_only => @stand_in == :copied(value)
    :in_place | :copied(_) | :written(_) => @stand_in == earlier.stand_in
  }
}

pub spec fn after_write(byte: LentByte?, value: u8) -> LentByte? {
  lent = try byte
  if lent.stand_in is :in_place { lent } else { LentByte { ..lent, stand_in: :written(value) } }
}

// The byte of memory that a write changes at once, if there is one.
pub spec fn lands_on(byte: LentByte?) -> Int? {
  if byte is some(lent) and lent.stand_in is :in_place { lent.home } else { none }
}

// Whether the device has written this value to a stand-in for this byte of memory.
pub spec fn owes(byte: LentByte?, at: Int, value: u8) -> Bool {
  byte is some(lent) and lent.home == at and lent.stand_in == :written(value)
}
