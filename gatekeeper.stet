// An address translation unit (an IOMMU) for simulated devices.
//
// A driver lends scattered buffers to a device, which sees them as one continuous range and can
// reach nothing else. Whole pages are mapped in place. Where a buffer shares a page with other
// data, the device gets a bounce page instead, and the bytes are copied across.

pub module

part src/reclaim, src/proofs/gatekeeper

import ./src/device { Device }
import ./src/faults
import ./src/handles { Tag, are_in_order, in_order, is_listed }
import ./src/index { Index, Note, found_notes_name_the_mapping, is_live, tags_in }
import ./src/ledger { Snapshot }
import ./src/memory { Memory, have_byte, max_memory_size, total_partial_size, total_size }
import ./src/roster { Roster }
import ./src/transfer
import ./src/translation

pub const page_size = translation.page_size

pub type Access = translation.Access
pub type Buffer = memory.Buffer
pub type PageCount = memory.PageCount
pub type DeviceId = handles.DeviceId
pub type Mapping = handles.Mapping
pub type Holding = handles.Holding
pub type MapError = handles.MapError
pub type NotMapped = handles.NotMapped
pub type Fault = faults.Fault
pub type FaultLog = faults.FaultLog
pub type FaultReason = transfer.FaultReason
pub type Direction = translation.Direction

pub data OutsideMemory {}

OutsideMemory is Shown {
  fn text(self) -> Text { "the range isn't inside memory" }
}

// A machine's memory, and the devices that are attached to it. Use a DeviceId or a Mapping only
// with the Gatekeeper that it came from.
pub type Gatekeeper {
  ram: Memory,
  devices: List<Device> = [],
  borrowers: Roster = Roster.new(),
  index: Index = Index.new(),
  searches_since_filing: Size = 0,
}
  claim @searches_since_filing < searches_per_filing
  claim every number, each in @devices { each.id.number == number }
  claim @ram.bytes.size <= max_memory_size and every each in @devices { each.is_within(@ram.bytes) }
  claim @ram.counts_every_page()
  claim every page: Int {
    @ram.loans_on(page) == @devices.sum(each => each.loans_on(page))
  }

  // The borrowers are the devices that have a mapping. Searches leave out the others.
  claim @borrowers.limit() == @devices.size
  claim every number, each in @devices { @borrowers.has(number) == each.has_mappings() }

  // `reclaim` can find each mapping. Either the index has all of its bytes, or it's recent, and so
  // is its device. src/reclaim.stet explains this.
  claim @index.device_count() == @devices.size
  claim every each in @devices { @index.has_all_of(each) }
  claim every number, each in @devices {
    if each.has_recent_mappings() { @borrowers.has_recent(number) }
  }

  // The index keeps nothing of a detached device's mappings.
  claim every note: Note {
    if @index.has(note) { @devices.get(note.tag.device)?.is_detached == false }
  }

  // A mapping lasts until it's unmapped or taken back, and then never comes back.
  claim every pub method except [memory, unmap, reclaim, reset, detach] {
    every number, before in old @devices {
      @devices.get(number) is some(now) and now.keeps_mappings(before)
    }
  }

  claim every pub method except [memory] {
    every number, before in old @devices {
      @devices.get(number) is some(now) and now.keeps_ended(before)
    }
  }

  // Only `detach` detaches a device, and nothing brings it back.
  claim every pub method except [memory, detach] {
    every number, before in old @devices {
      @devices.get(number) is some(now) and now.is_detached == before.is_detached
    }
  }

  // A fault record is kept until it's taken.
  claim every pub method except [memory, device_read, device_write, take_faults] {
    every number, before in old @devices {
      @devices.get(number) is some(now) and now.has_same_faults(before)
    }
  }

// The memory has this many pages, and starts as zeros.
pub fn Gatekeeper.new(pages: PageCount) -> Gatekeeper {
  claim terminates
  claim result.memory().size == pages * page_size and result.devices.is_empty()
  claim every byte in result.memory() { byte == 0 }

  Gatekeeper { ram: Memory.new(pages) }
}

// The owner's view of memory, which can be read and changed in place. Don't give it to a device.
pub fn Gatekeeper.memory(self) -> edit [u8] { @ram.bytes[..] }

// Adds a device with an empty page table, so that it can't reach anything yet. Its fault records
// are kept until they're taken. Once `max_faults` are waiting, later faults are only counted. With
// `max_faults: none` there's no limit, so a device that keeps straying can fill the host's memory.
pub fn Gatekeeper.attach(edit self, max_faults: Size? = 1024) -> DeviceId {
  claim terminates
  claim result.number == (old @devices).size and @memory() == (old self).memory()
  claim @devices.size == result.number + 1
    and identical(@devices[..result.number], (old @devices)[..])
  claim every address: i128 { @device(result).byte_at(address) is none }
  claim not @device(result).is_detached
  claim @device(result).has_no_faults() and @device(result).fault_limit() == max_faults

  attached = Device.new(@devices.size, max_faults)
  id = attached.id
  @devices.push(attached)
  @borrowers.grow()
  @index.add_device()
  id
}

// Lends the buffers to a device, which sees them end to end starting at `address`. Neither they nor
// the address need be aligned, but a page of the device's addresses holds one mapping at a time.
pub fn Gatekeeper.map(
  edit self,
  id: DeviceId,
  address: u64,
  buffers: [Buffer],
  access: Access,
) -> Mapping fails MapError {
  claim terminates

  // Every valid mapping is accepted. Any other is refused for a true reason, and changes nothing.
  claim succeeds == (old self).device(id).can_map((old self).memory(), address, buffers)
  claim if fails error {
    (old self).device(id).is_reason(error, @memory(), address, buffers)
  }

  claim if fails { identical(self, old self) }
  claim @memory() == (old self).memory() and @others_are_unchanged(old self, id)

  // The buffers appear end to end at the address, and no other address is affected.
  claim if succeeds {
    result.device == id
      and result.address == address
      and @device(id).has(result)
      and @device(id).shows(address, buffers, access, @memory())
      and @device(id).is_same_outside((old self).device(id), address, result.size)
  }

  // Whole pages are never copied.
  claim if succeeds {
    result.size == total_size(buffers) and result.bounced_size <= total_partial_size(buffers)
  }

  // The device gains these buffers, with this access, and nothing else.
  claim every at: Int {
    every direction: Direction {
      is_granted = succeeds and translation.allows(access, direction) and have_byte(buffers, at)
      @device(id).holds(at, direction) == ((old self).device(id).holds(at, direction) or is_granted)
    }
  }

  mapping = @devices[id.number].map(edit @ram, address, buffers, access)
  @borrowers.add(id.number)
  mapping
}

// Ends a mapping. The device forgets its translations, what it wrote to bounce pages is copied
// back, and then the buffers are their owner's again.
pub fn Gatekeeper.unmap(edit self, mapping: Mapping) fails NotMapped {
  claim terminates
  claim never panics except [Gatekeeper.unmap]  // The only check that's left is of the DeviceId.
  claim @others_are_unchanged(old self, mapping.device)

  spec before = (old self).device(mapping.device)
  claim succeeds == before.has(mapping)
  claim if fails { identical(self, old self) }
  claim before.may_write_every_changed_byte((old self).memory(), @memory())

  // This mapping ends, and no other.
  claim if succeeds {
    @device(mapping.device).has_ended(mapping)
      and @device(mapping.device).has_same_loans_except(before, mapping)
  }

  // What the device wrote arrives, and the mapping's addresses lead nowhere.
  claim if succeeds {
    before.is_copied_back(mapping, (old self).memory(), @memory())
      and @device(mapping.device).has_none_of(mapping.address, mapping.size)
      and @device(mapping.device).is_same_outside(before, mapping.address, mapping.size)
  }

  number = mapping.device.number
  filing = @devices[number].unmap(edit @ram, mapping)
  if filing is :filed(buffers) { @index.count_stale(buffers) }
  if not @devices[number].has_mappings() { @borrowers.remove(number) }
}

// Brings a mapping's bounced bytes up to date on both sides, and leaves it in place. The owner gets
// what the device has written, and the device gets what the owner has. If both wrote the same byte,
// the device's is kept.
pub fn Gatekeeper.sync(edit self, mapping: Mapping) fails NotMapped {
  claim terminates
  claim never panics except [Gatekeeper.sync]  // The only check that's left is of the DeviceId.
  claim @others_are_unchanged(old self, mapping.device)

  spec before = (old self).device(mapping.device)
  claim succeeds == before.has(mapping)
  claim if fails { identical(self, old self) }
  claim before.may_write_every_changed_byte((old self).memory(), @memory())
  claim if succeeds {
    before.is_copied_back(mapping, (old self).memory(), @memory())
      and @device(mapping.device).has_refreshed(before, mapping, @memory())
      and @device(mapping.device).is_same_outside(before, mapping.address, mapping.size)
  }

  @devices[mapping.device.number].sync(edit @ram, mapping)
}

// Gives the whole of a mapping another access. If that makes it read only, what the device has
// written to its bounced bytes is copied back. If it was write only, the device's other bounced
// bytes get what the buffers held.
pub fn Gatekeeper.set_access(edit self, mapping: Mapping, access: Access) fails NotMapped {
  claim terminates
  claim never panics except [Gatekeeper.set_access]  // It checks the DeviceId.
  claim every page: Int { @ram.loans_on(page) == (old @ram).loans_on(page) }
  claim @others_are_unchanged(old self, mapping.device)

  spec before = (old self).device(mapping.device)
  claim @device(mapping.device).bounce_pages_in_use == before.bounce_pages_in_use
  claim if succeeds {
    @device(mapping.device).has_set_access(before, mapping, access, (old self).memory())
      and @device(mapping.device).is_same_outside(before, mapping.address, mapping.size)
  }

  claim if succeeds and access == :read_only {
    before.is_copied_back(mapping, (old self).memory(), @memory())
  } else {
    @memory() == (old self).memory()
  }

  claim succeeds == before.has(mapping)
  claim if fails or before.byte_at(mapping.address)?.access == access { identical(self, old self) }

  // Every mapping keeps its address and its buffers. Nothing that was written is lost, since it's
  // either still owed or has just been copied back.
  claim every other: Mapping { @has(other) == (old self).has(other) }
  claim every address: i128 {
    (now, was) = (@device(mapping.device).byte_at(address), before.byte_at(address))
    is_copied_back = succeeds and access == :read_only and mapping.covers(address)
    now?.home == was?.home
      and (was?.stand_in is not some(:written(_))
        or now?.stand_in == was?.stand_in
        or is_copied_back)
  }

  // The device's other mappings are as they were, even those that have the same bytes.
  claim every other: Mapping {
    if before.has(other) and other.address != mapping.address {
      every address in other.address..other.address + other.size {
        @device(mapping.device).byte_at(address) == before.byte_at(address)
      }
    }
  } by {
    if before.has(mapping) and before.has(other) {
      device.mappings_are_apart(before, mapping, other)
    }
  }

  @devices[mapping.device.number].set_access(edit @ram.bytes, mapping, access)
}

// Returns a device's live mappings, in order of address.
pub fn Gatekeeper.list(self, id: DeviceId) -> List<Holding> {
  claim terminates
  claim never panics except [Gatekeeper.list]  // The only check that's left is of the DeviceId.
  claim @is_list_of(result, id)

  prove every mapping: Mapping {
    @device(id).has(mapping)
      == @device(id).lends(mapping, Buffer { address: 0, size: @ram.bytes.size })
  } by {
    device.mapping_lends_memory(@device(id), mapping, @ram.bytes)
  }

  @devices[id.number].holders(Buffer { address: 0, size: @ram.bytes.size }, :live)
}

// Returns the live mappings that have a byte of this range of memory, whether in place or bounced,
// in order of device number and then of address. If any page of the range is lent, this looks at
// every live mapping, and otherwise at none.
pub fn Gatekeeper.holders(self, start: Int, size: Int) -> List<Holding> fails OutsideMemory {
  claim terminates
  claim never panics
  claim succeeds == Buffer { address: start, size }.is_inside(@memory())
  claim if succeeds { @are_holders_of(result, Buffer { address: start, size }) }

  range = Buffer { address: start, size }
  if not @ram.contains(range) { fail OutsideMemory {} }
  if not @ram.has_lent_page_in(range) {
    proof unlent_range_has_no_holders(self, range)
    return []
  }

  var found = List<Holding>()
  numbers = @borrowers.members().sorted()
  for index, number in numbers {
    invariant are_in_order(found)
    invariant every entry in found {
      numbers[..index].has(entry.mapping.device.number)
        and @is_described_by(entry)
        and @lends(entry.mapping, range)
    }

    invariant every mapping: Mapping {
      if numbers[..index].has(mapping.device.number) and @lends(mapping, range) {
        is_listed(found, mapping)
      }
    }

    found.append(@devices[number].holders(range, :live))
  }

  found
}

// Ends the mappings that `holders` gives, each of them whole, and returns those entries. It's the
// same as unmapping each in that order, so the later one's value is kept if two have written the
// same bounced byte.
pub fn Gatekeeper.reclaim(edit self, start: Int, size: Int) -> List<Holding> fails OutsideMemory {
  claim terminates

  // They check the DeviceId, and that the index has fewer than 2^48 notes.
  claim never panics except [Gatekeeper.unmap, Index.add]

  spec asked = Buffer { address: start, size }
  claim succeeds == asked.is_inside((old self).memory())
  claim if succeeds {
    (old self).are_holders_of(result, asked) and @has_taken_back(old self, result)
  } else {
    identical(self, old self)
  }

  // No device has a way to the range, or a stand-in that could be copied back to it.
  claim if succeeds {
    every each in @devices { each.has_nothing_in(asked) }
  }

  range = Buffer { address: start, size }
  if not @ram.contains(range) { fail OutsideMemory {} }
  if not @ram.has_lent_page_in(range) {
    proof unlent_range_has_no_holders(self, range)
    proof reclaimed_range_is_out_of_reach(self, self, [], range)
    return []
  }

  notes = @index.find(range)
  found = @holders_by(notes, range)

  // These are picked out first, so that the notes of the mappings that end now are left for a
  // sweep, which costs less.
  stale = notes.filter(note => not is_live(@devices, note.tag))
  @unmap_all(found)
  @tend_index(stale)
  proof reclaimed_range_is_out_of_reach(old self, self, found, range)
  found
}

// Unmaps each of a device's mappings in order of address, and returns what `list` would have. The
// device stays attached, and keeps its faults.
pub fn Gatekeeper.reset(edit self, id: DeviceId) -> List<Holding> {
  claim terminates
  claim never panics except [Gatekeeper.list, Gatekeeper.unmap]  // They check the DeviceId.
  claim (old self).is_list_of(result, id) and @has_taken_back(old self, result)
  claim @device(id).has_nothing() and @others_are_unchanged(old self, id)

  found = @list(id)
  @unmap_all(found)
  proof reset_device_has_nothing(old self, self, found, id)
  found
}

// Resets a device, which is then gone for good. Nothing more can be lent to it, and its number is
// never used again. Its transfers are still faults, whose records can be taken.
pub fn Gatekeeper.detach(edit self, id: DeviceId) -> List<Holding> {
  claim terminates
  claim never panics except [Gatekeeper.list, Gatekeeper.unmap]  // They check the DeviceId.
  claim (old self).is_list_of(result, id) and @has_taken_back(old self, result)
  claim @device(id).has_nothing() and @others_are_unchanged(old self, id)
  claim @device(id).is_detached

  found = @reset(id)
  @devices[id.number].detach()

  // A sweep is the quicker way to remove many notes, and leaves nothing for the next step to do.
  if @index.is_sweep_due() { @index.sweep(@devices) }
  @index.remove_device_notes(id.number)
  found
}

fn Gatekeeper.unmap_all(edit self, entries: [Holding]) {
  proved require are_in_order(entries) and every entry in entries { @has(entry.mapping) }
  claim never panics except [Gatekeeper.unmap]  // Its only check is of the DeviceId.
  claim @has_taken_back(old self, entries) and @keeps_faults_and_other_devices(old self, entries)

  for index, entry in entries {
    invariant @has_taken_back(old self, entries[..index])

    spec earlier = self
    @unmap(entry.mapping) catch _ { panic("the entries are live, and each is listed once") }
    proof one_more_is_taken_back(old self, earlier, self, entries, index)
  }
}

// A device fills `into` from its own addresses. If any byte is out of its reach, none is read.
pub fn Gatekeeper.device_read(edit self, id: DeviceId, address: u64, edit into: [u8]) fails Fault {
  claim terminates

  // No transfer can cause a panic. The only check that's left here is of the DeviceId.
  claim never panics except [Gatekeeper.device_read, faults.count_dropped]
  claim @memory() == (old self).memory() and @others_are_unchanged(old self, id)

  // It can read just what's lent for that, and gets those very bytes.
  claim succeeds == (old self).device(id).permits(:read, address, into.size)
  claim if succeeds {
    (old self).device(id).sees(@memory(), address, into)
  } else {
    into == old into
  }

  claim @device(id).has_same_bytes((old self).device(id))

  claim if fails fault {
    (old self).device(id).is_fault(fault, :read, address, into.size)
      and @device(id).has_recorded((old self).device(id), fault)
  } else {
    @device(id).has_same_faults((old self).device(id))
  }

  @devices[id.number].read(@ram, address, edit into)
}

// A device writes at its own addresses. If any byte is out of its reach, none is written.
pub fn Gatekeeper.device_write(edit self, id: DeviceId, address: u64, bytes: [u8]) fails Fault {
  claim terminates

  // No transfer can cause a panic. The only check that's left here is of the DeviceId.
  claim never panics except [Gatekeeper.device_write, faults.count_dropped]
  claim (old self).device(id).may_write_every_changed_byte((old self).memory(), @memory())
  claim @others_are_unchanged(old self, id)

  // It can write just what's lent for that, and each byte goes where its address stands for.
  claim succeeds == (old self).device(id).permits(:write, address, bytes.size)
  claim if succeeds {
    @snapshot(id).has_written((old self).snapshot(id), address, bytes, 0, bytes.size)
  } else {
    @memory() == (old self).memory() and @device(id).has_same_bytes((old self).device(id))
  }

  claim if fails fault {
    (old self).device(id).is_fault(fault, :write, address, bytes.size)
      and @device(id).has_recorded((old self).device(id), fault)
  } else {
    @device(id).has_same_faults((old self).device(id))
  }

  @devices[id.number].write(edit @ram, address, bytes)
}

// Returns the faults that a device has caused since the last call, and clears them.
pub fn Gatekeeper.take_faults(edit self, id: DeviceId) -> FaultLog {
  claim terminates
  claim identical(result, (old self).device(id).fault_log())
  claim @device(id).has_no_faults()
    and @device(id).fault_limit() == (old self).device(id).fault_limit()
  claim @memory() == (old self).memory() and @others_are_unchanged(old self, id)
  claim @device(id).has_same_bytes((old self).device(id))

  @devices[id.number].take_faults()
}

// Whether a mapping has any byte of this page of memory, in place or by way of a bounce page.
pub fn Gatekeeper.is_page_lent(self, page: Int) -> Bool {
  claim terminates
  claim result == any each in @devices { each.has_byte_of(page) }

  // Once a page has been handed back, no device remembers a translation to it.
  claim if not result {
    every each in @devices { not each.remembers_way_to(page) }
  }

  prove every each in @devices {
    each.loans_on(page) >= 0 and (each.loans_on(page) > 0 or not each.remembers_way_to(page))
  } by {
    device.unlent_page_is_out_of_reach(each, page)
  }

  prove every each in @devices { (each.loans_on(page) > 0) == each.has_byte_of(page) } by {
    device.counted_page_has_a_lent_byte(each, page)
  }

  @ram.is_lent(page)
}

// How many bounce pages a device's mappings are holding.
pub fn Gatekeeper.bounce_pages_in_use(self, id: DeviceId) -> Int {
  @devices[id.number].bounce_pages_in_use
}

// Whichever call syncs or ends a mapping, memory gains only what that mapping owes. One that's read
// only owes nothing, so it can't overwrite newer bytes.
pub proof fn read_only_mapping_owes_nothing(
  gate: Gatekeeper,
  mapping: Mapping,
  at: Int,
  value: u8,
) {
  claim if gate.device(mapping.device).is_read_only(mapping) { not gate.owes(mapping, at, value) }

  device.only_writable_mappings_owe(gate.device(mapping.device), mapping, at, value)
}

// The claims above are written in terms of these definitions.

spec fn Gatekeeper.device(self, id: DeviceId) -> Device {
  @devices.get(id.number) else Device.new(id.number, none)
}

spec fn Gatekeeper.snapshot(self, id: DeviceId) -> Snapshot { @device(id).snapshot(@ram.bytes) }

spec fn Gatekeeper.others_are_unchanged(self, before: Gatekeeper, id: DeviceId) -> Bool {
  @devices.size == before.devices.size and every number, other in @devices {
    number == id.number or identical(other, before.devices[number])
  }
}

spec fn Gatekeeper.has(self, mapping: Mapping) -> Bool {
  @devices.get(mapping.device.number) is some(holder) and holder.has(mapping)
}

spec fn Gatekeeper.lends(self, mapping: Mapping, range: Buffer) -> Bool {
  @devices.get(mapping.device.number) is some(holder) and holder.lends(mapping, range)
}

spec fn Gatekeeper.is_described_by(self, entry: Holding) -> Bool {
  @devices.get(entry.mapping.device.number) is some(holder) and holder.is_described_by(entry)
}

// Whether these are all of a device's mappings, in order.
spec fn Gatekeeper.is_list_of(self, entries: [Holding], id: DeviceId) -> Bool {
  are_in_order(entries)
    and (every entry in entries { @is_described_by(entry) and entry.mapping.device == id })
    and every mapping: Mapping {
      if @has(mapping) and mapping.device == id { is_listed(entries, mapping) }
    }
}

// Whether these are all of the mappings that have a byte of a range, in order.
spec fn Gatekeeper.are_holders_of(self, entries: [Holding], range: Buffer) -> Bool {
  are_in_order(entries)
    and (every entry in entries { @is_described_by(entry) and @lends(entry.mapping, range) })
    and every mapping: Mapping {
      if @lends(mapping, range) { is_listed(entries, mapping) }
    }
}

// Whether just these mappings have ended, as if each had been unmapped in turn.
spec fn Gatekeeper.has_taken_back(self, before: Gatekeeper, entries: [Holding]) -> Bool {
  @devices.size == before.devices.size
    and @has_ended_the_listed_mappings(before, entries)
    and @has_same_addresses_except(before, entries)
    and before.is_copied_back(entries, @ram.bytes)
}

// Whether the entries' mappings have ended for good, and every other is still live.
spec fn Gatekeeper.has_ended_the_listed_mappings(
  self,
  before: Gatekeeper,
  entries: [Holding],
) -> Bool {
  (every entry in entries { @device(entry.mapping.device).has_ended(entry.mapping) })
    and every mapping: Mapping {
      @has(mapping) == (before.has(mapping) and not is_listed(entries, mapping))
    }
}

spec fn Gatekeeper.has_same_addresses_except(self, before: Gatekeeper, entries: [Holding]) -> Bool {
  every number, now in @devices {
    before.devices.get(number) is some(was) and now.has_same_addresses_except(was, entries)
  }
}

// Whether memory has gained what was written to these mappings' stand-ins, and nothing else. If
// several have written a byte, it has the last one's value.
spec fn Gatekeeper.is_copied_back(self, entries: [Holding], after: [u8]) -> Bool {
  after.size == @ram.bytes.size and every at, value in after {
    if @last_writer(entries, at) is some(mapping) {
      @owes(mapping, at, value)
    } else {
      value == @ram.bytes[at]
    }
  }
}

spec fn Gatekeeper.last_writer(self, entries: [Holding], at: Int) -> Mapping? {
  last = try entries.last()
  if any value: u8 { @owes(last.mapping, at, value) } { return last.mapping }
  @last_writer(entries[..entries.size - 1], at)
}

spec fn Gatekeeper.owes(self, mapping: Mapping, at: Int, value: u8) -> Bool {
  @devices.get(mapping.device.number) is some(holder) and holder.owes(mapping, at, value)
}

// Whether each device has kept all but its mappings, and those without an entry are untouched.
spec fn Gatekeeper.keeps_faults_and_other_devices(
  self,
  before: Gatekeeper,
  entries: [Holding],
) -> Bool {
  every number, was in before.devices {
    @devices.get(number) is some(now)
      and now.keeps_ended(was)
      and now.has_same_faults(was)
      and now.is_detached == was.is_detached
      and (identical(now, was) or any entry in entries { entry.mapping.device.number == number })
  }
}
