// Finds the mappings that have a byte in a range of memory, without looking at any others.
// reclaim.stet explains how it's used, and what "filed", "stale" and "sweep" mean.
//
// A buffer is filed as two notes, for its first and its last bytes, whose size is the largest power
// of two that fits. Among notes of one size, those that overlap a range are next to each other.
import sorted { SortedMap }
import ./device { Device }
import ./handles { Tag }
import ./memory { Buffer, have_byte, max_memory_size }

// Says that a mapping has these bytes, or did until it ended.
pub data Note { size: Int, address: Int, tag: Tag }
pub Note is Ordered

pub spec fn Note.has(self, at: Int) -> Bool { @address <= at < @address + @size }

pub spec fn Note.overlaps(self, range: Buffer) -> Bool {
  @address < range.address + range.size and range.address < @address + @size
}

pub fn is_live(devices: [Device], tag: Tag) -> Bool {
  devices.get(tag.device) is some(device) and device.has_tagged(tag)
}

// Gives each tag once. A mapping may have many notes, and making its entry takes time for its size.
pub fn tags_in(notes: [Note]) -> List<Tag> {
  claim every note in notes { result.has(note.tag) }

  var tags = notes.map(note => note.tag)
  tags.sort()
  tags.dedup()
  tags
}

// `sizes` are those that notes have. `stale_buffers` counts the buffers whose mappings have ended
// since the last sweep.
pub type Index {
  notes: SortedMap<Note, ()> = SortedMap.new(),
  sizes: List<Int> = [],
  stale_buffers: Size = 0,
}
  claim @notes.is_valid()
  claim every size in @sizes { 0 < size <= max_memory_size }
  claim every entry in @notes.entries() { @sizes.has(entry.key.size) }

pub fn Index.new() -> Index { Index {} }

pub spec fn Index.has(self, note: Note) -> Bool {
  any entry in @notes.entries() { entry.key == note }
}

// Whether a search for this byte of memory finds this mapping.
pub spec fn Index.leads_to(self, tag: Tag, at: Int) -> Bool {
  any note: Note { @has(note) and note.tag == tag and note.has(at) }
}

// Whether it leads to each of a device's filed mappings, from each of their bytes.
pub spec fn Index.has_all_of(self, device: Device) -> Bool {
  every tag: Tag {
    every at: Int {
      if device.has_filed_byte(tag, at) { @leads_to(tag, at) }
    }
  }
}

pub spec fn Index.has_all_in(self, before: Index) -> Bool {
  every note: Note { @has(note) or not before.has(note) }
}

// Adds notes for a device's recent mappings, so that they can be marked as filed.
pub fn Index.add_recent(edit self, device: Device) {
  proved require device.is_within_limit() and @has_all_of(device)
  claim terminates
  claim never panics except [Index.add]
  claim @has_all_in(old self)
  claim every tag: Tag {
    every at: Int {
      if device.has_byte(tag, at) { @leads_to(tag, at) }
    }
  }

  tags = device.recent_tags()
  for done, tag in tags {
    invariant every earlier in tags[..done] {
      every at: Int {
        if device.has_byte(earlier, at) { @leads_to(earlier, at) }
      }
    }

    @add_all(device.buffers_of(tag), tag)
  }
}

fn Index.add_all(edit self, buffers: [Buffer], tag: Tag) {
  proved require every buffer in buffers { buffer.size > 0 and buffer.is_within_limit() }

  claim never panics except [Index.add]
  claim @has_all_in(old self)
  claim every at: Int {
    if have_byte(buffers, at) { @leads_to(tag, at) }
  }

  for buffer in buffers { @add(buffer, tag) }
}

pub fn Index.add(edit self, buffer: Buffer, tag: Tag) {
  proved require buffer.size > 0 and buffer.is_within_limit()
  claim terminates
  claim never panics except [Index.add]  // It checks that there are fewer than 2^48 notes.
  claim every at in buffer.address..buffer.address + buffer.size { @leads_to(tag, at) }
  claim @has_all_in(old self)

  size = 1 << (buffer.size.bit_width() - 1)
  @put(Note { size, address: buffer.address, tag })
  if size < buffer.size { @put(Note { size, address: buffer.end() - size, tag }) }
}

fn Index.put(edit self, note: Note) {
  proved require 0 < note.size <= max_memory_size
  require @notes.size < Size.max_items()
  claim never panics
  claim every other: Note { @has(other) == (other == note or (old self).has(other)) }

  @sizes.push_unique(note.size)
  _ = @notes.put(note, ())
}

// Records that a mapping has ended, which was filed with this many buffers.
pub inline fn Index.count_stale(edit self, buffers: Size) {
  claim never panics
  claim identical(self, Index { ..old self, stale_buffers: @stale_buffers })

  @stale_buffers = min(@stale_buffers + buffers, @notes.size)
}

pub fn Index.remove(edit self, notes: [Note]) {
  claim terminates
  claim never panics
  claim every note: Note { @has(note) == ((old self).has(note) and not notes.has(note)) }

  for note in notes { _ = @notes.remove(note) }
}

// Whether over half of the notes may be stale, given that each buffer has up to two.
pub fn Index.is_sweep_due(self) -> Bool { 4 * @stale_buffers > @notes.size }

// Removes every stale note.
pub fn Index.sweep(edit self, devices: [Device]) {
  claim terminates
  claim never panics
  claim every note: Note {
    @has(note) == ((old self).has(note) and is_live(devices, note.tag))
  }

  @notes.retain((note, _) => is_live(devices, note.tag))
  @sizes = @sizes.filter(size => @has_size(size))
  @stale_buffers = 0
}

fn Index.has_size(self, size: Int) -> Bool {
  first = Note { size, address: Int.min_value(), tag: Tag.least() }
  @notes.iter().at_least(first).first()?.key.size == size
}

// The notes that have a byte of the range, which can't be empty.
pub fn Index.find(self, range: Buffer) -> List<Note> {
  proved require range.size > 0 and range.is_within_limit()
  claim terminates
  claim never panics
  claim every note: Note {
    if @has(note) and note.overlaps(range) { result.has(note) }
  }

  var found = List<Note>()
  for done, size in @sizes {
    invariant every note: Note {
      if @has(note) and note.overlaps(range) and @sizes[..done].has(note.size) { found.has(note) }
    }

    first = Note { size, address: range.address - size + 1, tag: Tag.least() }
    for entry in @notes.iter().at_least(first) {
      invariant every note: Note {
        if @has(note) and note.overlaps(range) and note.size == size {
          found.has(note) or any later in _rest.entries() { later.key == note }
        }
      }

      if entry.key.size != size or entry.key.address >= range.end() { break }
      found.push(entry.key)
    }
  }

  found
}

pub proof fn found_notes_name_the_mapping(index: Index, found: [Note], range: Buffer, tag: Tag) {
  require every note: Note {
    if index.has(note) and note.overlaps(range) { found.has(note) }
  }

  require any at in range.address..range.address + range.size { index.leads_to(tag, at) }
  claim any note in found { note.tag == tag }
}
