// Finds the mappings that have a byte in a range of memory, without looking at any others.
// reclaim.stet explains how it's used, and what "filed", "stale" and "sweep" mean.
//
// A buffer gets a note for each of the largest tiles that fit at its start and at its end.
import sorted { SortedMap }
import ./device { Device }
import ./handles { Tag }
import ./memory { Buffer, have_byte }
import ./tiles { Scale, Tile, TileLists, bytes_of, scale_of, tile_at }

// Says that a mapping has a tile's bytes, or did until it ended.
pub data Note { tile: Tile, tag: Tag }
pub Note is Ordered

pub spec fn Note.has(self, at: Int) -> Bool { bytes_of(@tile).has(at) }

pub spec fn Note.overlaps(self, range: Buffer) -> Bool {
  Buffer { address, size } = bytes_of(@tile)
  address < range.address + range.size and range.address < address + size
}

pub fn is_live(devices: [Device], tag: Tag) -> Bool {
  devices.get(tag.device) is some(device) and device.has_tagged(tag)
}

// Gives each tag once. A mapping may have many notes, and making its entry takes time for its size.
pub fn tags_in(notes: [Note]) -> List<Tag> {
  claim every note in notes { result.has(note.tag) }

  var tags = notes.map(note => note.tag)
  tags.sort()
  tags.dedup()
  tags
}

// `scales` are those of the notes' tiles. `stale_buffers` counts the buffers whose mappings have
// ended since the last sweep. `tiles` lists those that each device has had a note for since then.
pub type Index {
  notes: SortedMap<Note, ()> = SortedMap.new(),
  scales: List<Scale> = [],
  stale_buffers: Size = 0,
  tiles: TileLists = TileLists.new(),
}
  claim @notes.is_valid()
  claim every method except [add_device] { @device_count() == (old self).device_count() }
  claim every entry in @notes.entries() { @scales.has(scale_of(entry.key.tile)) }

  // A device's notes can be found from its tiles, even once their mappings have ended.
  claim every entry in @notes.entries() { @tiles.has(entry.key.tag.device, entry.key.tile) }

pub fn Index.new() -> Index { Index {} }

pub spec fn Index.device_count(self) -> Int { @tiles.device_count() }

pub fn Index.add_device(edit self) {
  claim @device_count() == (old self).device_count() + 1
  claim identical(self, Index { ..old self, tiles: @tiles })

  @tiles.add_device()
}

pub spec fn Index.has(self, note: Note) -> Bool {
  any entry in @notes.entries() { entry.key == note }
}

// Whether a search for this byte of memory finds this mapping.
pub spec fn Index.leads_to(self, tag: Tag, at: Int) -> Bool {
  any note: Note { @has(note) and note.tag == tag and note.has(at) }
}

// Whether it leads to each of a device's filed mappings, from each of their bytes.
pub spec fn Index.has_all_of(self, device: Device) -> Bool {
  every tag: Tag {
    every at: Int {
      if device.has_filed_byte(tag, at) { @leads_to(tag, at) }
    }
  }
}

// Whether it has all of the notes that it had, and any new ones are of this device.
pub spec fn Index.has_only_gained_notes_of(self, before: Index, device: Int) -> Bool {
  every note: Note {
    if before.has(note) { @has(note) } else { not @has(note) or note.tag.device == device }
  }
}

// Adds notes for a device's recent mappings, so that they can be marked as filed.
pub fn Index.add_recent(edit self, device: Device) {
  proved require device.id.number < @device_count()
  proved require device.is_within_limit() and @has_all_of(device)
  claim terminates
  claim never panics except [Index.add]
  claim @has_only_gained_notes_of(old self, device.id.number)
  claim every tag: Tag {
    every at: Int {
      if device.has_byte(tag, at) { @leads_to(tag, at) }
    }
  }

  tags = device.recent_tags()
  for done, tag in tags {
    invariant every earlier in tags[..done] {
      every at: Int {
        if device.has_byte(earlier, at) { @leads_to(earlier, at) }
      }
    }

    @add_all(device.buffers_of(tag), tag)
  }
}

fn Index.add_all(edit self, buffers: [Buffer], tag: Tag) {
  proved require tag.device < @device_count()
  proved require every buffer in buffers { buffer.size > 0 and buffer.is_within_limit() }

  claim never panics except [Index.add]
  claim @has_only_gained_notes_of(old self, tag.device)
  claim every at: Int {
    if have_byte(buffers, at) { @leads_to(tag, at) }
  }

  for buffer in buffers { @add(buffer, tag) }
}

pub fn Index.add(edit self, buffer: Buffer, tag: Tag) {
  proved require tag.device < @device_count()
  proved require buffer.size > 0 and buffer.is_within_limit()
  claim terminates
  claim never panics except [Index.add]  // It checks that there are fewer than 2^48 notes.
  claim every at in buffer.address..buffer.address + buffer.size { @leads_to(tag, at) }
  claim @has_only_gained_notes_of(old self, tag.device)

  scale = buffer.size.bit_width() - 1
  size = 1 << scale
  @put(Note { tile: tile_at(scale, buffer.address), tag })
  if size < buffer.size {
    @put(Note { tile: tile_at(scale, buffer.end() - size), tag })
  }
}

fn Index.put(edit self, note: Note) {
  proved require note.tag.device < @device_count()
  require @notes.size < Size.max_items()
  claim never panics
  claim every other: Note { @has(other) == (other == note or (old self).has(other)) }

  @scales.push_unique(scale_of(note.tile))
  @tiles.add(note.tag.device, note.tile)
  _ = @notes.put(note, ())
}

// Records that a mapping has ended, which was filed with this many buffers.
pub inline fn Index.count_stale(edit self, buffers: Size) {
  claim never panics
  claim identical(self, Index { ..old self, stale_buffers: @stale_buffers })

  @stale_buffers = min(@stale_buffers + buffers, @notes.size)
}

pub fn Index.remove(edit self, notes: [Note]) {
  claim terminates
  claim never panics
  claim every note: Note { @has(note) == ((old self).has(note) and not notes.has(note)) }

  for note in notes { _ = @notes.remove(note) }
}

// Whether over half of the notes may be stale, given that each buffer has up to two.
pub fn Index.is_sweep_due(self) -> Bool { 4 * @stale_buffers > @notes.size }

// Removes every stale note.
pub fn Index.sweep(edit self, devices: [Device]) {
  claim terminates
  claim never panics
  claim every note: Note {
    @has(note) == ((old self).has(note) and is_live(devices, note.tag))
  }

  @notes.retain((note, _) => is_live(devices, note.tag))
  @scales = @scales.filter(scale => @has_scale(scale))
  @stale_buffers = 0
  @tiles.clear()
  for entry in @notes.iter() { @tiles.add(entry.key.tag.device, entry.key.tile) }
}

// Removes all of a device's notes, without looking at any other's.
pub fn Index.remove_device_notes(edit self, device: Size) {
  proved require device < @device_count()
  claim terminates
  claim never panics
  claim every note: Note {
    @has(note) == ((old self).has(note) and note.tag.device != device)
  }

  if @tiles.list_of(device).is_empty() { return }
  for tile in copy @tiles.list_of(device) { @remove(@notes_at(tile, device)) }
  @tiles.clear_list(device)
  @scales = @scales.filter(scale => @has_scale(scale))
}

fn Index.notes_at(self, tile: Tile, device: Size) -> List<Note> {
  claim every note: Note {
    result.has(note) == (@has(note) and note.tile == tile and note.tag.device == device)
  }

  var found = List<Note>()
  for entry in @notes.iter().at_least(Note { tile, tag: Tag { ..Tag.least(), device } }) {
    if entry.key.tile != tile or entry.key.tag.device != device { break }
    found.push(entry.key)
  }

  found
}

fn Index.has_scale(self, scale: Scale) -> Bool {
  first = Note { tile: tile_at(scale, 0), tag: Tag.least() }
  @notes.iter().at_least(first).first() is some(entry) and scale_of(entry.key.tile) == scale
}

// The notes that have a byte of the range, which can't be empty.
pub fn Index.find(self, range: Buffer) -> List<Note> {
  proved require range.size > 0 and range.is_within_limit()
  claim terminates
  claim never panics
  claim every note: Note {
    if @has(note) and note.overlaps(range) { result.has(note) }
  }

  var found = List<Note>()
  for done, scale in @scales {
    invariant every note: Note {
      if @has(note) and note.overlaps(range) and @scales[..done].has(scale_of(note.tile)) {
        found.has(note)
      }
    }

    first = tile_at(scale, max(range.address - (1 << scale) + 1, 0))
    last = tile_at(scale, range.end() - 1)
    for entry in @notes.iter().at_least(Note { tile: first, tag: Tag.least() }) {
      invariant every note: Note {
        if @has(note) and first <= note.tile <= last {
          found.has(note) or any later in _rest.entries() { later.key == note }
        }
      }

      if entry.key.tile > last { break }
      found.push(entry.key)
    }
  }

  found
}

pub proof fn found_notes_name_the_mapping(index: Index, found: [Note], range: Buffer, tag: Tag) {
  require every note: Note {
    if index.has(note) and note.overlaps(range) { found.has(note) }
  }

  require any at in range.address..range.address + range.size { index.leads_to(tag, at) }
  claim any note in found { note.tag == tag }
}
