// How `reclaim` finds the mappings that have a byte of a range, without looking at all the others.
//
// It has an index from memory to mappings (index.stet). Keeping that up to date would slow `map`
// and `unmap`, so it's allowed to lag behind both:
//
// - A new mapping is *recent*. The index knows nothing of it, so each search looks at it directly.
// - Every few searches, all of the recent mappings are *filed*. The index then has *notes* that
//   lead from each of their bytes to their *tags*, and a tag is enough to find a mapping's loan.
// - When a filed mapping ends, its notes stay, and are *stale*. `unmap` only adds to a count of
//   them. A search removes the stale notes that it meets, and a *sweep* removes all of them once
//   they may be half of the index. `detach` always removes those of its own device.
//
// So the holders of a range are among the mappings that its notes name and the recent ones. Two
// rosters (roster.stet) lead straight to the second kind. A device's `live_slots` tells its recent
// mappings from its filed ones, and in `borrowers` a device is recent if it may have a recent one.
part of gatekeeper

// Filing a mapping in the index costs as much as looking at it many times, and most end soon. So
// the recent ones are only filed once they've been searched this often.
const searches_per_filing = 8

// What `holders` gives, from the recent mappings and those that the index has these notes of.
fn Gatekeeper.holders_by(self, notes: [Note], range: Buffer) -> List<Holding> {
  proved require range.is_inside(@ram.bytes) and range.size > 0
  proved require every note: Note {
    if @index.has(note) and note.overlaps(range) { notes.has(note) }
  }

  claim never panics
  claim @are_holders_of(result, range)

  var found = List<Holding>()
  tags = tags_in(notes)
  for done, tag in tags {
    invariant every mapping: Mapping {
      if tags[..done].has(Tag.of(mapping)) and @lends(mapping, range) { is_listed(found, mapping) }
    }

    if @devices.get(tag.device)?.holder(tag, range) is some(entry) { found.push(entry) }
  }

  prove every mapping: Mapping {
    if @lends(mapping, range) and not @device(mapping.device).is_recent(mapping) {
      is_listed(found, mapping)
    }
  } by {
    found_notes_name_the_mapping(@index, notes, range, Tag.of(mapping))
  }

  numbers = @borrowers.recent()
  for done, number in numbers {
    invariant every entry in found { @is_described_by(entry) and @lends(entry.mapping, range) }
    invariant every mapping: Mapping {
      is_due =
        numbers[..done].has(mapping.device.number) or not @device(mapping.device).is_recent(mapping)
      if is_due and @lends(mapping, range) { is_listed(found, mapping) }
    }

    found.append(@devices[number].holders(range, :recent))
  }

  in_order(found)
}

// Does the index's upkeep after a search, which met these stale notes.
fn Gatekeeper.tend_index(edit self, stale: [Note]) {
  proved require every note in stale { not is_live(@devices, note.tag) }
  claim never panics except [Index.add]
  claim @differs_only_in_filing(old self)

  if @index.is_sweep_due() { @index.sweep(@devices) } else { @index.remove(stale) }
  @searches_since_filing = (@searches_since_filing + 1) % searches_per_filing
  if @searches_since_filing == 0 { @file_recent_mappings() }
}

fn Gatekeeper.file_recent_mappings(edit self) {
  claim never panics except [Index.add]
  claim @differs_only_in_filing(old self)

  numbers = @borrowers.recent()
  for done, number in numbers {
    invariant @devices.size == (old @devices).size
    invariant every other, each in @devices {
      each.differs_only_in_filing((old @devices)[other])
        and each.has_mappings() == (old @devices)[other].has_mappings()
        and @index.has_all_of(each)
        and (not each.has_recent_mappings() or numbers[done..].has(other))
    }

    invariant every note: Note {
      if @index.has(note) { (old @index).has(note) or numbers.has(note.tag.device) }
    }

    invariant every page: Int {
      @ram.loans_on(page) == @devices.sum(each => each.loans_on(page))
    }

    @index.add_recent(@devices[number])
    @devices[number].mark_filed()
  }

  @borrowers.mark_filed()
}

spec fn Gatekeeper.differs_only_in_filing(self, before: Gatekeeper) -> Bool {
  identical(@ram, before.ram)
    and @devices.size == before.devices.size
    and every number, each in @devices { each.differs_only_in_filing(before.devices[number]) }
}
