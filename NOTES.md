# Notes

## Open questions about the spec
- A device writes a bounced byte, and its mapping turns read only, then write only, then readable,
  with no sync. Should it still read its own write, or what the buffer holds now? It reads the
  buffer, since its write was copied back "as a sync would", and the owner may have replaced it.

## Rules that must always hold
1. A device never reads or changes a byte that wasn't lent to it, and only uses a lent byte in the
   way that the driver allowed.
2. A whole, aligned page is never copied.
3. A page isn't handed back to its owner while a device remembers a translation to it.
4. The device sees the buffers end to end, in order, starting at the address that the driver chose.
5. What a device wrote reaches the buffer by the time that its mapping ends or turns read only, and
   copying it back overwrites nothing else.
6. A stray transfer moves no bytes. It's either recorded or counted as dropped, and never both.
7. A refused mapping changes nothing.
8. Unless its driver chose another limit, a device never has more than 1,024 fault records waiting.
9. Mappings that have ended don't pile up. Mapping and unmapping the same buffers over and over
   doesn't use more and more of the host's memory. Neither they nor detached devices slow `list`,
   `holders`, `reclaim` or `reset`.
10. Once memory has been reclaimed, no device can read or change it until it's lent again, not even
    by a later copying back.
11. A device that has been reset holds nothing until it's lent more, and a detached one never holds
    anything again.
12. `list` and `holders` give every mapping that they should, and no other.
13. A mapping keeps its address and its buffers for as long as it lives, whatever access it's given.
14. Setting one mapping's access leaves every other mapping as it was, even one that has the same
    bytes. But one that has them in place sees whatever is copied back.
15. A mapping never changes a byte of memory while it's read only, not even when it's synced or
    ended, and nothing that its device wrote before is lost.
16. Over many calls, `reclaim` takes no longer for mappings that have no byte on the range's pages,
    beyond a search of its index. Nor can a device slow a call much by which bytes it writes.

## Other rules
- A device's addresses have 64 bits. A range may end at the last one, and never wraps around to 0.
- Memory has at most 2^32 pages.
- A page of a device's addresses belongs to one mapping at a time, even if that fills only part of
  it. The rest of the page is a fault to touch.
- One transfer may cross from a mapping into the next, if no byte between them is unmapped.
- A whole page is mapped in place even if it doesn't start on a page boundary of the device's range,
  as when it follows a 100-byte header. One device page can therefore show parts of two pages of
  memory, which most hardware can't do, so a real machine may need stricter alignment.
- Buffers that follow each other both in the list and in memory count as one, so a page that they
  cover between them is whole. A page whose pieces are listed in another order is bounced.
- An empty buffer is skipped, though its address has to be in memory. A mapping with no bytes is
  refused. An empty transfer succeeds at any address.
- The owner may use a page while it's lent, as a descriptor ring needs. The package has no
  allocator, so it's the owner who must not reuse a lent buffer.
- The same bytes may be lent twice, to one device or to several. A page is handed back when its last
  mapping ends.
- Only the bounced bytes that a device wrote are copied back. They replace whatever the owner, or
  another mapping, has put in the same bytes since the last sync.
- One mapping may list a byte twice. If it's bounced both times and the device writes both, the one
  at the later address is kept. If one is bounced and the other in place, the bounced one is kept,
  whichever was written last.
- When a write-only mapping becomes readable, its bounced bytes get what the buffers hold, apart
  from those that its device has written and that have yet to be copied back. If it's turning read
  only, that comes before the copying back, which matters if it lists a byte twice.
- Once turning read only has copied a byte back, it no longer counts as written. The device still
  reads what it wrote until the next sync, or until the mapping has been write only again.
- A device has fewer than 2^32 live mappings, and a machine fewer than 2^32 devices. `map` and
  `attach` panic beyond that, though a host would need hundreds of GiB to get there.
- A small write-only mapping takes its room in the bounce pool when it's first written or made
  readable, so either of those can be the call that makes the pool grow.
- Syncing, unmapping or setting the access of a mapping that has ended fails with `NotMapped`, even
  if its address has been mapped again. Whatever its cause, `NotMapped` says "the device has no such
  mapping".
- An empty range is inside memory if it starts anywhere from 0 to the memory's size.
- Each transfer of a detached device, unless it's empty, has the reason `:detached`, wherever it's
  aimed. Records from before the detach keep their reasons, and still count towards the limit.
- `reclaim`'s index takes 40 to 160 bytes for each buffer that it has filed. That stays when the
  mapping ends, until a `reclaim` of lent memory or a `detach` finds that enough others have too.
- A reset device keeps its spare room for later mappings, as it would after unmapping each one.
- A fault doesn't disable the device, and each stray transfer fails with its own fault, even if
  there's no room for its record.
- Bounce pages are made as they're needed, outside the owner's memory, and only their mapped bytes
  take up room. `bounce_pages_in_use` counts the device's pages that have a bounced byte. A device
  keeps its spare room for later mappings of about the same size.
- A `DeviceId` or a `Mapping` is for the `Gatekeeper` that it came from. It holds no name or random
  number to tell one `Gatekeeper` from another.
- A `DeviceId` is only a number. Another `Gatekeeper` takes it for its own device of that number,
  and panics if it has none. The same goes for a `Mapping`'s device.
- Another `Gatekeeper`'s `Mapping` fails with `NotMapped`, unless this one has its twin: a mapping
  with the same device number, address and size, made after as many others on that device.
- Devices aren't trusted, but the driver is, since it can use all of memory anyway. So nothing
  limits what it costs the host:
  - The page table's hash has no secret, and addresses can be chosen to collide in it. 50,000
    mappings that are 1,134,903,170 × 256 KiB apart take over 4 s in all, where 256 KiB apart they
    take 13 ms. Ending them is slowed too, by `unmap` or by taking them back.
  - A mapping's size has no limit, and it may list the same memory any number of times. If that
    comes to 2^63 bytes, `map` panics, and far smaller ones can use up the host's memory.
